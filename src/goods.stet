// Diapers as people write them: 4:3x120 is three sealed cases of 120 in size 4, and 4:37 is 37
// loose ones.
import ./names { Name }

// These limits are far above any real delivery. They keep the books' sums from overflowing.
pub type Pack = Int where 1 <= it <= 10_000
pub type Units = Int where 1 <= it <= 1_000_000

// One kind of thing on a shelf. Brands fill their cases differently, so a size can have several
// packs. A pack of 1 is a loose diaper.
pub data Item { size: Name, pack: Pack }

pub Item is Ordered

pub fn Item.is_case(self) -> Bool { @pack > 1 }

// Writes this many diapers in the form that `Lot.read` takes. They may be negative, in the books.
pub fn Item.describe(self, diapers: Int) -> Text {
  if @is_case() { "{@size}:{diapers / @pack}x{@pack}" } else { "{@size}:{diapers}" }
}

pub data Lot { item: Item, units: Units }

pub fn Lot.diapers(self) -> Int { @units * @item.pack }

pub spec fn diapers_of(lots: [Lot], size: Name) -> Int {
  lots.sum(lot => if lot.item.size == size { lot.units * lot.item.pack } else { 0 })
}

pub Lot is Shown {
  fn text(self) -> Text {
    claim result == written(self)

    @item.describe(@diapers())
  }
}

pub Lot is FromText {
  misfit = "must be like 4:3x120 (3 cases of 120 in size 4) or 4:37 (37 loose), with no zeros"

  fn read(text: Str) -> Lot? {
    // The journal has lots as text, so each has to read back.
    claim every lot: Lot {
      if text == written(lot) { result == lot }
    }

    (size, some(amount)) = text.cut(':') else return none
    lower = amount.lower_ascii()
    (units, per_case) = lower.cut('x')
    pack = if per_case is some(digits) { try digits.parse_digits(10) } else { 1 }
    Lot {
      item: Item { size: try Name.read(size), pack: try Pack.of(pack) },
      units: try Units.of(try units.parse_digits(10)),
    }
  }
}

spec fn written(lot: Lot) -> [u8] { lot.item.size.text().bytes + [':'] + written_amount(lot) }

spec fn written_amount(lot: Lot) -> [u8] {
  if lot.item.pack > 1 {
    decimal(lot.units) + ['x'] + decimal(lot.item.pack)
  } else {
    decimal(lot.units)
  }
}

proof fn each_part_reads_back(lot: Lot) {
  about written
  claim written(lot).cut(':') == (lot.item.size.text().bytes, some(written_amount(lot)))
  claim Name.read(lot.item.size.text()) == lot.item.size
  claim written_amount(lot).lower_ascii() == written_amount(lot)
  claim written_amount(lot).cut('x').0.parse_digits(10) == some(Int(lot.units))
  claim match written_amount(lot).cut('x').1 {
    some(digits) => digits.parse_digits(10) == some(Int(lot.item.pack))
    none => lot.item.pack == 1
  }
}
