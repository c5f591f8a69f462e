// The names of shelves, sizes and paper slips.

// A name is kept in capitals, so that a1 and A1 are the same shelf.
pub type Name { text: Text } where is_name(text)

fn is_name(text: Str) -> Bool {
  1 <= text.size <= 40 and text.bytes.all(c => c is 'A'..='Z' | '0'..='9' | '-' | '_')
}

pub Name is Ordered

pub Name is Shown {
  fn text(self) -> Text { @text }
}

pub Name is FromText {
  misfit = "must be 1 to 40 letters, digits, hyphens or underscores"

  fn read(text: Str) -> Name? {
    capitals = text.upper_ascii()
    if is_name(capitals) { Name { text: capitals } } else { none }
  }
}

pub fn join(names: [Name]) -> Text { names.map(name => name.text).join(" ") }

expect Name.read("2t-3t") is some(name) and "{name}" == "2T-3T"
expect Name.read(each("", "a b", "../a", "é", "a".repeat(41))) is none
