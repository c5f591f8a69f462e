// The reasons why something can't be recorded, in a volunteer's words.
import ./names { Name }

pub type Refusal = unknown_shelf(Name) | shelf_exists(Name) | same_shelf | not_a_case

pub Refusal is Shown {
  fn text(self) -> Text {
    match self {
      :unknown_shelf(shelf) => "there's no shelf {shelf}. To add it: add-shelf {shelf}"
      :shelf_exists(shelf) => "there's already a shelf {shelf}"
      :same_shelf => "a move needs two different shelves"
      :not_a_case => "only cases can be opened, such as 4:1x120"
    }
  }
}
