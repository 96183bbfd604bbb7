// Why a panel couldn't be filled.

pub type Obstacle =
  // Fewer items are in the band than there are decoys to find.
  | too_few_in_band(found: Size, needed: Size)
  // Enough are in the band, but only `distinct` of them differ in meaning from the answer and from
  // each other.
  | too_many_equivalents(distinct: Size, needed: Size)

pub Obstacle is Shown {
  fn text(self) -> Text {
    match self {
      :too_few_in_band(found, needed) => "the band has {found} of the {needed} items needed"
      :too_many_equivalents(distinct, needed) =>
        "without equivalents, the band has {distinct} of the {needed} items needed"
    }
  }
}

pub data Unfilled { answer: Text, obstacle: Obstacle }

pub Unfilled is Shown {
  fn text(self) -> Text { "no panel for \"{@answer}\": {@obstacle}" }
}
