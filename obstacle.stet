// Why a panel couldn't be filled.

import json { Json }
import ./bank { Percent }

pub type Obstacle =
  // The item that the question `includes` is the answer, or means the same.
  | named_equivalent(Text)
  // Fewer items are in the band than there are decoys to find.
  | too_few_in_band(found: Size, needed: Size)
  // Enough are in the band, but only `distinct` of them differ in meaning from the answer and from
  // each other.
  | too_many_equivalents(distinct: Size, needed: Size)
  // Nothing that could be a decoy shares the answer's value of the trait with this name.
  | giveaway(Text)
  // Each trait can be matched, but one panel has no room to match them all.
  | conflicting_traits
  // The answer stands out of every panel that passes the other rules. This is how it stood out of
  // the one that came nearest.
  | unbalanced(Imbalance)
  // The panel could be filled by itself, but only with some item that has reached its limit in this
  // batch. `items` has the first 20 of those that could be decoys, and `more` counts the rest.
  | reuse_limit(items: List<Text>, more: Size)
  // A search used up its steps without an answer either way, so a panel may still exist. `steps` is
  // the question's `max_steps`, even for a search that had only a share of them.
  | out_of_steps(steps: Size, nearest_miss: Imbalance?)

pub table Imbalance | description: Str {
  obvious_center    | "the answer is the obvious center"
  odd_one_out       | "the answer is the odd one out"
  converging_traits | "the decoys' traits point to the answer"
}

pub Obstacle is Json

pub Obstacle is Shown {
  fn text(self) -> Text {
    match self {
      :named_equivalent(item) => "the named decoy \"{item}\" means the same as the answer"
      :too_few_in_band(found, needed) => "the band has {found} of the {needed} items needed"
      :too_many_equivalents(distinct, needed) =>
        "without equivalents, the band has {distinct} of the {needed} items needed"
      :giveaway(name) => "no possible decoy has the answer's {name}"
      :conflicting_traits => "no set of decoys matches all of the answer's traits"
      :unbalanced(imbalance) => "even with the best decoys, {imbalance.description}"
      :reuse_limit(items, more) =>
        "it needs an item that's at its reuse limit: {first_few(items, more)}"
      :out_of_steps(steps, none) => "the search stopped at max_steps ({steps})"
      :out_of_steps(steps, some(imbalance)) =>
        "the search stopped at max_steps ({steps}), and in its best try {imbalance.description}"
    }
  }
}

fn first_few(items: [Text], more: Size) -> Text {
  shown = items.first_items(5)
  hidden = items.size - shown.size + more
  if hidden == 0 { shown.join(", ") } else { "{shown.join(", ")} or {hidden} more" }
}

pub data Unfilled {
  answer: Text,
  // If the question was eased, this is the obstacle in its widest band.
  obstacle: Obstacle,
  // The `low` of that band, or none if the question wasn't eased.
  eased_to: Percent? = none,
}

pub Unfilled is Shown {
  fn text(self) -> Text {
    easing = if @eased_to is some(low) { ", even eased to {low}" } else { "" }
    "no panel for \"{@answer}\"{easing}: {@obstacle}"
  }
}
