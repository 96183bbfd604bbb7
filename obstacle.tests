fn said(obstacle: Obstacle) -> Text { "{obstacle}" }

test said {
  :too_few_in_band(1, 3)       => "the band has 1 of the 3 items needed"
  :too_many_equivalents(2, 3)  => "without equivalents, the band has 2 of the 3 items needed"
  :giveaway("length")          => "no possible decoy has the answer's length"
  :conflicting_traits          => "no set of decoys matches all of the answer's traits"
  :unbalanced(:obvious_center) => "even with the best decoys, the answer is the obvious center"
  :unbalanced(:odd_one_out)    => "even with the best decoys, the answer is the odd one out"
  :out_of_steps(8, none)       => "the search stopped at max_steps (8)"
}

expect said(:out_of_steps(8, some(:converging_traits)))
  == "the search stopped at max_steps (8), and in its best try the decoys' traits point to the answer"

test "a long list of items at their limits is cut short" {
  items: List<Text> = ["a", "b", "c", "d", "e", "f", "g"]
  expect said(:reuse_limit(items[..5], 0)).ends_with("limit: a, b, c, d, e")
  expect said(:reuse_limit(items, 0)).ends_with("limit: a, b, c, d, e or 2 more")
  expect said(:reuse_limit(items, 10)).ends_with("limit: a, b, c, d, e or 12 more")
}
