// Lowers the band of a question that couldn't be filled in its own.

part of batch

// Eases each question that has no panel, in order, and returns the easings of those that get one.
// For the rest, it replaces the obstacle in their own band with the one in their widest.
fn Batch.ease_unfilled(edit self, edit obstacles: Map<Size, Obstacle>) -> Map<Size, Easing> {
  var easings = Map<Size, Easing>()
  for at in 0..@plan.rules.size {
    if not @plan.decoys[at].is_empty() { continue }

    floor = @plan.rules[at].question.easing_floor() else continue
    easings[at] = @ease(at, floor, obstacles[at]) catch obstacle {
      obstacles[at] = obstacle
      continue
    }
  }

  easings
}

// Fills question `at` at the highest `low` that it can, down to `floor`. `first` is what stopped it
// in its own band. If it fails, that's with the obstacle at `floor`.
fn Batch.ease(edit self, at: Size, floor: Percent, take first: Obstacle) -> Easing fails Obstacle {
  own = @plan.rules[at]
  widest = own.at_low(floor)
  tiers = list_tiers(own)
  var rng = @rng(at, :choosing), above = first
  var candidates = rank_tier(widest, tiers[own.low], edit rng)
  for low in reverse floor..own.low {
    // The same band would meet the same obstacle. That isn't so of the question's own, which was
    // tried in another order, and before the panels that come after it.
    if tiers[low].is_empty() and low + 1 < own.low { continue }

    rules = own.at_low(low)
    candidates += rank_tier(widest, tiers[low], edit rng)
    decoys = @choose(rules, candidates) catch obstacle {
      above = obstacle
      continue
    }

    @plan.lower_band(at, low)
    @settle(at, decoys)
    return Easing { asked_low: own.low, used_low: low, obstacle: above }
  }

  fail above
}

// For each `low` below the rules' own, the items that come into the band there. The last tier has
// those that are in it already. With these, the bank needn't be searched again at each `low`.
fn list_tiers(own: Rules) -> List<List<Id>> {
  var tiers = List.filled(own.low + 1, List<Id>())
  for item in 0..own.bank.items.size {
    if item != own.answer and own.highest_low(item) is some(low) {
      tiers[min(low, own.low)].push(item)
    }
  }

  tiers
}

// The items of a tier that could be decoys, in the order to try them.
fn rank_tier(rules: Rules, tier: [Id], edit rng: random.Rng) -> List<Id> {
  candidates = tier.filter(item => not rules.bank.are_equivalent(rules.answer, item))
  search.rank(rules, candidates, edit rng)
}
