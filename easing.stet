// Lowers the band of a question that couldn't be filled in its own.

part of batch

// Eases each question that has no panel, in order, and returns the easings of those that get one.
// For the rest, it replaces the obstacle in their own band with the one in their widest.
fn Batch.ease_unfilled(edit self, edit obstacles: Map<Size, Obstacle>) -> Map<Size, Easing> {
  var easings = Map<Size, Easing>()
  for at in 0..@plan.rules.size {
    if not @plan.decoys[at].is_empty() { continue }

    floor = @plan.rules[at].question.easing_floor() else continue
    easings[at] = @ease(at, floor, obstacles[at]) catch obstacle {
      obstacles[at] = obstacle
      continue
    }
  }

  easings
}

// Fills question `at` at the highest `low` that it can, down to `floor`. `first` is what stopped it
// in its own band. If it fails, that's with the obstacle at `floor`.
fn Batch.ease(edit self, at: Size, floor: Percent, take first: Obstacle) -> Easing fails Obstacle {
  own = @plan.rules[at]
  var above = first
  for low in reverse floor..own.low {
    rules = own.at_low(low)
    var rng = @rng(at, :choosing)
    candidates = search.rank(rules, search.list_candidates(rules), edit rng)
    decoys = @choose(rules, candidates) catch obstacle {
      above = obstacle
      continue
    }

    @plan.lower_band(at, low)
    @settle(at, decoys)
    return Easing { asked_low: own.low, used_low: low, obstacle: above }
  }

  fail above
}
