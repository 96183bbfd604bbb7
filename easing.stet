// Lowers the band of a question that couldn't be filled in its own.

part of batch

// Eases each question that has no panel, in order, and returns the easings of those that get one.
// For the rest, it replaces the obstacle in their own band with the one in their widest.
fn Batch.ease_unfilled(edit self, edit obstacles: Map<Size, Obstacle>) -> Map<Size, Easing> {
  proved require every rules in @plan.rules { rules.low == rules.question.band.low }
  proved require every at, obstacle in obstacles {
    at < @plan.rules.size and @plan.rules[at].has_true_facts(obstacle)
  }

  claim @plan.has_only_eased(old @plan) and are_true_easings(@plan, result)
  claim every at, obstacle in obstacles {
    at < @plan.rules.size
      and (not @plan.decoys[at].is_empty() or is_true_at_floor(@plan.rules[at], obstacle))
  }

  // A question that was filled in its own band keeps its panel, and isn't eased.
  claim every at, decoys in old @plan.decoys {
    decoys.is_empty() or (not @plan.decoys[at].is_empty() and not result.has(at))
  }

  var easings = Map<Size, Easing>()
  for at in 0..@plan.rules.size {
    invariant @plan.has_only_eased(old @plan) and are_true_easings(@plan, easings)
    invariant every asked, _ in easings { asked < at and (old @plan).decoys[asked].is_empty() }
    invariant every asked, obstacle in obstacles {
      asked < @plan.rules.size
        and if asked < at {
          not @plan.decoys[asked].is_empty() or is_true_at_floor(@plan.rules[asked], obstacle)
        } else {
          @plan.rules[asked].has_true_facts(obstacle)
        }
    }

    if not @plan.decoys[at].is_empty() { continue }

    floor = @plan.rules[at].question.easing_floor() else continue
    easings[at] = @ease(at, floor, obstacles[at]) catch obstacle {
      obstacles[at] = obstacle
      continue
    }
  }

  easings
}

// Fills question `at` at the highest `low` that it can, down to `floor`. `first` is what stopped it
// in its own band. If it fails, that's with the obstacle at `floor`.
fn Batch.ease(edit self, at: Size, floor: Percent, take first: Obstacle) -> Easing fails Obstacle {
  spec start = old @plan.rules[at]

  proved require at < @plan.rules.size and floor < @plan.rules[at].low
  proved require @plan.rules[at].has_true_facts(first)
  claim @plan.has_only_eased(old @plan)
  claim if fails { identical(@plan, old @plan) }
  claim if fails Obstacle(obstacle) { start.at_low(floor).has_true_facts(obstacle) }
  claim if succeeds {
    not @plan.decoys[at].is_empty() and every other, rules in @plan.rules {
      rules.low == if other == at { result.used_low } else { (old @plan).rules[other].low }
    }
  }

  claim if succeeds {
    floor <= result.used_low < start.low == result.asked_low
      and start.at_low(result.used_low + 1).has_true_facts(result.obstacle)
  }

  own = @plan.rules[at]
  tiers = list_tiers(own)
  var rng = @rng(at, :choosing), above = first
  var candidates = rank_tier(own, :by_resemblance, tiers[own.low], edit rng, edit @memo)
  proof last_tier_is_own_band(own, tiers[own.low], candidates)
  for low in reverse floor..own.low {
    // Here `low` is the one that was last ruled out, so it's one more than the body sees.
    invariant own.at_low(low).has_candidates(candidates) and own.at_low(low).has_true_facts(above)

    // The same band would meet the same obstacle. That isn't so of the question's own, which was
    // tried in another order, and before the panels that come after it.
    if tiers[low].is_empty() and low + 1 < own.low {
      proof empty_tier_changes_nothing(own, low, candidates, above)
      continue
    }

    rules = own.at_low(low)

    // These all have the same resemblance, so it needn't be worked out to rank them.
    added = rank_tier(own, :by_lead, tiers[low], edit rng, edit @memo)
    proof tier_widens_band(own, low, tiers[low], candidates, added)
    candidates += added
    decoys = @choose(rules, candidates) catch obstacle {
      above = obstacle
      continue
    }

    @plan.lower_band(at, low)
    @settle(at, decoys, candidates)
    return Easing { asked_low: own.low, used_low: low, obstacle: above }
  }

  fail above
}

// For each `low` below the rules' own, the items that come into the band there. The last tier has
// those that are in it already. With these, the bank needn't be searched again at each `low`.
fn list_tiers(own: Rules) -> List<List<Id>> {
  claim result.size == own.low + 1
  claim every low, tier in result { tier == tier_at(own, low) }

  var tiers = List.filled(own.low + 1, List<Id>())
  for item in 0..own.bank.items.size {
    invariant tiers.size == own.low + 1
    invariant every low, tier in tiers {
      tier == range_list(0, item).filter(other => is_in_tier(own, low, other))
    }

    if item != own.answer and own.highest_low(item) is some(low) {
      tiers[min(low, own.low)].push(item)
    }
  }

  tiers
}

// The items of a tier that could be decoys, in the order to try them.
fn rank_tier(
  rules: Rules,
  ranking: Ranking,
  tier: [Id],
  edit rng: random.Rng,
  edit memo: Memo,
) -> List<Id> {
  claim has_candidates_of(rules, tier, result)

  candidates = tier.filter(item => not rules.bank.are_equivalent(rules.answer, item))
  order.rank(rules, ranking, candidates, edit rng, edit memo)
}

// The terms that claims use for easing.

spec fn tier_at(own: Rules, low: Int) -> [Int] {
  range_list(0, own.bank.items.size).filter(item => is_in_tier(own, low, item))
}

spec fn is_in_tier(own: Rules, low: Int, item: Int) -> Bool {
  item != own.answer
    and promises.is_in_band(own.bank, own.question, low, own.answer, item)
    and (low == own.low
      or not promises.is_in_band(own.bank, own.question, low + 1, own.answer, item))
}

spec fn has_candidates_of(rules: Rules, tier: [Int], ranked: [Int]) -> Bool {
  ranked.size == tier.count(item => not rules.bank.has_same_meaning(rules.answer, item))
    and every item in tier {
      rules.bank.has_same_meaning(rules.answer, item) or ranked.has(item)
    }
}

// Whether each question's rules have the `low` that's reported for it, and each easing is true.
spec fn are_true_easings(plan: Plan, easings: Map<Size, Easing>) -> Bool {
  every at, rules in plan.rules {
    rules.low == promises.reported_low(rules.question, easings.get(at))
      and if easings.get(at) is some(easing) {
        promises.is_true_easing(rules.bank, rules.question, rules.answer, easing)
      }
  }
}

spec fn is_true_at_floor(rules: Rules, obstacle: Obstacle) -> Bool {
  floor = promises.lowest_low(rules.question)
  promises.has_true_facts(rules.bank, rules.question, floor, rules.answer, obstacle)
}

proof fn last_tier_is_own_band(own: Rules, tier: [Id], ranked: [Id]) {
  require tier == tier_at(own, own.low) and has_candidates_of(own, tier, ranked)
  claim own.has_candidates(ranked)
}

proof fn tier_widens_band(own: Rules, low: Percent, tier: [Id], candidates: [Id], added: [Id]) {
  require low < own.low and own.at_low(low + 1).has_candidates(candidates)
  require tier == tier_at(own, low) and has_candidates_of(own, tier, added)
  claim own.at_low(low).has_candidates(candidates + added)
}

proof fn empty_tier_changes_nothing(
  own: Rules,
  low: Percent,
  candidates: [Id],
  obstacle: Obstacle,
) {
  require low < own.low and tier_at(own, low).is_empty()
  require own.at_low(low + 1).has_candidates(candidates)
  require own.at_low(low + 1).has_true_facts(obstacle)
  claim own.at_low(low).has_candidates(candidates) and own.at_low(low).has_true_facts(obstacle)

  prove every item in 0..own.bank.items.size { not is_in_tier(own, low, item) }
  prove every item in 0..own.bank.items.size {
    promises.is_candidate(own.bank, own.question, low, own.answer, item)
      == promises.is_candidate(own.bank, own.question, low + 1, own.answer, item)
  }
}
