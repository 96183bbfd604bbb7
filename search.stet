// Finds the decoys for one panel.

import random
import ./bank { Id }
import ./obstacle { Obstacle }
import ./rules { Rules }

// Returns every item that could be a decoy, in the order to try them. All of the band is equally
// good, so the order is random, and a learner can't memorize an answer's company.
internal fn list_candidates(rules: Rules, edit rng: random.Rng) -> List<Id> {
  var candidates = List<Id>()
  for item in 0..rules.bank.items.size {
    if rules.is_candidate(item) { candidates.push(item) }
  }

  rng.shuffle(edit candidates)
  candidates
}

// Returns a fair set of decoys, and prefers those that come early in `candidates`.
internal fn find_decoys(rules: Rules, candidates: [Id]) -> List<Id> fails Obstacle {
  if shortage(rules, candidates) is some(obstacle) { fail obstacle }

  var decoys = List<Id>()
  for candidate in candidates {
    if decoys.size == rules.question.decoy_count { break }
    if not decoys.any(decoy => rules.bank.are_equivalent(decoy, candidate)) {
      decoys.push(candidate)
    }
  }

  if not rules.is_fair(decoys) { panic("there are enough distinct candidates") }
  decoys
}

// Returns the obstacle, if counting is enough to show one.
fn shortage(rules: Rules, candidates: [Id]) -> Obstacle? {
  needed = rules.question.decoy_count
  distinct = rules.bank.count_meanings(candidates)
  if distinct >= needed { return none }

  found =
    candidates.size + rules.bank.equivalents_of(rules.answer).count(item => rules.is_in_band(item))
  if found < needed {
    :too_few_in_band(found, needed)
  } else {
    :too_many_equivalents(distinct, needed)
  }
}
