// The order in which items are tried as decoys. Each line only settles ties in those above it.
//   1. The decoy that the question names (`around_named`).
//   2. Items with room, since no better decoy is worth a swap (`split_by_room`).
//   3. In an eased band, the highest resemblance (`merit`).
//   4. The greatest lead, which goes to the items that fool people most (`merit`).
//   5. If traits are balanced, those that leave the fewest decoys alone. This depends on the decoys
//      so far, so a `Lineup` works it out as they're chosen.
//   6. The seed, so that a learner can't memorize an answer's company (`rank`).
//
// A panel that has to swap a decoy goes by 3 to 6 (`rank_replacements`). A search departs from the
// order only to finish sooner: it first picks among the items that match a giveaway trait
// (`Search.next_choices`), and it puts off any that would tilt a half-built panel
// (`Search.extend`).

import random
import ./bank { Counts, Id, Percent }
import ./draft { Draft }
import ./memo { Memo }
import ./pairing { Lineup }
import ./plan { Plan }
import ./promises
import ./rules { Rules }

// A decoy that fools people less often than this, in percent, may only have met careless slips. To
// favor it would keep it in every panel, and a drill's choices could be memorized.
const least_telling_share = 10

// No lead is above 100, so with this weight, one point of resemblance outweighs any of them.
const resemblance_weight = 101

// `:by_lead` skips line 3.
internal type Ranking = by_lead | by_resemblance

fn ranking_of(rules: Rules) -> Ranking {
  if rules.is_eased() { :by_resemblance } else { :by_lead }
}

// How far its confusions put a decoy ahead of those that were never picked.
fn lead(counts: Counts) -> Percent {
  claim (result > 0) == (10 * counts.picked >= 3 + counts.picked + counts.passed)

  share = counts.share_of(100)
  if share >= least_telling_share { share } else { 0 }
}

// Lines 3 and 4 as one number, which sorts faster than a pair. Higher is better.
fn merit(rules: Rules, ranking: Ranking, item: Id, edit memo: Memo) -> Int {
  ahead = lead(rules.bank.counts(rules.answer, item))
  match ranking {
    :by_lead => ahead
    :by_resemblance => resemblance_weight * memo.resemblance(rules.answer, item) + ahead
  }
}

// Sorts candidates by merit, and leaves ties in a random order.
internal fn rank(
  rules: Rules,
  ranking: Ranking,
  take candidates: List<Id>,
  edit rng: random.Rng,
  edit memo: Memo,
) -> List<Id> {
  claim is_permutation(result, old candidates)

  rng.shuffle(edit candidates)
  candidates.sort_by_int(item => -merit(rules, ranking, item, edit memo))
  candidates
}

// Puts the named decoy ahead of the candidates that could join it. This comes after they're ranked,
// so that naming one doesn't change the order of the others.
internal fn around_named(rules: Rules, candidates: [Id]) -> List<Id> {
  proved require rules.has_candidates(candidates)
  claim rules.has_possible_decoys(result)

  named = rules.named else return copy candidates
  others = candidates.filter(item => item != named and not rules.is_displaced(item))
  proof lists_each_candidate_once(rules, candidates)
  proof counts_possible_decoys(rules, [named] + others)
  [named] + others
}

// Returns the possible decoys that have room, and then those that don't. Both keep their order.
internal fn split_by_room(rules: Rules, possible: [Id], plan: Plan) -> (List<Id>, List<Id>) {
  proved require rules.has_possible_decoys(possible)
  claim rules.has_possible_decoys(result.0 + result.1)
  claim if result.1.is_empty() { rules.has_possible_decoys(result.0) }

  free = possible.filter(item => plan.has_room(item))
  used_up = possible.filter(item => not plan.has_room(item))
  prove every item in possible { free.has(item) or used_up.has(item) }
  (free, used_up)
}

// Whether lines 2 to 4 put neither item ahead.
internal fn are_tied(rules: Rules, plan: Plan, a: Id, b: Id, edit memo: Memo) -> Bool {
  plan.has_room(a) == plan.has_room(b) and have_same_merit(rules, a, b, edit memo)
}

fn have_same_merit(rules: Rules, a: Id, b: Id, edit memo: Memo) -> Bool {
  ranking = ranking_of(rules)
  merit(rules, ranking, a, edit memo) == merit(rules, ranking, b, edit memo)
}

// Puts the items that could complete what a panel has `kept` in the order to try them.
internal fn rank_replacements(
  rules: Rules,
  kept: Draft,
  take others: List<Id>,
  edit rng: random.Rng,
  edit memo: Memo,
) -> List<Id> {
  ranked = rank(rules, ranking_of(rules), others, edit rng, edit memo)
  var lineup = Lineup(rules, kept, ranked, ranked), ordered = List<Id>()
  while lineup.next((a, b) => have_same_merit(rules, a, b, edit memo)) is some(item) {
    ordered.push(item)
  }

  ordered
}

// A list that has every candidate, and is no longer than their number, has room for nothing else.
proof fn lists_each_candidate_once(rules: Rules, candidates: [Id]) {
  require rules.has_candidates(candidates)
  claim candidates.all_distinct(item => item)
  claim every item in candidates {
    item < rules.bank.items.size
      and promises.is_candidate(rules.bank, rules.question, rules.low, rules.answer, item)
  }

  wanted = range_list(0, rules.bank.items.size).filter(
    item => promises.is_candidate(rules.bank, rules.question, rules.low, rules.answer, item)
  )

  pigeonhole(wanted, item => item, candidates)
}

proof fn counts_possible_decoys(rules: Rules, items: [Id]) {
  require items.all_distinct(item => item)
  require every item in items { item < rules.bank.items.size }
  require every item in 0..rules.bank.items.size {
    items.has(item)
      == promises.could_be_decoy(rules.bank, rules.question, rules.low, rules.answer, item)
  }

  claim rules.has_possible_decoys(items)

  wanted = range_list(0, rules.bank.items.size).filter(
    item => promises.could_be_decoy(rules.bank, rules.question, rules.low, rules.answer, item)
  )

  prove items.size <= wanted.size by {
    prove every item in 0..rules.bank.items.size { items.has(item) == wanted.has(item) }
    prove every item in items { wanted.has(item) }
    pigeonhole(items, item => item, wanted)
  }

  pigeonhole(wanted, item => item, items)
}
