// What makes a panel fair, in the terms that the claims use. None of this is compiled.
// Where a function takes a `low`, that stands in for the one in the question's band.

import ./bank { Bank, Counts, Percent }
import ./batch { Outcome }
import ./obstacle { Obstacle, Unfilled }
import ./panel { Easing, Panel, Reason }
import ./plan { ReuseLimits }
import ./rules { Question }

// Each question has its outcome, and each panel is fair.
internal spec fn answers_fairly(bank: Bank, questions: [Question], outcomes: [Outcome]) -> Bool {
  outcomes.size == questions.size and every at, outcome in outcomes {
    match outcome {
      :filled(panel) => is_fair_panel(bank, questions[at], panel)
      :unfilled(unfilled) => is_true_refusal(bank, questions[at], unfilled)
    }
  }
}

// A question is refused only in the widest band that it allows.
internal spec fn is_true_refusal(bank: Bank, question: Question, unfilled: Unfilled) -> Bool {
  low = lowest_low(question)
  unfilled.answer == question.answer
    and (if low < question.band.low { unfilled.eased_to == low } else { unfilled.eased_to is none })
    and has_true_facts(bank, question, low, bank.position(unfilled.answer), unfilled.obstacle)
}

internal spec fn lowest_low(question: Question) -> Int {
  min(question.band.low, question.eases_to else question.band.low)
}

// An easing stays within what the question allows, and its obstacle is true one point higher.
internal spec fn is_true_easing(
  bank: Bank,
  question: Question,
  answer: Int,
  easing: Easing,
) -> Bool {
  easing.asked_low == question.band.low
    and lowest_low(question) <= easing.used_low < question.band.low
    and has_true_facts(bank, question, easing.used_low + 1, answer, easing.obstacle)
}

// Whether what an obstacle says about the band and the traits is true. That a search has ruled out
// every panel is left to the tests.
internal spec fn has_true_facts(
  bank: Bank,
  question: Question,
  low: Int,
  answer: Int,
  obstacle: Obstacle,
) -> Bool {
  match obstacle {
    :named_equivalent(item) =>
      question.includes == item and names_equivalent(bank, question, answer)
    :too_few_in_band(found, needed) =>
      found == band_size(bank, question, low, answer) and found < needed == question.decoy_count
    :too_many_equivalents(distinct, needed) =>
      distinct < needed == question.decoy_count and needed <= band_size(bank, question, low, answer)
    :giveaway(name) => any column in bank.traits {
      column.name == name and every item in 0..bank.items.size {
        not could_be_decoy(bank, question, low, answer, item)
          or not column.has_same_value(item, answer)
      }
    }
    :out_of_steps(steps, _) => steps == question.max_steps
    // Or a batch's obstacles would grow with its questions times its items.
    :reuse_limit(items, _) => items.size <= 20
    :conflicting_traits | :unbalanced(_) => true
  }
}

internal spec fn band_size(bank: Bank, question: Question, low: Int, answer: Int) -> Int {
  range_list(0, bank.items.size)
    .count(item => item != answer and counts_as_in_band(bank, question, low, answer, item))
}

// The named decoy, and each candidate that could share a panel with it.
internal spec fn could_be_decoy(
  bank: Bank,
  question: Question,
  low: Int,
  answer: Int,
  item: Int,
) -> Bool {
  is_named(bank, question, item)
    or (is_candidate(bank, question, low, answer, item)
      and if question.includes is some(named) {
        question.decoy_count > 1 and not bank.has_same_meaning(bank.position(named), item)
      })
}

internal spec fn is_candidate(
  bank: Bank,
  question: Question,
  low: Int,
  answer: Int,
  item: Int,
) -> Bool {
  not bank.has_same_meaning(answer, item) and is_in_band(bank, question, low, answer, item)
}

internal spec fn is_named(bank: Bank, question: Question, item: Int) -> Bool {
  question.includes is some(named) and bank.items.get(item) == named
}

internal spec fn names_equivalent(bank: Bank, question: Question, answer: Int) -> Bool {
  question.includes is some(named) and bank.has_same_meaning(answer, bank.position(named))
}

internal spec fn has_items_of(bank: Bank, question: Question) -> Bool {
  bank.items.has(question.answer) and if question.includes is some(named) { bank.items.has(named) }
}

internal spec fn names_only_items(bank: Bank, questions: [Question], reuse: ReuseLimits) -> Bool {
  (every question in questions { has_items_of(bank, question) })
    and every item, _ in reuse.by_item { bank.items.has(item) }
}

internal spec fn keeps_limits(bank: Bank, reuse: ReuseLimits, outcomes: [Outcome]) -> Bool {
  every item in bank.items {
    if limit_of(reuse, item) is some(most) {
      outcomes.count(outcome => has_decoy(outcome, item)) <= most
    }
  }
}

internal spec fn limit_of(reuse: ReuseLimits, item: Str) -> Size? {
  if reuse.by_item.has(item) { reuse.by_item.get(item) } else { reuse.each_item }
}

internal spec fn has_decoy(outcome: Outcome, item: Str) -> Bool {
  outcome is :filled(panel) and any decoy in panel.decoys { decoy.item == item }
}

internal spec fn is_fair_panel(bank: Bank, question: Question, panel: Panel) -> Bool {
  answer = bank.position(panel.answer)
  panel.answer == question.answer
    and (if question.includes is some(named) {
      any decoy in panel.decoys { decoy.item == named }
    })
    and shows_each_once(panel)
    and gives_true_reasons(bank, question, panel)
    and is_fair(
      bank,
      question,
      reported_low(question, panel.easing),
      answer,
      positions(bank, panel),
    )
    and if panel.easing is some(easing) { is_true_easing(bank, question, answer, easing) }
}

internal spec fn reported_low(question: Question, easing: Easing?) -> Int {
  easing?.used_low else question.band.low
}

internal spec fn shows_each_once(panel: Panel) -> Bool {
  is_permutation(panel.choices, panel.decoys.map(decoy => decoy.item) + [panel.answer])
}

internal spec fn gives_true_reasons(bank: Bank, question: Question, panel: Panel) -> Bool {
  every decoy in panel.decoys {
    is_true_reason(bank, bank.position(panel.answer), bank.position(decoy.item), decoy.reason)
      and decoy.reason.is_named == (question.includes == decoy.item)
  }
}

internal spec fn is_true_reason(bank: Bank, answer: Int, decoy: Int, reason: Reason) -> Bool {
  shared = bank.traits.filter(column => column.has_same_value(decoy, answer))
  are_items(bank, answer, decoy)
    and known_similarity(bank, answer, decoy) == reason.similarity
    and known_resemblance(bank, answer, decoy) == reason.resemblance
    and reason.times_picked == bank.counts(answer, decoy).picked
    and reason.times_passed == bank.counts(answer, decoy).passed
    and reason.shared_traits == shared.map(column => column.name)
}

internal spec fn positions(bank: Bank, panel: Panel) -> [Int] {
  panel.decoys.map(decoy => bank.position(decoy.item))
}

internal spec fn is_fair(
  bank: Bank,
  question: Question,
  low: Int,
  answer: Int,
  decoys: [Int],
) -> Bool {
  opaque

  decoys.size == question.decoy_count
    and (question.includes is none or any decoy in decoys { is_named(bank, question, decoy) })
    and (every decoy in decoys { not bank.has_same_meaning(answer, decoy) })
    and all_differ(bank, decoys)
    and hides_traits(bank, answer, decoys)
    and (every decoy in decoys { counts_as_in_band(bank, question, low, answer, decoy) })
    and is_balanced(bank, question, answer, decoys)
    and (not question.balances_traits or spreads_traits(bank, answer, decoys))
}

internal spec fn all_differ(bank: Bank, decoys: [Int]) -> Bool {
  every i in 0..decoys.size {
    every j in 0..i { not bank.has_same_meaning(decoys[i], decoys[j]) }
  }
}

spec fn hides_traits(bank: Bank, answer: Int, decoys: [Int]) -> Bool {
  every column in bank.traits {
    any decoy in decoys { column.has_same_value(decoy, answer) }
  }
}

internal spec fn counts_as_in_band(
  bank: Bank,
  question: Question,
  low: Int,
  answer: Int,
  decoy: Int,
) -> Bool {
  is_named(bank, question, decoy) or is_in_band(bank, question, low, answer, decoy)
}

internal spec fn is_in_band(
  bank: Bank,
  question: Question,
  low: Int,
  answer: Int,
  decoy: Int,
) -> Bool {
  are_items(bank, answer, decoy)
    and known_similarity(bank, answer, decoy) is some(similarity)
    and known_resemblance(bank, answer, decoy) is some(resemblance)
    and resemblance >= low
    and similarity <= question.band.high
    and (not question.caps_resemblance or resemblance <= question.band.high)
}

// Some decoy is about as central as the answer, and some decoy is about as far out.
internal spec fn is_balanced(bank: Bank, question: Question, answer: Int, decoys: [Int]) -> Bool {
  choices = [answer] + decoys
  slack = question.margin * decoys.size
  (any decoy in decoys {
    pull(bank, answer, choices) <= pull(bank, decoy, choices) + slack
  })
    and any decoy in decoys {
      pull(bank, answer, choices) >= pull(bank, decoy, choices) - slack
    }
}

// A choice's total similarity to the others.
internal spec fn pull(bank: Bank, choice: Int, choices: [Int]) -> Int {
  choices.sum(other => if other == choice or not are_items(bank, choice, other) {
    0
  } else {
    known_similarity(bank, choice, other) else 0
  })
}

// Some decoy has as many traits in common with the choices as the answer has, and some has as few.
internal spec fn spreads_traits(bank: Bank, answer: Int, decoys: [Int]) -> Bool {
  choices = [answer] + decoys
  (any decoy in decoys {
    overlap(bank, decoy, choices) >= overlap(bank, answer, choices)
  })
    and any decoy in decoys {
      overlap(bank, decoy, choices) <= overlap(bank, answer, choices)
    }
}

internal spec fn overlap(bank: Bank, choice: Int, choices: [Int]) -> Int {
  choices.sum(other => bank.traits.count(column => column.has_same_value(choice, other)))
}

spec fn are_items(bank: Bank, a: Int, b: Int) -> Bool {
  0 <= a < bank.items.size and 0 <= b < bank.items.size
}

// The caller's similarity may panic. To a proof, these are none if it does.
fn known_similarity(bank: Bank, a: Int, b: Int) -> Percent? { bank.similarity(a, b) }

fn known_resemblance(bank: Bank, a: Int, b: Int) -> Percent? { bank.resemblance(a, b) }

// Without a cap, a panel stays fair whatever is learned, unless it has a decoy that had been picked
// and has since been passed over. That decoy may have been in the band only for its confusions.
pub proof fn learning_keeps_panels_fair(
  before: Bank,
  after: Bank,
  question: Question,
  low: Int,
  answer: Int,
  decoys: [Int],
) {
  require after.has_only_learned(before) and not question.caps_resemblance
  require compares_every_pair(before) and compares_every_pair(after)
  require is_fair(before, question, low, answer, decoys)
  require every decoy in decoys {
    are_items(before, answer, decoy)
      and wears_nothing_off(before.counts(answer, decoy), after.counts(answer, decoy))
  }

  claim is_fair(after, question, low, answer, decoys)

  prove every choice: Int {
    pull(after, choice, [answer] + decoys) == pull(before, choice, [answer] + decoys)
  } by {
    pull_is_unchanged(before, after, choice, [answer] + decoys)
  }

  prove every decoy in decoys { counts_as_in_band(after, question, low, answer, decoy) } by {
    prove counts_as_in_band(before, question, low, answer, decoy)
    share_never_falls(
      before.counts(answer, decoy),
      after.counts(answer, decoy),
      100 - (known_similarity(before, answer, decoy) else 0),
    )
  }
}

// Whether the caller's similarity never panics on the bank's items.
spec fn compares_every_pair(bank: Bank) -> Bool {
  every a in 0..bank.items.size {
    every b in 0..bank.items.size {
      known_similarity(bank, a, b) is not none and known_resemblance(bank, a, b) is not none
    }
  }
}

proof fn pull_is_unchanged(before: Bank, after: Bank, choice: Int, choices: [Int]) {
  require after.has_only_learned(before)
  require compares_every_pair(before) and compares_every_pair(after)
  claim pull(after, choice, choices) == pull(before, choice, choices)
}

spec fn wears_nothing_off(before: Counts, after: Counts) -> Bool {
  before.picked == 0 or (after.picked >= before.picked and after.passed == before.passed)
}

proof fn share_never_falls(before: Counts, after: Counts, whole: Percent) {
  require wears_nothing_off(before, after)
  claim before.share_of(whole) <= after.share_of(whole)
}
