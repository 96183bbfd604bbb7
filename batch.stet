// Fills a batch's panels, in the order of its questions, and then eases those that are left.

part choosing, easing, reach, swaps, walk

import bitset { BitSet }
import random
import ./bank { Bank, Id, Percent }
import ./candidates { CandidateCache }
import ./draft { Draft }
import ./memo { Memo }
import ./obstacle { Obstacle, Unfilled }
import ./order { Ranking }
import ./panel { Easing, Panel }
import ./plan { Plan, ReuseLimits }
import ./promises
import ./rules { Question, Rules }
import ./search { Steps }

pub type Outcome = filled(Panel) | unfilled(Unfilled)

internal fn build(
  bank: Bank,
  questions: [Question],
  seed: Int,
  reuse: ReuseLimits,
) -> List<Outcome> {
  claim if succeeds { promises.answers_fairly(bank, questions, result) }
  claim if succeeds { promises.keeps_limits(bank, reuse, result) }
  claim succeeds == promises.names_only_items(bank, questions, reuse)

  var batch = Batch { plan: Plan(bank, look_up(bank, questions), reuse), seed, memo: Memo(bank) }
  var obstacles = Map<Size, Obstacle>()
  spec start = batch.plan
  for at in 0..questions.size {
    invariant batch.plan.has_terms_of(start)
    invariant every asked, obstacle in obstacles {
      asked < at and start.rules[asked].has_true_facts(obstacle)
    }

    batch.fill(at) catch obstacle { obstacles[at] = obstacle }
  }

  easings = batch.ease_unfilled(edit obstacles)
  var outcomes = List<Outcome>()
  for at, question in questions {
    invariant promises.answers_fairly(bank, questions[..at], outcomes)
    invariant every id, item in bank.items {
      outcomes.count(outcome => promises.has_decoy(outcome, item))
        == batch.plan.decoys[..at].count(decoys => decoys.has(id))
    }

    outcome = if batch.plan.decoys[at].is_empty() {
      Outcome.unfilled(Unfilled {
        answer: question.answer,
        obstacle: obstacles[at],
        eased_to: question.easing_floor(),
      })
    } else {
      Outcome.filled(batch.lay_out(at, easings.get(at)))
    }

    prove if outcome is :filled(filled) { promises.is_fair_panel(bank, question, filled) }
    prove every id, item in bank.items {
      promises.has_decoy(outcome, item) == batch.plan.decoys[at].has(id)
    }

    outcomes.push(outcome)
  }

  outcomes
}

fn look_up(bank: Bank, questions: [Question]) -> List<Rules> {
  claim succeeds == every question in questions { promises.has_items_of(bank, question) }
  claim if succeeds { result.size == questions.size }
  claim if succeeds {
    every at, rules in result {
      rules.is_for(bank, questions[at]) and rules.low == questions[at].band.low
    }
  }

  var found = List<Rules>()
  for question in questions { found.push(Rules(bank, question)) }
  found
}

type Batch {
  plan: Plan,
  seed: Int,
  memo: Memo,
  candidates: CandidateCache = CandidateCache(),
  // What has been found to have too little room, since the plan last changed.
  dead_ends: Map<Swaps, Reach> = Map(),
}

type Purpose = choosing | laying_out

// The stream depends on the answer, or a caller who keeps one seed would find every first answer in
// the same position.
fn Batch.rng(self, at: Size, purpose: Purpose) -> random.Rng {
  rules = @plan.rules[at]
  random.stream(@seed, 2 * (at * rules.bank.items.size + rules.answer) + Int(purpose))
}

fn Batch.lay_out(self, at: Size, take easing: Easing?) -> Panel {
  spec rules = @plan.rules[at]

  proved require at < @plan.rules.size and not @plan.decoys[at].is_empty()
  proved require rules.is_for(rules.bank, rules.question)
  proved require rules.low == promises.reported_low(rules.question, easing)
  proved require if easing is some(eased) {
    promises.is_true_easing(rules.bank, rules.question, rules.answer, eased)
  }

  claim promises.is_fair_panel(rules.bank, rules.question, result)
  claim every id, item in rules.bank.items {
    (any decoy in result.decoys { decoy.item == item }) == @plan.decoys[at].has(id)
  }

  var rng = @rng(at, :laying_out)
  panel.lay_out(@plan.rules[at], @plan.decoys[at], easing, edit rng)
}

fn Batch.fill(edit self, at: Size) fails Obstacle {
  claim @plan.has_terms_of(old @plan)
  claim if fails { identical(@plan, old @plan) }
  claim if fails Obstacle(obstacle) { @plan.rules[at].has_true_facts(obstacle) }
  claim if succeeds {
    not @plan.decoys[at].is_empty() and @plan.keeps_panels_of(old @plan)
  }

  rules = @plan.rules[at]
  var rng = @rng(at, :choosing)
  candidates = order.rank(rules, :by_lead, search.list_candidates(rules), edit rng, edit @memo)
  decoys = @choose(rules, candidates)
  @settle(at, decoys, candidates)
}

fn Batch.settle(edit self, at: Size, take decoys: List<Id>, candidates: [Id]) {
  claim @plan.has_terms_of(old @plan) and @plan.keeps_panels_of(old @plan)
  claim not @plan.decoys[at].is_empty()

  @plan.assign(at, decoys)
  @dead_ends.clear()
  may_swap = candidates.any(item => @plan.limits[item] is not none)
  if may_swap { @candidates.offer(at, candidates) }
}
