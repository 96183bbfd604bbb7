// Chooses plausible wrong answers for multiple-choice panels.

pub module

import ./bank
import ./batch
import ./obstacle
import ./panel
import ./plan
import ./promises
import ./rules

pub type DecoyCount = rules.DecoyCount

pub type Bank = bank.Bank
pub type Percent = bank.Percent
pub type Problem = bank.Problem
pub type Trait = bank.Trait
pub type Tally = bank.Tally
pub type Band = rules.Band
pub type Question = rules.Question
pub type ReuseLimits = plan.ReuseLimits
pub type Outcome = batch.Outcome
pub type Panel = panel.Panel
pub type Decoy = panel.Decoy
pub type Easing = panel.Easing
pub type Reason = panel.Reason
pub type Obstacle = obstacle.Obstacle
pub type Imbalance = obstacle.Imbalance
pub type Unfilled = obstacle.Unfilled

// Returns an outcome for each question, in order. If the limits can't cover them all, the earlier
// questions come first, but none is eased until all have been tried in their own bands. The same
// arguments always give the same outcomes.
pub fn build_batch(
  bank: Bank,
  questions: [Question],
  seed: Int,
  reuse: ReuseLimits = ReuseLimits {},
) -> List<Outcome> fails Problem {
  claim if succeeds { promises.answers_fairly(bank, questions, result) }
  claim if succeeds { promises.keeps_limits(bank, reuse, result) }
  claim succeeds == promises.names_only_items(bank, questions, reuse)

  batch.build(bank, questions, seed, reuse)
}

// Builds one panel, as a batch of its own.
pub fn build_panel(bank: Bank, question: Question, seed: Int) -> Panel fails Problem | Unfilled {
  claim if succeeds { promises.is_fair_panel(bank, question, result) }
  claim if fails Unfilled(unfilled) { promises.is_true_refusal(bank, question, unfilled) }
  claim (fails Problem) == not promises.has_items_of(bank, question)

  match build_batch(bank, [question], seed)[0] {
    :filled(filled) => filled
    :unfilled(unfilled) => fail unfilled
  }
}
