// Chooses plausible wrong answers for multiple-choice panels.

pub module

import random
import ./bank
import ./obstacle
import ./panel
import ./rules { Rules }
import ./search

pub type DecoyCount = rules.DecoyCount

pub type Bank = bank.Bank
pub type Percent = bank.Percent
pub type Problem = bank.Problem
pub type Trait = bank.Trait
pub type Tally = bank.Tally
pub type Band = rules.Band
pub type Question = rules.Question
pub type Panel = panel.Panel
pub type Decoy = panel.Decoy
pub type Reason = panel.Reason
pub type Obstacle = obstacle.Obstacle
pub type Imbalance = obstacle.Imbalance
pub type Unfilled = obstacle.Unfilled

// Builds one panel. The same bank, question and seed always give the same one.
pub fn build_panel(bank: Bank, question: Question, seed: Int) -> Panel fails Problem | Unfilled {
  rules = Rules(bank, question)

  // Each answer has its own stream, or a caller who keeps one seed would find every answer in the
  // same position.
  var rng = random.stream(seed, rules.answer)
  candidates = search.list_candidates(rules, edit rng)
  decoys = search.find_decoys(rules, candidates) catch obstacle {
    fail Unfilled { answer: question.answer, obstacle }
  }

  panel.lay_out(rules, decoys, edit rng)
}
