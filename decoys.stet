// Chooses plausible wrong answers for multiple-choice panels.

pub module

import ./bank

pub type Bank = bank.Bank
pub type Percent = bank.Percent
pub type Problem = bank.Problem
