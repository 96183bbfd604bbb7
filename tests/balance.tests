import decoys { Band, Imbalance, Percent, Question, Unfilled, build_batch, build_panel }
import decoys/words
import ./helpers { all_alike, ask_any_balance, bank_of, by_number, decoys_in, letters }

fn within(margin: Percent, answer: Str, decoy_count: Size) -> Question {
  Question { ..ask_any_balance(answer, decoy_count), margin }
}

test "decoys that are each one edit from the answer point to it" {
  bank = bank_of("cat bat cot cap", words.by_spelling)
  expect build_panel(
    bank,
    Question { answer: "cat", band: Band { low: 60, high: 70 } },
    0,
  ) fails Unfilled { obstacle: :unbalanced(:obvious_center), .. }
}

test "decoys that resemble each other as much as the answer hide it" {
  bank = bank_of("cat bat cot cap hat mat", words.by_spelling)
  expect decoys_in(build_panel(bank, within(5, "cat", 3), each(0..20))) == "bat hat mat"
}

test "decoys that huddle together leave the answer out" {
  expect build_panel(bank_of("10 50 51 52", by_number), within(5, "10", 3), 0) fails Unfilled {
    obstacle: :unbalanced(:odd_one_out),
    ..,
  }
}

test "a lead or a lag of exactly the margin is allowed" {
  // The means are 85, 90 and 85.
  centered = bank_of("40 50 60", by_number)
  expect decoys_in(build_panel(centered, within(5, "50", 2), 0)) == "40 60"
  expect build_panel(centered, within(4, "50", 2), 0) fails Unfilled {
    obstacle: :unbalanced(:obvious_center),
    ..,
  }

  // The means are 75, 85 and 80.
  apart = bank_of("30 50 60", by_number)
  expect decoys_in(build_panel(apart, within(5, "30", 2), 0)) == "50 60"
  expect build_panel(apart, within(4, "30", 2), 0) fails Unfilled {
    obstacle: :unbalanced(:odd_one_out),
    ..,
  }
}

test "by default, the answer may lead its decoys by 2 and no more" {
  question = Question { answer: "50", band: Band { low: 0, high: 100 }, decoy_count: 2 }
  expect decoys_in(build_panel(bank_of("46 50 54", by_number), question, 0)) == "46 54"

  wider = bank_of("44 50 56", by_number)
  expect build_panel(wider, question, 0) fails Unfilled {
    obstacle: :unbalanced(:obvious_center),
    ..,
  }

  expect decoys_in(build_panel(wider, Question { ..question, margin: 5 }, 0)) == "44 56"
}

test "the imbalance that's reported is that of the panel that came nearest" {
  // With 60 and 61, the answer's total is 9 too low. With 40 it's 10 too high, and with 45 only 5.
  (items, nearest) =
    each(("40 50 60 61", Imbalance.odd_one_out), ("45 50 60 61", Imbalance.obvious_center))
  expect build_batch(bank_of(items, by_number), [within(0, "50", 2)], each(0..10))[0]
    == :unfilled(Unfilled { answer: "50", obstacle: :unbalanced(nearest) })
}

test "a third decoy can balance two that aren't" {
  // With any two of these, 50 is in the middle or far out at one end.
  bank = bank_of("20 50 70 71", by_number)
  expect build_panel(bank, within(0, "50", 2), 0) fails Unfilled { obstacle: :unbalanced(_), .. }
  expect decoys_in(build_panel(bank, within(0, "50", 3), each(0..6))) == "20 70 71"
}

test "a search that runs out of steps says what was wrong so far" {
  question = Question { ..within(5, "10", 3), max_steps: 8 }
  expect build_panel(bank_of("10 50 51 52 53", by_number), question, 0) fails Unfilled {
    obstacle: :out_of_steps(8, some(:odd_one_out)),
    ..,
  }
}

test "decoys that each have a different part of the answer point to it" {
  question = Question { ..ask_any_balance("aa", 3), balances_traits: true }
  pointing = bank_of("aa ab ba cc", all_alike, traits: letters(2))
  expect build_panel(pointing, question, 0) fails Unfilled {
    obstacle: :unbalanced(:converging_traits),
    ..,
  }

  expect decoys_in(build_panel(pointing, ask_any_balance("aa", 3), 0)) == "ab ba cc"

  square = bank_of("aa ab ba cc bb", all_alike, traits: letters(2))
  expect decoys_in(build_panel(square, question, each(0..20))) == "ab ba bb"
}

test "decoys that all share more traits with each other leave the answer out" {
  question = Question { answer: "aa1", band: Band { low: 0, high: 100 }, decoy_count: 4 }
  huddled = bank_of("aa1 ab2 ba3 bb4 bb5", all_alike, traits: letters(2))
  expect build_panel(huddled, question, 0) fails Unfilled {
    obstacle: :unbalanced(:odd_one_out),
    ..,
  }

  expect decoys_in(build_panel(huddled, Question { ..question, balances_traits: false }, 0))
    == "ab2 ba3 bb4 bb5"

  with_twin = bank_of("aa1 ab2 ba3 bb4 bb5 aa6", all_alike, traits: letters(2))
  expect decoys_in(build_panel(with_twin, question, each(0..100))).starts_with("aa6 ")
}

// With "aa6" as a decoy, the answer's total is above every other by `lead`.
fn leaning(a: Str, b: Str, lead: Int) -> Percent {
  if a == "aa1" and b == "aa6" { 50 + lead } else { 50 }
}

test "for the nearest miss, each trait that the answer lacks is one point" {
  // Each letter is declared twice, so without "aa6" the answer is two traits short.
  (lead, nearest) = each((1, Imbalance.obvious_center), (3, Imbalance.odd_one_out))
  bank = bank_of("aa1 ab2 ba3 bb4 bb5 aa6", leaning(_, _, lead), traits: letters(2) + letters(2))
  question = Question { ..within(0, "aa1", 4), balances_traits: true }
  expect build_batch(bank, [question], each(0..10))[0]
    == :unfilled(Unfilled { answer: "aa1", obstacle: :unbalanced(nearest) })
}
