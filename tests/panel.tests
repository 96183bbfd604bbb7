import decoys { Band, Question, Unfilled, build_panel }
import ./helpers { all_alike, ask_any_balance, bank_of, by_number, decoys_in }

test "decoys come from the band, and both of its ends count" {
  bank = bank_of("50 59 60 70 71", by_number)
  expect decoys_in(build_panel(bank, ask_any_balance("50", 2, 80, 90), each(0..10))) == "60 70"
}

test "no decoy is equivalent to the answer or to another decoy" {
  bank = bank_of("big large small tiny odd", all_alike, ["big large", "small tiny"])
  expect decoys_in(build_panel(bank, ask_any_balance("big", 2), each(0..20))) is "odd small"
    | "odd tiny"
}

test "a panel shows the answer and each decoy once, and gives the reasons" {
  panel = build_panel(bank_of("50 60 70", by_number), ask_any_balance("50", 2), 1)
  expect panel.answer == "50" and panel.choices.sorted() == ["50", "60", "70"]
  expect panel.decoys.map(decoy => "{decoy.item}: {decoy.reason}").sorted()
    == ["60: 90% like the answer", "70: 80% like the answer"]
}

test "a seed repeats a panel, and other seeds vary it" {
  bank = bank_of("a b c d e f", all_alike)
  expect build_panel(bank, ask_any_balance("a", 3), 7)
    == build_panel(bank, ask_any_balance("a", 3), 7)

  var seen = Set<Text>()
  for seed in 0..100 {
    seen.add(decoys_in(build_panel(bank, ask_any_balance("a", 3), seed)))
  }

  expect seen.size == 10
}

test "no position favors the answer, even if the seed never changes" {
  bank = bank_of(List.filled_by(400, n => "{n}").join(" "), all_alike)
  var times = [0; 4]
  for answer in bank.items {
    times[try build_panel(bank, ask_any_balance(answer, 3), 0).choices.find(answer)] += 1
  }

  expect times.all(count => 70 <= count <= 130)
}

test "which decoys were chosen says nothing about where the answer is" {
  bank = bank_of("a b c d e", all_alike)
  var seen = Set<List<Text>>()
  for seed in 0..2_000 {
    seen.add(build_panel(bank, ask_any_balance("a", 3), seed).choices)
  }

  // Each of the four sets of decoys comes in all 24 orders.
  expect seen.size == 4 * 24
}

test "a question's defaults are those in README.md" {
  question = Question { answer: "a", band: Band { low: 0, high: 100 } }
  expect question.decoy_count == 3 and question.margin == 2
  expect question.balances_traits and question.max_steps == 50_000
  expect not question.caps_resemblance and question.includes is none
}

test "a band with too few items is reported" {
  expect build_panel(
    bank_of("50 60 90", by_number),
    ask_any_balance("50", 2, 80, 100),
    0,
  ) fails Unfilled { answer: "50", obstacle: :too_few_in_band(1, 2), eased_to: none }

  expect build_panel(bank_of("50", by_number), ask_any_balance("50", 1), 0) fails Unfilled {
    answer: "50",
    obstacle: :too_few_in_band(0, 1),
    eased_to: none,
  }
}

test "a band that's short only because of equivalents is reported as that" {
  bank = bank_of("big large small tiny", all_alike, ["big large", "small tiny"])
  expect build_panel(bank, ask_any_balance("big", 3), 0) fails Unfilled {
    answer: "big",
    obstacle: :too_many_equivalents(1, 3),
    eased_to: none,
  }
}

test "an unknown answer is refused" {
  expect build_panel(bank_of("a b", all_alike), ask_any_balance("c", 1), 0) fails :unknown_item("c")
}
