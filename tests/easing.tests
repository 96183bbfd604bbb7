import decoys {
  Band, Bank, Easing, Obstacle, Panel, Percent, Question, Tally, Trait, Unfilled, build_panel,
}
import ./helpers { bank_of, by_number, decoys_in }

fn may_ease(answer: Str, decoy_count: Size, low: Percent, high: Percent = 100) -> Question {
  Question { answer, band: Band { low, high }, decoy_count, eases_to: 50 }
}

fn eased(asked_low: Percent, used_low: Percent, take obstacle: Obstacle) -> Easing? {
  Easing { asked_low, used_low, obstacle }
}

// A panel's decoys and any easing, or why there's no panel.
fn said(bank: Bank, question: Question, seed: Int) -> Text {
  panel = build_panel(bank, question, seed) catch Unfilled(unfilled) { return "{unfilled}" }
  if panel.easing is some(easing) { "{decoys_in(panel)}, {easing}" } else { decoys_in(panel) }
}

const spread = "50 55 62 70 90"

fn fifty(low: Percent = 90, high: Percent = 100) -> Question {
  Question { ..may_ease("50", 2, low, high), margin: 100 }
}

test "a question is eased to the highest low that fills it" {
  question = Question { ..fifty(), eases_to: each(0, 50, 88) }
  expect said(bank_of(spread, by_number), question, each(0..100))
    == "55 62, eased from 90 to 88; at 89, the band has 1 of the 2 items needed"
}

test "a question that its widest band can't fill says that it was eased" {
  bank = bank_of(spread, by_number)
  question = Question { ..fifty(), eases_to: 89 }
  seed = each(0..100)
  expect build_panel(bank, question, seed) fails Unfilled { eased_to: some(89), .. }
  expect said(bank, question, seed)
    == `no panel for "50", even eased to 89: the band has 1 of the 2 items needed`
}

test "a question isn't eased unless eases_to is below its low" {
  bank = bank_of(spread, by_number)
  question = Question { ..fifty(), eases_to: each(some(90), some(95), none) }
  seed = each(0..100)
  expect build_panel(bank, question, seed) fails Unfilled { eased_to: none, .. }
  expect said(bank, question, seed) == `no panel for "50": the band has 1 of the 2 items needed`
}

test "a question that its own band fills isn't eased" {
  bank = bank_of(spread, by_number)
  seed = each(0..100)
  panel = build_panel(bank, fifty(80), seed)
  expect panel.easing is none
  expect panel == build_panel(bank, Question { ..fifty(80), eases_to: none }, seed)
}

test "the band's high doesn't give way" {
  panel = build_panel(bank_of(spread, by_number), fifty(90, 90), each(0..100))
  expect decoys_in(panel) == "62 70" and panel.easing == eased(90, 80, :too_few_in_band(1, 2))
}

test "equivalents don't give way" {
  panel = build_panel(bank_of(spread, by_number, ["55 62"]), fifty(), each(0..100))
  expect decoys_in(panel) == "55 70" and panel.easing == eased(90, 80, :too_many_equivalents(1, 2))
}

test "an equivalent of the answer counts in the obstacle once the band reaches it" {
  panel = build_panel(bank_of(spread, by_number, ["50 62"]), fifty(), each(0..100))
  expect decoys_in(panel) == "55 70" and panel.easing == eased(90, 80, :too_many_equivalents(1, 2))
}

test "a search that runs out of steps doesn't stop the easing" {
  question = Question { ..fifty(), max_steps: 0 }
  expect build_panel(bank_of(spread, by_number), question, each(0..100)) fails Unfilled {
    answer: "50",
    obstacle: :out_of_steps(0, none),
    eased_to: some(50),
  }
}

test "balance doesn't give way" {
  expect said(bank_of("44 50 56 60", by_number), may_ease("50", 2, 94), each(0..100))
    == "56 60, eased from 94 to 90; at 91, even with the best decoys, the answer is the obvious center"
}

fn first_letter(item: Str) -> Text { item[..1] }

fn lettered(items: Str) -> Bank {
  bank_of(items, by_number, traits: [Trait { name: "letter", value_of: first_letter }])
}

test "traits don't give way, and an eased panel keeps the best decoys that it has" {
  question = Question { ..may_ease("a50", 2, 95), margin: 100 }
  panel = build_panel(lettered("a50 b51 b52 b53 a70"), question, each(0..100))
  expect decoys_in(panel) == "a70 b51" and panel.easing == eased(95, 80, :giveaway("letter"))
}

test "a lowered low applies to the resemblance, and the cap doesn't give way" {
  (confusions, caps_resemblance, decoy, used_low) = each<(Int, Bool, Str, Int?)>(
    (0, false, "50", some(50)),
    (1, false, "55", some(58)),
    (2, false, "55", none),
    (9, false, "55", none),
    (9, true, "50", some(50)),
  )

  var bank = bank_of("0 50 55", by_number)
  for _ in 0..confusions { bank.report_confusion("0", "55") }
  question = Question { ..may_ease("0", 1, 60, 70), caps_resemblance }
  for seed in 0..100 {
    panel = build_panel(bank, question, seed)
    expect decoys_in(panel) == decoy
      and panel.easing.map(easing => Int(easing.used_low)) == used_low
  }
}

test "ties in resemblance go to the decoy that fools people most, and then by the seed" {
  var bank = bank_of("20 30 50 70", by_number), seen = Set<Text>()
  for seed in 0..20 {
    seen.add(decoys_in(build_panel(bank, may_ease("50", 1, 90), seed)))
  }

  expect seen == Set.of(["30", "70"])

  // Two confusions would take 20 from 70% to 82%, and a pass brings it down to 80%.
  bank.learn([Tally { answer: "50", decoy: "20", picked: 2, passed: 1 }])
  expect said(bank, may_ease("50", 1, 90), each(0..20)).starts_with("20, eased from 90 to 80")
}
