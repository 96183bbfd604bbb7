import decoys {
  Band, Easing, Obstacle, Panel, Percent, Question, ReuseLimits, Tally, Unfilled, build_batch,
  build_panel,
}
import json
import ./helpers {
  ask_any_balance, bank_of, by_number, decoys_in, lettered, letters, said, said_with_limit,
}

fn may_ease(answer: Str, decoy_count: Size, low: Percent, high: Percent = 100) -> Question {
  Question { answer, band: Band { low, high }, decoy_count, eases_to: 50 }
}

fn eased(asked_low: Percent, used_low: Percent, take obstacle: Obstacle) -> Easing? {
  Easing { asked_low, used_low, obstacle }
}

const spread = "50 55 62 70 90"

fn fifty(low: Percent = 90, high: Percent = 100) -> Question {
  Question { ..may_ease("50", 2, low, high), margin: 100 }
}

test "a question is eased to the highest low that fills it" {
  question = Question { ..fifty(), eases_to: each(0, 50, 88) }
  expect said(bank_of(spread, by_number), question, each(0..100))
    == "55 62, eased from 90 to 88; at 89, the band has 1 of the 2 items needed"
}

test "a question that its widest band can't fill says that it was eased" {
  bank = bank_of(spread, by_number)
  question = Question { ..fifty(), eases_to: 89 }
  seed = each(0..100)
  expect build_panel(bank, question, seed) fails Unfilled { eased_to: some(89), .. }
  expect said(bank, question, seed)
    == `no panel for "50", even eased to 89: the band has 1 of the 2 items needed`
}

test "a question isn't eased unless eases_to is below its low" {
  bank = bank_of(spread, by_number)
  question = Question { ..fifty(), eases_to: each(some(90), some(95), none) }
  seed = each(0..100)
  expect build_panel(bank, question, seed) fails Unfilled { eased_to: none, .. }
  expect said(bank, question, seed) == `no panel for "50": the band has 1 of the 2 items needed`
}

test "a question that its own band fills isn't eased" {
  bank = bank_of(spread, by_number)
  seed = each(0..100)
  panel = build_panel(bank, fifty(80), seed)
  expect panel.easing is none
  expect panel == build_panel(bank, Question { ..fifty(80), eases_to: none }, seed)
}

test "the band's high doesn't give way" {
  panel = build_panel(bank_of(spread, by_number), fifty(90, 90), each(0..100))
  expect decoys_in(panel) == "62 70" and panel.easing == eased(90, 80, :too_few_in_band(1, 2))
}

test "equivalents don't give way" {
  panel = build_panel(bank_of(spread, by_number, ["55 62"]), fifty(), each(0..100))
  expect decoys_in(panel) == "55 70" and panel.easing == eased(90, 80, :too_many_equivalents(1, 2))
}

test "an equivalent of the answer counts in the obstacle once the band reaches it" {
  panel = build_panel(bank_of(spread, by_number, ["50 62"]), fifty(), each(0..100))
  expect decoys_in(panel) == "55 70" and panel.easing == eased(90, 80, :too_many_equivalents(1, 2))
}

test "a search that runs out of steps doesn't stop the easing" {
  question = Question { ..fifty(), max_steps: 0 }
  expect build_panel(bank_of(spread, by_number), question, each(0..100)) fails Unfilled {
    answer: "50",
    obstacle: :out_of_steps(0, none),
    eased_to: some(50),
  }
}

test "balance doesn't give way" {
  expect said(bank_of("44 50 56 60", by_number), may_ease("50", 2, 94), each(0..100))
    == "56 60, eased from 94 to 90; at 91, even with the best decoys, the answer is the obvious center"
}

test "traits don't give way, and an eased panel keeps the best decoys that it has" {
  question = Question { ..may_ease("a50", 2, 95), margin: 100 }
  panel = build_panel(lettered("a50 b51 b52 b53 a70"), question, each(0..100))
  expect decoys_in(panel) == "a70 b51" and panel.easing == eased(95, 80, :giveaway("letter"))
}

test "a lowered low applies to the resemblance, and the cap doesn't give way" {
  (confusions, caps_resemblance, decoy, used_low) = each<(Int, Bool, Str, Int?)>(
    (0, false, "50", some(50)),
    (1, false, "55", some(58)),
    (2, false, "55", none),
    (9, false, "55", none),
    (9, true, "50", some(50)),
  )

  var bank = bank_of("0 50 55", by_number)
  for _ in 0..confusions { bank.report_confusion("0", "55") }
  question = Question { ..may_ease("0", 1, 60, 70), caps_resemblance }
  for seed in 0..100 {
    panel = build_panel(bank, question, seed)
    expect decoys_in(panel) == decoy
      and panel.easing.map(easing => Int(easing.used_low)) == used_low
  }
}

test "ties in resemblance go to the decoy that fools people most, and then by the seed" {
  var bank = bank_of("20 30 50 70", by_number), seen = Set<Text>()
  for seed in 0..20 {
    seen.add(decoys_in(build_panel(bank, may_ease("50", 1, 90), seed)))
  }

  expect seen == Set.of(["30", "70"])

  // Two confusions would take 20 from 70% to 82%, and a pass brings it down to 80%.
  bank.learn([Tally { answer: "50", decoy: "20", picked: 2, passed: 1 }])
  expect said(bank, may_ease("50", 1, 90), each(0..20)).starts_with("20, eased from 90 to 80")
}

test "easing doesn't take a decoy that a later question needs in its own band" {
  questions = [may_ease("10", 1, 95), may_ease("22", 1, 95)]
  expect said_with_limit(bank_of("10 20 22", by_number), questions, each(0..100))
    == ["22, eased from 95 to 88; at 89, it needs an item that's at its reuse limit: 20", "20"]
}

test "a later panel swaps its decoy before a question goes lower" {
  questions = [may_ease("10", 1, 95), may_ease("22", 1, 95)]
  expect said_with_limit(bank_of("10 20 22 24", by_number), questions, each(0..100))
    == ["20, eased from 95 to 90; at 91, the band has 0 of the 1 items needed", "24"]
}

test "questions are eased in order, and a panel swaps only within the band that it was filled in" {
  questions = List.filled(3, may_ease("0", 1, 90))
  expect said_with_limit(bank_of("0 20 45 100", by_number), questions, each(0..100)) == [
    "20, eased from 90 to 80; at 81, the band has 0 of the 1 items needed",
    "45, eased from 90 to 55; at 56, it needs an item that's at its reuse limit: 20",
    `no panel for "0", even eased to 50: it needs an item that's at its reuse limit: 20, 45`,
  ]
}

test "an eased panel that gives up a decoy takes the next best in its eased band" {
  questions = [Question { ..may_ease("a50", 2, 95), margin: 100 }, may_ease("b41", 1, 95, 95)]
  expect said_with_limit(lettered("b41 a50 b51 b56 b60 a70"), questions, each(0..100)) == [
    "a70 b56, eased from 95 to 80; at 81, no possible decoy has the answer's letter",
    "b51, eased from 95 to 90; at 91, no possible decoy has the answer's letter",
  ]
}

test "each low has its own steps, so a search that runs out is followed by one that doesn't" {
  // It takes three steps to rule out 56 with the banned 44, and two to find 56 with 60.
  question = Question { ..may_ease("50", 2, 95), max_steps: 2 }
  reuse = ReuseLimits { by_item: Map.of_pairs([("44", 0)]) }
  outcomes = build_batch(bank_of("44 50 56 60", by_number), [question], each(0..100), reuse)
  :filled(panel) = outcomes[0] else panic("it isn't filled")
  expect decoys_in(panel) == "56 60"
  expect panel.easing == eased(95, 90, :out_of_steps(2, some(:obvious_center)))
}

// "a4" is like nothing but "a2".
fn contested(a: Str, b: Str) -> Percent {
  if a != "a4" { 50 } else if b == "a2" { 80 } else { 0 }
}

// What "a4" gets, when it needs the decoy of a panel that takes this many steps to find another.
fn after_long_swap(step_count: Size, low: Percent, max_steps: Size) -> Text {
  unfit = List.filled_by(step_count - 1, n => "b{n}")
  var bank = bank_of("a1 a2 a3 a4 {unfit.join(" ")}", contested, traits: letters(1))
  bank.learn((unfit + ["a2"]).map(decoy => Tally { answer: "a1", decoy, picked: 1 }))
  questions = [
    ask_any_balance("a1", 1),
    Question { ..ask_any_balance("a4", 1, low), eases_to: 80, max_steps },
  ]
  said_with_limit(bank, questions, 0)[1]
}

test "swaps get all the steps in a question's own band, and a share in an eased one" {
  (max_steps, share) =
    each<(Size, Size)>((300, 300), (2_000, 1_000), (50_000, 1_000), (100_000, 2_000))
  step_count = each(share, share + 1)
  gave_up = "the search stopped at max_steps ({max_steps})"
  expect after_long_swap(step_count, 80, max_steps)
    == if step_count <= max_steps { "a2" } else { `no panel for "a4": ` + gave_up }

  expect after_long_swap(step_count, 90, max_steps)
    == if step_count <= share {
      "a2, eased from 90 to 80; at 81, the band has 0 of the 1 items needed"
    } else {
      `no panel for "a4", even eased to 80: ` + gave_up
    }
}

test "a question isn't tried in its own band again, though a later swap would let it be filled" {
  // While the first panel has "b60", it can't take "a52", and so it can't give up "a40".
  bank = bank_of("a30 a40 a50 c51 a52 b60 b70", by_number, ["a52 b60"], letters(1))
  questions = [
    ask_any_balance("a50", 2, 90),
    Question { ..ask_any_balance("a30", 1, 90), eases_to: 50 },
    ask_any_balance("b70", 1, 90),
  ]
  var seen = Set<Text>()
  for seed in 0..100 { seen.add(said_with_limit(bank, questions, seed)[1]) }
  expect seen == Set.of([
    "a40",
    "a40, eased from 90 to 89; at 90, it needs an item that's at its reuse limit: a40",
  ])
}

test "picks from an eased panel are learned" {
  var bank = bank_of(spread, by_number)
  bank.report_pick(build_panel(bank, fifty(), 0), "62")
  expect bank.history() == [
    Tally { answer: "50", decoy: "55", passed: 1 },
    Tally { answer: "50", decoy: "62", picked: 1 },
  ]

  expect said(bank, fifty(), 0) == "55 62"
}

test "an eased panel can be saved and opened again, whatever its obstacle" (obstacle: Obstacle) {
  built = build_panel(bank_of(spread, by_number), fifty(), 0)
  for panel in [built, Panel { ..built, easing: eased(90, 88, obstacle) }] {
    expect json.decode<Panel>(json.encode(panel)) == panel
  }
}

test "a panel that was saved before there was easing opens as not eased, and is saved the same" {
  reason = `{"similarity":95,"resemblance":95,"times_picked":0,"times_passed":0,"shared_traits":[]}`
  saved = `{"answer":"50","choices":["55","50"],"decoys":[{"item":"55","reason":` + reason + "}]}"
  panel = json.decode<Panel>(saved)
  expect panel.easing is none and json.encode(panel) == saved
}
