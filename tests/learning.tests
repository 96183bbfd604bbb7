import decoys { Band, Panel, Question, ReuseLimits, Tally, Unfilled, build_batch, build_panel }
import json
import decoys/words
import ./helpers { all_alike, ask_any_balance, bank_of, by_number, decoys_in }

fn capped(question: Question) -> Question { Question { ..question, caps_resemblance: true } }

test "a confusion brings an item into a harder band, in that direction only" {
  var bank = bank_of("10 70", by_number)
  bank.report_confusion("10", "70")
  panel = build_panel(bank, ask_any_balance("10", 1, 55, 55), 0)
  expect "{panel.decoys[0].reason}"
    == "40% like the answer; picked in 1 of 1 showing, so it counts as 55%"
  expect build_panel(bank, capped(ask_any_balance("10", 1, 0, 54)), 0) fails Unfilled { .. }
  expect decoys_in(build_panel(bank, ask_any_balance("70", 1, 40, 40), 0)) == "10"
}

test "a decoy that fools people stays in its band, unless the question caps the resemblance" {
  var bank = bank_of("light night might sight", words.by_spelling)
  for _ in 0..2 { bank.report_confusion("light", "night") }
  question = Question { answer: "light", band: Band { low: 60, high: 85 } }
  decoy = try build_panel(bank, question, 0).decoys.first_where(decoy => decoy.item == "night")
  expect "{decoy.reason}" == "80% like the answer; picked in 2 of 2 showings, so it counts as 88%"
  expect build_panel(bank, capped(question), 0) fails Unfilled {
    obstacle: :too_few_in_band(2, 3),
    ..,
  }
}

test "confusions bring a decoy into a harder band and keep it there, but not into an easier one" {
  (confusions, resemblance) = each((0, none), (1, some(62)), (9, some(87)))
  var bank = bank_of("0 50", by_number)
  for _ in 0..confusions { bank.report_confusion("0", "50") }

  hard = Question { answer: "0", band: Band { low: 60, high: 70 }, decoy_count: 1 }
  easy = Question { ..hard, band: Band { low: 30, high: 40 } }
  found = build_batch(bank, [hard, capped(hard), easy], 0).map(outcome => match outcome {
    :filled(panel) => some(Int(panel.decoys[0].reason.resemblance))
    :unfilled(unfilled) => {
      expect unfilled.obstacle == :too_few_in_band(0, 1)
      none
    }
  })

  expect found == [resemblance, if confusions == 9 { none } else { resemblance }, none]
}

test "right picks take a decoy back out of the band that a confusion brought it into" {
  var bank = bank_of("0 50", by_number)
  bank.report_confusion("0", "50")
  question = Question { answer: "0", band: Band { low: 60, high: 70 }, decoy_count: 1 }
  panel = build_panel(bank, question, 0)

  bank.report_pick(panel, "0")
  expect build_panel(bank, question, 0).decoys[0].reason.resemblance == 60

  bank.report_pick(panel, "0")
  expect build_panel(bank, question, 0) fails Unfilled { obstacle: :too_few_in_band(0, 1), .. }
}

test "a panel can swap to a decoy whose resemblance is above its band" {
  // "5" starts with "10", which fools people most, but that's all that "15" can have.
  var bank = bank_of("0 5 10 15", by_number)
  for mistaken in ["0", "10", "10"] { bank.report_confusion("5", mistaken) }
  first = ask_any_balance("5", 1, 95, 95)
  reuse = ReuseLimits { each_item: 1 }
  outcomes = build_batch(bank, [first, ask_any_balance("15", 1, 95, 95)], each(0..5), reuse)
  expect outcomes[0] is :filled(panel) and decoys_in(panel) == "0" and outcomes[1] is :filled(_)
}

test "inside the band, the decoys that fool people most come first" {
  var bank = bank_of("a b c d e f g h", all_alike)
  for mistaken in ["g", "c", "g"] { bank.report_confusion("a", mistaken) }
  seed = each(0..10)
  expect decoys_in(build_panel(bank, ask_any_balance("a", 1), seed)) == "g"
  expect decoys_in(build_panel(bank, ask_any_balance("a", 2), seed)) == "c g"
}

test "no number of confusions makes a synonym a decoy" {
  var bank = bank_of("big large odd", all_alike, ["big large"])
  bank.learn([Tally { answer: "big", decoy: "large", picked: 1_000 }])
  expect decoys_in(build_panel(bank, ask_any_balance("big", 1), each(0..10))) == "odd"
}

test "a pick counts for one decoy and against the rest, and right picks wear a confusion off" {
  var bank = bank_of("a b c", all_alike)
  panel = json.decode<Panel>(json.encode(build_panel(bank, ask_any_balance("a", 2), 0)))
  bank.report_pick(panel, "b")
  expect decoys_in(build_panel(bank, ask_any_balance("a", 1, 51, 100), 0)) == "b"

  for _ in 0..50 { bank.report_pick(panel, "a") }
  expect decoys_in(build_panel(bank, capped(ask_any_balance("a", 2, 50, 50)), 0)) == "b c"
  expect bank.history().sorted_by(tally => tally.decoy[..]) == [
    Tally { answer: "a", decoy: "b", picked: 1, passed: 50 },
    Tally { answer: "a", decoy: "c", picked: 0, passed: 51 },
  ]
}

test "a reason counts the showings in which its decoy was passed over" {
  var bank = bank_of("a b", all_alike)
  bank.learn([Tally { answer: "a", decoy: "b", picked: 2, passed: 5 }])
  expect "{build_panel(bank, ask_any_balance("a", 1), 0).decoys[0].reason}"
    == "50% like the answer; picked in 2 of 7 showings, so it counts as 60%"
}

test "a saved history carries over to a bank with other items" {
  var bank = bank_of("a b c", all_alike), next = bank_of("d c b a", all_alike)
  bank.report_confusion("a", "c")
  next.learn(json.decode<List<Tally>>(json.encode(bank.history())))
  expect next.history() == bank.history() and next.has("d") and not bank.has("d")
  expect decoys_in(build_panel(next, ask_any_balance("a", 1, 51, 100), 0)) == "c"
}

test "a report that's refused changes nothing" {
  var bank = bank_of("a b c", all_alike)
  good = Tally { answer: "a", decoy: "b", picked: 1 << 56 }
  expect bank.learn([good, Tally { answer: "a", decoy: "z" }]) fails :unknown_item("z")
  expect bank.learn([good, good]) fails :count_too_large("a")
  often_passed = Tally { answer: "a", decoy: "b", passed: 1 << 56 }
  expect bank.learn([often_passed, often_passed]) fails :count_too_large("a")
  expect bank.report_confusion("a", "a") fails :confused_with_itself("a")
  expect bank.report_pick(build_panel(bank, ask_any_balance("a", 2), 0), "z") fails :not_a_choice(
    "z"
  )
  expect bank.history().is_empty()
}

test "the largest counts still give a resemblance" {
  var bank = bank_of("0 100", by_number)
  bank.learn([Tally { answer: "0", decoy: "100", picked: 1 << 56, passed: 1 << 56 }])
  expect "{build_panel(bank, ask_any_balance("0", 1), 0).decoys[0].reason}".ends_with(
    "counts as 49%"
  )
}
