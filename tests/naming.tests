import decoys { Band, Panel, Question, ReuseLimits, Unfilled, build_batch, build_panel }
import json
import decoys/words
import ./helpers {
  ask_any_balance, ask_default_balance, bank_of, by_number, decoys_in, lettered, letters, said,
  said_with_limit,
}

const spread = "10 50 55 62"

fn naming(item: Str, decoy_count: Size, answer: Str = "50") -> Question {
  Question { answer, band: Band { low: 90, high: 100 }, includes: "{item}", decoy_count }
}

fn at_any_margin(question: Question) -> Question { Question { ..question, margin: 100 } }

test "a named decoy is on every panel, in any place, and the seed picks the others" {
  bank = bank_of("40 45 50 55 60", by_number)
  var seen = Set<Text>(), places = Set<Int>()
  for seed in 0..100 {
    panel = build_panel(bank, at_any_margin(naming("60", 2)), seed)
    seen.add(decoys_in(panel))
    places.add(try panel.choices.find("60"))
  }

  expect seen == Set.of(["40 60", "45 60", "55 60"]) and places.size == 3
}

test "a named decoy that's below the band is in it, without easing" {
  question = Question { ..naming("10", 1), eases_to: each(none, some(50)) }
  expect said(bank_of(spread, by_number), question, each(0..100)) == "10"
}

test "a named decoy that's above the band is in it, even with a cap" {
  band = Band { low: 80, high: 90 }
  question = Question { ..naming("55", 1), band, caps_resemblance: each(false, true) }
  expect said(bank_of(spread, by_number), question, each(0..100)) == "55"
}

test "a named decoy counts toward the band's size, and easing is for the others" {
  bank = bank_of(spread, by_number)
  question = at_any_margin(naming("10", 3))
  seed = each(0..100)
  expect said(bank, question, seed) == `no panel for "50": the band has 2 of the 3 items needed`
  expect said(bank, Question { ..question, eases_to: 50 }, seed)
    == "10 55 62, eased from 90 to 88; at 89, the band has 2 of the 3 items needed"
}

test "a named decoy counts once, when the band has it too" {
  question = Question { ..naming(each("10", "55"), 4), eases_to: 0 }
  expect said(bank_of(spread, by_number), question, 0)
    == `no panel for "50", even eased to 0: the band has 3 of the 4 items needed`
}

test "a named decoy that isn't in the bank fails the whole call" {
  bank = bank_of(spread, by_number)
  questions = [naming("99", 1), ask_any_balance("50", 1, 90)]
  expect build_batch(bank, questions, each(0..100)) fails :unknown_item("99")
  expect build_panel(bank, naming("99", 1), 0) fails :unknown_item("99")
}

test "the other decoys match the traits that a named one doesn't" {
  question = at_any_margin(naming("b51", 2, "a50"))
  expect said(lettered("a50 b51 b52 a53"), question, each(0..100)) == "a53 b51"
}

test "a trait gives the answer away if the named decoy leaves no place for its match" {
  bank = bank_of("a50 b51 b52 a53", by_number, ["b52 a53"], letters(1))
  question = at_any_margin(each(naming("b51", 1, "a50"), naming("b52", 2, "a50")))
  expect build_panel(bank, question, 0) fails Unfilled { obstacle: :giveaway("letter 0"), .. }
}

test "a panel has to be balanced with its named decoy" {
  bank = bank_of("44 50 56 60", by_number)
  seed = each(0..100)
  expect said(bank, naming("60", 2), seed) == "56 60"
  expect said(bank, naming("44", 2), seed)
    == `no panel for "50": even with the best decoys, the answer is the obvious center`
}

test "naming the answer or one of its equivalents leaves the question unfilled" {
  bank = bank_of("10 49 50 51 52", by_number, ["10 50 51"])
  item = each("10", "50", "51")
  question = naming(item, each(1, 2, 9))
  obstacle = "the named decoy \"{item}\" means the same as the answer"
  expect said(bank, question, 0) == "no panel for \"50\": {obstacle}"
  expect said(bank, Question { ..question, eases_to: 0 }, 0)
    == "no panel for \"50\", even eased to 0: {obstacle}"
}

test "no other decoy is equivalent to a named one" {
  bank = bank_of("10 50 51 52", by_number, ["10 51"])
  expect said(bank, at_any_margin(naming("10", 2)), each(0..20)) == "10 52"
  expect said(bank, at_any_margin(naming("10", 3)), 0)
    == `no panel for "50": without equivalents, the band has 2 of the 3 items needed`
}

test "the other decoys are those that the seed would have tried first" {
  var bank = bank_of("10 44 45 46 47 50 53 54 55 56", by_number)
  bank.report_confusion("50", "44")
  item = each("10", "53")

  // The first of these has to ease.
  question = Question { ..ask_any_balance("50", 4, each(99, 90)), eases_to: 0 }
  for seed in 0..100 {
    usual = build_panel(bank, question, seed).decoys.map(decoy => decoy.item)
    around = build_panel(bank, Question { ..question, includes: "{item}" }, seed)
    expect decoys_in(around)
      == (usual.filter(other => other != item)[..3] + ["{item}"]).sorted().join(" ")
  }
}

fn reasons_in(panel: Panel) -> List<Text> {
  panel.decoys.map(decoy => "{decoy.item}: {decoy.reason}").sorted()
}

test "only the named decoy's reason says that it was asked for" {
  bank = bank_of("40 45 50 55 60", by_number)
  reasons = reasons_in(build_panel(bank, at_any_margin(naming("60", 2)), each(0..100)))
  expect reasons[0] is "40: 90% like the answer" | "45: 95% like the answer"
    | "55: 95% like the answer"
  expect reasons[1] == "60: asked for by name; 90% like the answer"
}

test "a named decoy's reason goes on to the traits that it shares" {
  expect reasons_in(build_panel(lettered("a50 a10"), naming("a10", 1, "a50"), 0))
    == ["a10: asked for by name; 60% like the answer; same letter"]
}

test "naming a decoy makes no difference to another question with that answer" {
  questions = [naming("10", 1), ask_any_balance("50", 1, 90), ask_any_balance("50", 1, 60, 60)]
  outcomes = build_batch(bank_of(spread, by_number), questions, each(0..100))
  expect outcomes.flat_map(outcome => if outcome is :filled(panel) {
    reasons_in(panel)
  } else {
    []
  })
    == [
      "10: asked for by name; 60% like the answer",
      "55: 95% like the answer",
      "10: 60% like the answer",
    ]
}

test "a pick of a named decoy is learned, and its panel can be saved and opened again" {
  var bank = bank_of(spread, by_number)
  question = Question { ..naming("10", 1), eases_to: each(none, some(50)) }
  seed = each(0..100)
  first = build_panel(bank, question, seed)
  expect reasons_in(first) == ["10: asked for by name; 60% like the answer"]

  bank.report_pick(first, "10")
  second = build_panel(bank, question, seed)
  opened = json.decode<Panel>(json.encode(second))
  expect opened == second
  expect reasons_in(opened)
    == ["10: asked for by name; 60% like the answer; picked in 1 of 1 showing, so it counts as 70%"]
}

test "a panel that was saved before decoys could be named opens as before, and is saved the same" {
  reason = `{"similarity":88,"resemblance":88,"times_picked":0,"times_passed":0,"shared_traits":[]}`
  easing = `{"asked_low":90,"used_low":88,"obstacle":{"too_few_in_band":[0,1]}}`
  saved = `{"answer":"50","choices":["62","50"],"decoys":[{"item":"62","reason":`
    + reason
    + `}],"easing":`
    + easing
    + "}"
  panel = json.decode<Panel>(saved)
  expect reasons_in(panel) == ["62: 88% like the answer"] and json.encode(panel) == saved
}

const at_limit = `no panel for "50": it needs an item that's at its reuse limit: `

test "a named decoy counts toward its limit, and a panel never gives one up" {
  questions = [naming("55", 1), each(naming("55", 1), ask_any_balance("50", 1, 90))]
  expect said_with_limit(bank_of(spread, by_number), questions, each(0..20))
    == ["55", at_limit + "55"]
}

test "naming an item doesn't lift its ban, however far the question eases" {
  question = Question { ..at_any_margin(naming("10", 2)), eases_to: each(none, some(0)) }
  reuse = ReuseLimits { by_item: Map.of_pairs([("10", 0)]) }
  expect build_batch(bank_of(spread, by_number), [question], 0, reuse)[0]
    is :unfilled(Unfilled { obstacle: :reuse_limit(["10"], 0), .. })
}

test "an earlier panel that happened to pick an item swaps it away for a question that names it" {
  questions = [ask_any_balance("50", 1, 85), naming("55", 1)]
  expect said_with_limit(bank_of(spread, by_number), questions, each(0..20)) == ["62", "55"]
}

test "an earlier panel that can't do without an item keeps it from a question that names it" {
  questions = [ask_any_balance("50", 1, 90), naming("55", 1)]
  expect said_with_limit(bank_of(spread, by_number), questions, each(0..20))
    == ["55", at_limit + "55"]
}

test "a chain that frees a named decoy may take an item that its question would have liked" {
  // Freeing 20 takes two swaps, which end at 40. The last question likes that better than 44.
  var bank = bank_of("20 25 30 35 40 42 44", by_number)
  for (answer, mistaken) in [("25", "20"), ("35", "30"), ("42", "40")] {
    bank.report_confusion(answer, mistaken)
  }

  questions = [
    ask_any_balance("25", 1, 95),
    ask_any_balance("35", 1, 95),
    at_any_margin(naming("20", 2, "42")),
  ]
  reuse = ReuseLimits { each_item: 1, by_item: Map.of_pairs([("35", 0)]) }
  outcomes = build_batch(bank, questions, each(0..20), reuse)
  expect outcomes[2] is :filled(panel) and decoys_in(panel) == "20 44"
}

test "a named decoy that can't be freed is listed alone, and one that can is listed first" {
  // The first panel has 55. The second has 10, which it can swap for 30 in the wider band.
  var bank = bank_of("10 15 30 50 55", by_number)
  bank.report_confusion("15", "10")
  (low, listed) = each((95, "10"), (85, "10, 55"))
  questions = [
    ask_any_balance("50", 1, 90),
    ask_any_balance("15", 1, low),
    at_any_margin(naming("10", 2)),
  ]
  expect said_with_limit(bank, questions, each(0..20)) == ["55", "10", at_limit + listed]
}

test "no steps are spent on trying to free a decoy that an earlier question named" {
  bank = bank_of("10 45 46 47 48 49 50 51 52 53 54", by_number)
  questions = List.filled(2, Question { ..at_any_margin(naming("10", 2)), max_steps: 2 })
  expect said_with_limit(bank, questions, each(0..20))[1] == at_limit + "10"
}

test "a question that has to ease can lose its named decoy to a later one, unless that can swap" {
  first = Question { ..at_any_margin(naming("10", 2)), eases_to: 80 }
  questions = [first, Question { answer: "12", band: first.band, decoy_count: 1 }]
  seed = each(0..100)
  expect said_with_limit(bank_of("10 12 50 62", by_number), questions, seed)
    == [`no panel for "50", even eased to 80: it needs an item that's at its reuse limit: 10`, "10"]

  expect said_with_limit(bank_of("10 12 14 50 62", by_number), questions, seed)
    == ["10 62, eased from 90 to 88; at 89, the band has 1 of the 2 items needed", "14"]
}

test "a named decoy is refused if merged sets of equivalents join it to the answer" {
  equivalents = ["right correct", "right starboard"]
  bank = bank_of("right correct starboard port", words.by_spelling, equivalents)
  expect said(
    bank,
    Question { ..ask_default_balance("starboard", 1), includes: "correct" },
    each(0..100),
  ) == `no panel for "starboard": the named decoy "correct" means the same as the answer`
}
