import decoys { Question, ReuseLimits, Unfilled, build_batch }
import ./helpers {
  all_alike, ask_any_balance, ask_default_balance, bank_of, by_number, decoys_in, flat_bank,
  letters, said_with_limit, summarize,
}

test "without limits, a decoy can be in every panel" {
  outcomes = build_batch(bank_of("a b", all_alike), List.filled(3, ask_any_balance("a", 1)), 0)
  expect summarize(outcomes) == ["b", "b", "b"]
}

test "a limit holds across the batch, and being an answer isn't a use" {
  questions = [
    ask_any_balance("a", 1),
    ask_any_balance("a", 1),
    ask_any_balance("a", 1),
    ask_any_balance("b", 1),
  ]
  outcomes = build_batch(bank_of("a b", all_alike), questions, 0, ReuseLimits { each_item: 2 })
  expect summarize(outcomes)
    == ["b", "b", `no panel for "a": it needs an item that's at its reuse limit: b`, "a"]
}

test "an item's own limit replaces the general one" {
  reuse = ReuseLimits { each_item: 1, by_item: Map.of_pairs([("b", 0), ("c", 3)]) }
  outcomes =
    build_batch(bank_of("a b c", all_alike), List.filled(3, ask_any_balance("a", 1)), 0, reuse)
  expect summarize(outcomes) == ["c", "c", "c"]
}

test "a panel that fails uses nothing up, and the limits aren't blamed for its own obstacle" {
  questions = [ask_any_balance("10", 1, 90, 90), ask_any_balance("10", 3), ask_any_balance("20", 2)]
  outcomes = build_batch(bank_of("10 20 30", by_number), questions, 0, ReuseLimits { each_item: 1 })
  expect outcomes[1] == :unfilled(Unfilled { answer: "10", obstacle: :too_few_in_band(2, 3) })
  expect summarize(outcomes)[2] == "10 30"
}

test "a question that's asked again moves its answer around" {
  var positions = Set<Int>()
  for outcome in build_batch(
    bank_of("a b c d", all_alike),
    List.filled(40, ask_any_balance("a", 3)),
    0,
  ) {
    if outcome is :filled(panel) { positions.add(try panel.choices.find("a")) }
  }

  expect positions.size == 4
}

test "a limit or a question for an unknown item is refused, and an empty batch isn't" {
  bank = bank_of("a b", all_alike)
  expect build_batch(bank, [], 0, ReuseLimits {
    by_item: Map.of_pairs([("z", 0)]),
  }) fails :unknown_item("z")

  expect build_batch(
    bank,
    [ask_any_balance("a", 1), ask_any_balance("y", 1)],
    0,
  ) fails :unknown_item("y")
  expect build_batch(bank_of("", all_alike), [], 0).is_empty()
}

test "earlier panels pass their decoys along, to make room for a later one" {
  // Each question can have the item on either side of it, apart from the last.
  bank = bank_of("0 5 10 15 20 25 30 35", by_number)
  questions = ["5", "15", "25", "35"].map(answer => ask_any_balance(answer, 1, 95, 95))
  outcomes = build_batch(bank, questions, each(0..20), ReuseLimits { each_item: 1 })
  expect summarize(outcomes) == ["0", "10", "20", "30"]
}

test "a panel won't give up the decoy that keeps it fair" {
  bank = bank_of("a0 a10 b11 b12", by_number, traits: letters(1))
  reuse = ReuseLimits { each_item: 1 }
  outcomes =
    build_batch(bank, [ask_any_balance("a0", 1), ask_any_balance("a0", 1)], each(0..5), reuse)
  expect summarize(outcomes)[0] == "a10"
  expect outcomes[1] == :unfilled(Unfilled { answer: "a0", obstacle: :reuse_limit(["a10"], 0) })
}

test "a search for swaps that runs out of steps doesn't blame the limits" {
  bank = bank_of("0 5 10 15 20 25 30 35", by_number)
  max_steps = each(1..=4)
  questions = ["5", "15", "25", "35"].map(answer => Question {
    ..ask_any_balance(answer, 1, 95, 95),
    max_steps,
  })

  var gave_up = 0
  for seed in 0..20 {
    outcomes = build_batch(bank, questions, seed, ReuseLimits { each_item: 1 })
    :unfilled(unfilled) = outcomes[3] else continue
    expect unfilled.obstacle == :out_of_steps(max_steps, none)
    expect outcomes[..3] == build_batch(bank, questions[..3], seed, ReuseLimits { each_item: 1 })
    gave_up += 1
  }

  // One step picks 30, and each of up to three earlier panels takes one to swap.
  expect (gave_up == 0) == (max_steps == 4)
}

test "the steps that a search for swaps spends on a dead end aren't there for its next try" {
  // 15 can have 10 or 20. 5 holds 10 and has no other choice, but 25 and 35 can each move up.
  bank = bank_of("5 10 15 20 25 30 35 40", by_number)
  questions = ["5", "25", "35", "15"].map(answer => Question {
    ..ask_any_balance(answer, 1, 95, 95),
    max_steps: 1,
  })

  match build_batch(bank, questions, each(0..20), ReuseLimits { each_item: 1 })[3] {
    :filled(panel) => expect decoys_in(panel) == "20"
    :unfilled(unfilled) => expect unfilled.obstacle == :out_of_steps(1, none)
  }
}

test "a search among the items with room that runs out of steps keeps its nearest miss" {
  // Only 11 keeps the answer company, and it takes six steps to find a panel with it.
  bank = bank_of("10 11 50 51 52 53", by_number)
  question = Question { ..ask_any_balance("10", 3), margin: 5, max_steps: 6 }
  reuse = ReuseLimits { by_item: Map.of_pairs([("11", 0)]) }
  expect build_batch(bank, [question], each(0..10), reuse)[0]
    == :unfilled(Unfilled { answer: "10", obstacle: :out_of_steps(6, some(:odd_one_out)) })
}

test "the limits aren't blamed after the first search runs out, even if the one for swaps doesn't" {
  // "abc" needs a b and a c, which are all equivalent but for the banned "wwc". Among the items
  // with room, a is the rarest letter, and ruling them out from there takes eight steps. With "app"
  // and "aqq", which the first panel holds, b is the rarest, and from there it takes three.
  b_and_c = "xbx ybx zbx xxc yyc zzc"
  bank = bank_of("abc apq axx app aqq wwc {b_and_c}", all_alike, [b_and_c], letters(3))
  reuse = ReuseLimits { each_item: 1, by_item: Map.of_pairs([("wwc", 0)]) }
  max_steps = each(7, 8)
  questions = [ask_any_balance("apq", 2), Question { ..ask_any_balance("abc", 3), max_steps }]
  :unfilled(unfilled) = build_batch(bank, questions, each(0..5), reuse)[1] else panic("it's filled")
  expect if max_steps == 7 {
    unfilled.obstacle == :out_of_steps(7, none)
  } else {
    unfilled.obstacle is :reuse_limit(items, 0) and items.sorted() == ["app", "aqq", "wwc"]
  }
}

test "a panel can swap its decoy for an item that has no limit" {
  bank = bank_of("0 5 10 15", by_number)
  questions = ["5", "15"].map(answer => ask_any_balance(answer, 1, 95, 95))
  reuse = ReuseLimits { by_item: Map.of_pairs([("10", 1)]) }
  expect summarize(build_batch(bank, questions, each(0..10), reuse)) == ["0", "10"]
}

test "no steps are spent on swaps once the batch is full" {
  questions = List.filled(2, Question { ..ask_any_balance("a", 2), max_steps: 2 })
  reuse = ReuseLimits { each_item: 1, by_item: Map.of_pairs([("a", 0)]) }
  outcomes = build_batch(bank_of("a b c d", all_alike), questions, each(0..5), reuse)
  expect outcomes[1] is :unfilled(Unfilled { obstacle: :reuse_limit(_, _), .. })
}

test "no steps are spent on trying to free an item that's banned" {
  question = Question { ..ask_any_balance("a", 1), max_steps: 1 }
  reuse = ReuseLimits { each_item: 0, by_item: Map.of_pairs([("a", 1)]) }
  outcomes = build_batch(bank_of("a b c d", all_alike), [question], each(0..5), reuse)
  expect outcomes[0] is :unfilled(Unfilled { obstacle: :reuse_limit(_, _), .. })
}

test "an obstacle doesn't hold a copy of the whole band" {
  bank = bank_of(List.filled_by(1_000, n => "{n}").join(" "), all_alike)
  outcomes = build_batch(bank, [ask_any_balance("0", 1)], 0, ReuseLimits { each_item: 0 })
  :unfilled(unfilled) = outcomes[0] else panic("it's filled")
  expect unfilled.obstacle is :reuse_limit(items, 979) and items.size == 20
  expect "{unfilled}".ends_with(" or 994 more")
}

test "no steps are spent on swaps when the only room left is in items that no panel can use" {
  questions = List.filled(2, Question { ..ask_any_balance("10", 2, 90, 100), max_steps: 2 })
  bank = bank_of("10 11 12 13 70 80 90", by_number)
  outcomes = build_batch(bank, questions, each(0..5), ReuseLimits { each_item: 1 })
  expect outcomes[1] is :unfilled(Unfilled { obstacle: :reuse_limit(_, _), .. })
}

test "one swap can make another fair" {
  // Only once the first panel has "aa40", which matches both letters, can it take "cc41".
  bank = bank_of("aa50 bb70 ab60 ba61 aa40 cc41", by_number, traits: letters(2))
  questions = [ask_any_balance("aa50", 2, 85), ask_any_balance("bb70", 2, 85)]
  outcomes = build_batch(bank, questions, each(0..20), ReuseLimits { each_item: 1 })
  expect summarize(outcomes) == ["aa40 cc41", "ab60 ba61"]
}

test "a question leaves an earlier panel the spare item that it needs for a swap" {
  // "a10" has to have "a50", and either "b40" or "c0". The first panel can only swap to "b40".
  bank = bank_of("c0 a10 b40 a50 p70 p71", by_number, traits: letters(1))
  questions = [ask_any_balance("p70", 2, 70), ask_any_balance("a10", 2, 60)]
  outcomes = build_batch(bank, questions, each(0..20), ReuseLimits { each_item: 1 })
  expect summarize(outcomes) == ["b40 p71", "a50 c0"]
}

test "a question can share the item that an earlier panel swaps to, if it has room for both" {
  bank = bank_of("a0 b10 b20 b30 a50 b70", by_number, traits: letters(1))
  questions = [
    ask_any_balance("b30", 2, 60),
    ask_any_balance("b10", 2, 70),
    ask_any_balance("b30", 3, 60),
  ]
  reuse = ReuseLimits { each_item: 1, by_item: Map.of_pairs([("a50", 2)]) }
  expect build_batch(bank, questions, each(0..100), reuse).all(outcome => outcome is :filled(_))
}

test "a search for a single swap that runs out of steps doesn't blame the limits" {
  // "a10" has to have "a50", and only "b30" or "c10" balances that. Each d costs it a step.
  bank = bank_of("d0 d1 d2 d3 d4 d5 d6 d7 a10 c10 b30 a50 p60 p61", by_number, traits: letters(1))
  max_steps = each(4..12)
  questions = [
    ask_any_balance("p60", 2, 70),
    Question { ..ask_any_balance("a10", 2, 60), margin: 0, max_steps },
  ]
  match build_batch(bank, questions, each(0..20), ReuseLimits { each_item: 1 })[1] {
    :filled(panel) => expect decoys_in(panel) == "a50 c10"
    :unfilled(unfilled) => expect unfilled.obstacle is :out_of_steps(_, _)
  }
}

test "a decoy that couldn't be freed for one question may be free for a later one" {
  // While the first panel has "b60", it can't take "a52", and so it can't give up "a40".
  bank = bank_of("a30 a40 a50 c51 a52 b60 b70", by_number, ["a52 b60"], letters(1))
  questions = [
    ask_any_balance("a50", 2, 90),
    ask_any_balance("a30", 1, 90),
    ask_any_balance("b70", 1, 90),
    ask_any_balance("a30", 1, 90),
  ]
  outcomes = build_batch(bank, questions, each(0..20), ReuseLimits { each_item: 1 })
  expect summarize(outcomes)[0] == "a52 c51" and summarize(outcomes).has("a40")
}

test "several panels can swap their decoys for one item that has no limit" {
  bank = bank_of("5 10 15 20 25", by_number)
  questions = [
    ask_any_balance("10", 1, 95, 95),
    ask_any_balance("20", 1, 95, 95),
    ask_any_balance("15", 2, 90, 90),
  ]
  reuse = ReuseLimits { by_item: Map.of_pairs([("5", 1), ("25", 1)]) }
  expect summarize(build_batch(bank, questions, each(0..20), reuse)) == ["15", "15", "25 5"]
}

// A batch keeps the candidates of a panel that has up to 256, and lists those of any other again.
test "a panel swaps to its next best decoy, whether it has few candidates or many" {
  var bank = flat_bank(each(257, 258))
  for mistaken in ["7", "7", "9"] { bank.report_confusion("0", mistaken) }
  questions = [
    ask_default_balance("0", 1),
    Question { ..ask_default_balance("1", 1), includes: "7" },
  ]
  expect said_with_limit(bank, questions, each(0..100)) == ["9", "7"]
}
