// A decoy that's alone with its value of a trait can't be the answer, so a guesser can rule it out.

import decoys { Bank, Outcome, Panel, Question, ReuseLimits, Trait, build_batch, build_panel }
import random
import ./checks { scores }
import ./helpers {
  all_alike, ask_any_balance, ask_default_balance, bank_of, decoys_in, flat_bank, lettered, letters,
  said, said_with_limit,
}
import ./model { World, name_a_decoy, number, random_hard_question, random_question, random_world }

fn last_digit(item: Str) -> Text { item[item.size - 1..] }

fn by_digit() -> Bank {
  flat_bank(200, [Trait { name: "last digit", value_of: last_digit }])
}

fn every_panel(decoy_count: Size) -> List<Panel> {
  bank = by_digit()
  questions = bank.items.map(answer => ask_default_balance(answer, decoy_count))
  outcomes = List.filled_by(10, seed => build_batch(bank, questions, seed)).flat_map(batch => batch)
  outcomes.map(outcome => match outcome {
    :filled(panel) => panel
    :unfilled(unfilled) => panic("{unfilled}")
  })
}

// Which of the choices that share their digit a guesser picks among.
type Guess = any_group | largest_group | smallest_group

fn percent_won(panels: [Panel], guess: Guess) -> F64 {
  var wins = 0.0
  for panel in panels {
    sizes = Map.of(panel.choices, choice => {
      (choice, panel.choices.count(other => last_digit(other) == last_digit(choice)))
    })

    groups = sizes.values().filter(size => size >= 2)
    picks = panel.choices.filter(choice => match guess {
      :any_group => sizes[choice] >= 2
      :largest_group => sizes[choice] == groups.max()
      :smallest_group => sizes[choice] == groups.min()
    })

    if picks.has(panel.answer) { wins += 1.0 / F64(picks.size) }
  }

  100.0 * wins / F64(panels.size)
}

test "guessing among the choices that share a trait is little better than chance" {
  expect percent_won(every_panel(3), :any_group) <= 30.0
}

test "with four decoys, so is guessing in the largest group or in the smallest" {
  expect percent_won(every_panel(4), each(Guess.all)) <= 35.0
}

test "decoys still vary with the seed, beyond those that have the answer's value" {
  bank = by_digit()
  var seen = Set<Text>()
  for seed in 0..50 {
    seen.extend(build_panel(bank, ask_default_balance("0"), seed).decoys.map(decoy => decoy.item))
  }

  expect seen.size >= 60
}

test "decoys that are alone are still fair" {
  bank = bank_of("a1 a2 b1 c1", all_alike, traits: letters(1))
  expect decoys_in(build_panel(bank, ask_default_balance("a1"), each(0..10))) == "a2 b1 c1"
}

test "a pair is always chosen over two decoys that are alone, unless traits aren't balanced" {
  bank = bank_of("a1 a2 b1 b2 c1", all_alike, traits: letters(1))
  var unbalanced = Set<Text>()
  for seed in 0..100 {
    expect said(bank, ask_default_balance("a1"), seed) == "a2 b1 b2"
    unbalanced.add(
      said(bank, Question { ..ask_default_balance("a1"), balances_traits: false }, seed)
    )
  }

  expect unbalanced == Set.of(["a2 b1 b2", "a2 b1 c1", "a2 b2 c1"])
}

test "a panel takes items with room, though swaps could free a pair" {
  // The first panel starts with a20, d21 and d22, and the second can't do without a20.
  var bank = lettered("a10 b11 c12 a20 d21 d22 a30 a31 a32 a33")
  for mistaken in ["a20", "d21", "d22"] { bank.report_confusion("a30", mistaken) }
  questions = [
    ask_any_balance("a30", 3, 90),
    Question { ..ask_any_balance("a10", 3, 88), balances_traits: true },
  ]
  expect said_with_limit(bank, questions, each(0..20))[1] == "a20 b11 c12"
}

// Its traits have enough values for decoys to be alone with theirs.
fn world_with_traits(edit rng: random.Rng, trait_count: Size) -> World {
  world = random_world(edit rng, 12)
  traits = List.filled_by(trait_count, _ => List.filled_by(world.size, _ => Int(rng.below(4))))
  World { ..world, traits }
}

// The answer and then the decoys.
fn choices_in(outcome: Outcome) -> List<Int>? {
  :filled(panel) = outcome else return none
  [number(panel.answer)] + panel.decoys.map(decoy => number(decoy.item))
}

test "where only one trait matters, no fair panel of up to three decoys leaves fewer alone" {
  is_naming = each(false, true)
  var compared = 0
  for seed in 0..2_000 {
    var rng = random.new(seed)
    world = World { ..world_with_traits(edit rng, 1), equivalents: [], confusions: [] }
    var question = Question {
      ..random_question(edit rng, world, 3),
      margin: 100,
      balances_traits: true,
    }

    if is_naming { name_a_decoy(edit rng, world, edit question) }

    choices = choices_in(build_batch(world.bank(), [question], seed)[0]) else continue
    expect world.count_alone(choices)
      == world.fair_decoys(question).map(decoys => world.count_alone(choices[..1] + decoys)).min()
    compared += 1
  }

  expect compared >= 400
}

test "whatever the rules, a panel that gives up a decoy takes one that leaves the fewest alone" {
  var compared = 0
  for seed in 0..4_000 {
    var rng = random.new(seed)
    world = World { ..world_with_traits(edit rng, rng.between(1, 2)), confusions: [] }
    first = Question { ..random_question(edit rng, world, 4), balances_traits: true }
    before = choices_in(build_batch(world.bank(), [first], seed)[0]) else continue
    released = before[rng.between(1, first.decoy_count)]
    naming = Question { ..first, includes: "{released}" }
    reuse = ReuseLimits { by_item: Map.of_pairs([("{released}", 1)]) }
    outcomes = build_batch(world.bank(), [first, naming], seed, reuse)
    if outcomes[1] is not :filled(_) { continue }

    swaps = world.fair_decoys(first).filter(decoys => {
      not decoys.has(released) and decoys.count(decoy => not before.has(decoy)) == 1
    })

    expect world.count_alone(try choices_in(outcomes[0]))
      == swaps.map(decoys => world.count_alone(before[..1] + decoys)).min()
    compared += 1
  }

  expect compared >= 300
}

test "confusions, and resemblance in an eased band, come before leaving fewer alone" {
  for seed in 0..3_000 {
    var rng = random.new(seed)
    world = World { ..world_with_traits(edit rng, 1), equivalents: [] }
    question = Question { ..random_hard_question(edit rng, world, 4), margin: 100 }
    [with_pairing, without] = [true, false].map(balances_traits => {
      :filled(panel) = build_batch(
        world.bank(),
        [Question { ..question, balances_traits }],
        seed,
      )[0] else return List<(Int, Int)>()
      found = scores(world, number(panel.answer), panel.decoys.map(decoy => number(decoy.item)))
      if panel.easing is none { found.map(((_, rate)) => (0, rate)).sorted() } else { found }
    }) else panic("there are two")

    expect with_pairing == without
  }
}
