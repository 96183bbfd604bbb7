import decoys { Band, Decoy, Outcome, Question, ReuseLimits, Unfilled, build_batch, build_panel }
import random
import ./checks { check_batch, check_obstacle, check_panel, few_steps, is_one_swap_away, kind_of }
import ./model { World, name_a_decoy, name_some_decoys, number, random_question, random_world }

// Returns how the question ended.
fn check_world(seed: Int, is_naming: Bool = false) -> Text {
  var rng = random.new(seed)
  world = random_world(edit rng, 9)
  var question = random_question(edit rng, world, 4)
  if is_naming { name_a_decoy(edit rng, world, edit question) }
  panel = build_panel(world.bank(), question, seed) catch Unfilled(unfilled) {
    check_obstacle(world, question, unfilled.obstacle)
    return kind_of(unfilled.obstacle)
  }

  check_panel(world, question, panel)
  "filled"
}

test "a panel is filled exactly when a fair one exists, or else its obstacle is true" (seed: Int) {
  _ = check_world(seed, is_naming: each(false, true))
}

test "panels and obstacles match the model in 3,000 fixed worlds, which end in every way" {
  var endings = Set<Text>()
  for seed in 0..3_000 { endings.add(check_world(seed)) }
  expect endings.size == 8
}

test "panels and obstacles match the model in 5,000 fixed worlds whose questions name a decoy" {
  var endings = Set<Text>()
  for seed in 0..5_000 { endings.add(check_world(seed, is_naming: true)) }
  expect endings.size == 9
}

test "a search never tries a set of decoys twice" {
  is_naming = each(false, true)
  for seed in 0..1_000 {
    var rng = random.new(seed)
    world = random_world(edit rng, 9)
    var question = random_question(edit rng, world, 4)
    if is_naming { name_a_decoy(edit rng, world, edit question) }
    set_count = List.filled_by(question.decoy_count, n => n + 1).sum(decoy_count => {
      world.distinct_panels(Question { ..question, decoy_count }).size
    })

    expect build_batch(world.bank(), [Question { ..question, max_steps: set_count }], seed)
      == build_batch(world.bank(), [question], seed)
  }
}

test "where only the band matters, no item that's left out fools people more than a decoy does" {
  for seed in 0..1_000 {
    var rng = random.new(seed)
    world = World { ..random_world(edit rng, 9), equivalents: [], traits: [] }
    question = Question { ..random_question(edit rng, world, 4), margin: 100 }
    in_band = world.in_band(question)
    if in_band.size < question.decoy_count { continue }

    answer = number(question.answer)
    decoys = build_panel(world.bank(), question, seed).decoys
    expect decoys.map(decoy => world.pick_rate(answer, number(decoy.item))).sorted()
      == in_band.map(item => world.pick_rate(answer, item)).sorted().last_items(decoys.size)
  }
}

// Whether the package accepts these decoys, when every other item is banned.
fn accepts(world: World, question: Question, decoys: [Decoy]) -> Bool {
  reuse = ReuseLimits { each_item: 0, by_item: Map.of(decoys, decoy => (decoy.item, Size(1))) }
  build_batch(world.bank(), [question], 0, reuse)[0] is :filled(_)
}

test "without a cap, no history rules out a new bank's panel, and no confusions rule out any" {
  var compared = 0
  for seed in 0..2_000 {
    var rng = random.new(seed)
    world = random_world(edit rng, 9)
    question = Question { ..random_question(edit rng, world, 4), caps_resemblance: false }
    untaught = World { ..world, confusions: [], passes: [] }
    less_confused = World { ..world, confusions: world.confusions.filter(_ => rng.chance(0.5)) }
    for before in [untaught, less_confused] {
      :filled(panel) = build_batch(before.bank(), [question], seed)[0] else continue
      expect accepts(world, question, panel.decoys)
      compared += 1
    }
  }

  expect compared >= 500
}

test "a batch is fair, keeps its limits and reports true obstacles" (seed: Int, is_plain: Bool) {
  check_batch(
    seed,
    may_ease: false,
    is_plain,
    is_hurried: each(false, true),
    is_naming: each(false, true),
  )
}

test "4,000 fixed batches are fair, keep their limits and report true obstacles" {
  is_naming = each(false, true)
  for seed in 0..4_000 {
    check_batch(seed, may_ease: false, is_plain: seed % 2 == 0, is_hurried: false, is_naming)
  }
}

test "4,000 fixed batches with few steps are fair, keep their limits and report true obstacles" {
  is_naming = each(false, true)
  for seed in 0..4_000 {
    check_batch(seed, may_ease: false, is_plain: seed % 2 == 0, is_hurried: true, is_naming)
  }
}

// A batch that's too large for the model, and so tight that chains of swaps are common. Some items
// have no limit. The package panics if a swap would leave a panel unfair.
fn check_crowded_batch(seed: Int, is_naming: Bool) {
  var rng = random.new(seed)
  world = random_world(edit rng, 16)
  bank = world.bank()
  var questions = List.filled_by(12, _ => random_question(edit rng, world, 3))
  limited = bank.items.filter(_ => rng.chance(0.9))
  reuse = ReuseLimits { by_item: Map.of(limited, item => (item, Size(rng.between(1, 2)))) }
  if is_naming { name_some_decoys(edit rng, world, edit questions) }

  // The questions are added one at a time, to see what each does to those before it.
  var before = List<Outcome>()
  for at in 0..questions.size {
    outcomes = build_batch(bank, questions[..at + 1], seed, reuse)
    for earlier, outcome in before {
      is_free_to_swap = outcome is :filled(_) and outcomes[at] is :filled(_)
      expect if is_free_to_swap {
        outcomes[earlier] is :filled(_)
      } else {
        outcomes[earlier] == outcome
      }
    }

    before = outcomes
  }
}

test "a later question never costs an earlier one its panel, and changes nothing unless it's filled" {
  is_naming = each(false, true)
  for seed in 0..300 { check_crowded_batch(seed, is_naming) }
}

// Work that's wasted on a search shows as an `:out_of_steps`, since each question has few steps.
test "room in items that no question can use makes no difference to a batch" {
  for seed in 0..2_000 {
    var rng = random.new(seed)
    world = random_world(edit rng, 12)
    questions = List.filled_by(6, _ => Question {
      ..random_question(edit rng, world, 3),
      band: Band { low: 60, high: 100 },
      max_steps: rng.below(few_steps),
    })

    bank = world.bank()
    usable = Set.of(questions.flat_map(question => world.in_band(question)))
    strays = bank.items.filter(item => not usable.has(number(item)))
    banning = ReuseLimits { each_item: 1, by_item: Map.of(strays, item => (item, Size(0))) }
    expect build_batch(bank, questions, seed, ReuseLimits { each_item: 1 })
      == build_batch(bank, questions, seed, banning)
  }
}

test "whatever the rules, the limits aren't blamed for a question that one swap would fill" {
  is_hurried = each(false, true)
  is_naming = each(false, true)
  for seed in 0..3_000 {
    var rng = random.new(seed)
    world = random_world(edit rng, 10)
    bank = world.bank()
    var questions = List.filled_by(8, _ => random_question(edit rng, world, 3))
    limit = Size(rng.between(1, 2))
    if is_hurried {
      for edit question in questions { question.max_steps = rng.below(few_steps) }
    }

    if is_naming { name_some_decoys(edit rng, world, edit questions) }

    for asked in 1..=questions.size {
      outcomes = build_batch(bank, questions[..asked], seed, ReuseLimits { each_item: limit })
      if outcomes[asked - 1] is :unfilled(Unfilled { obstacle: :reuse_limit(_, _), .. }) {
        expect not is_one_swap_away(world, questions[..asked], outcomes, limit)
      }
    }
  }
}
