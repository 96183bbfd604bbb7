import decoys { Obstacle, Panel, Question, Unfilled, build_panel }
import random
import ./model { World, number, random_question, random_world }

fn check_panel(world: World, question: Question, panel: Panel) {
  answer = number(question.answer)
  decoys = panel.decoys.map(decoy => number(decoy.item))
  expect world.fair_decoys(question).has(decoys.sorted())
  expect panel.answer == question.answer
  expect panel.choices.map(choice => number(choice)).sorted() == (decoys + [answer]).sorted()
  for decoy in panel.decoys {
    item = number(decoy.item)
    expect decoy.reason.similarity == world.similarities[answer][item]
    expect decoy.reason.resemblance == world.resemblance(answer, item)
    expect decoy.reason.times_picked == world.confusions.count(pair => pair == (answer, item))
    for at, values in world.traits {
      expect decoy.reason.shared_traits.has("{at}") == (values[item] == values[answer])
    }
  }
}

// The obstacle has to be true, and the rules before it mustn't be what stopped the panel.
fn check_obstacle(world: World, question: Question, obstacle: Obstacle) {
  answer = number(question.answer)
  in_band = world.in_band(question)
  distinct = world.distinct_panels(question)
  masked = distinct.filter(choices => not world.has_giveaway(choices))
  expect world.fair_decoys(question).is_empty()
  match obstacle {
    :too_few_in_band(found, needed) => expect found == in_band.size < needed == question.decoy_count
    :too_many_equivalents(most, needed) => {
      expect needed == question.decoy_count and most < needed <= in_band.size
      expect world.distinct_panels(Question { ..question, decoy_count: most + 1 }).is_empty()
      expect most == 0
        or not world.distinct_panels(Question { ..question, decoy_count: most }).is_empty()
    }
    :giveaway(name) => {
      values = world.traits[number(name)]
      expect not distinct.is_empty()
      expect in_band.all(
        item => values[item] != values[answer] or world.are_equivalent(item, answer)
      )
    }
    :conflicting_traits => expect masked.is_empty() and not distinct.is_empty()
    :unbalanced(imbalance) =>
      expect masked.any(choices => world.is_tilted(question, choices, imbalance))
    :reuse_limit(_) => panic("one panel has no limits")
    :out_of_steps(_, _) => panic("a world this small is searched in full")
  }
}

table kind_of(obstacle: Obstacle) -> Str {
  :too_few_in_band(_, _)      => "band"
  :too_many_equivalents(_, _) => "equivalents"
  :giveaway(_)                => "giveaway"
  :conflicting_traits         => "conflict"
  :unbalanced(imbalance)      => imbalance.name
  :reuse_limit(_)             => "reuse"
  :out_of_steps(_, _)         => "steps"
}

// Returns how the question ended.
fn check_world(seed: Int) -> Text {
  var rng = random.new(seed)
  world = random_world(edit rng, 9)
  question = random_question(edit rng, world, 4)
  panel = build_panel(world.bank(), question, seed) catch Unfilled(unfilled) {
    check_obstacle(world, question, unfilled.obstacle)
    return kind_of(unfilled.obstacle)
  }

  check_panel(world, question, panel)
  "filled"
}

test "a panel is filled exactly when a fair one exists, or else its obstacle is true" (seed: Int) {
  _ = check_world(seed)
}

test "the same holds in 3,000 fixed worlds, which end in every way" {
  var endings = Set<Text>()
  for seed in 0..3_000 { endings.add(check_world(seed)) }
  expect endings.size == 8
}
