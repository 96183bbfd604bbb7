// A seed has to go on giving the outcomes that it always has.

import decoys { Obstacle, Outcome, ReuseLimits, build_batch }
import json
import random
import ./checks { kind_of }
import ./model { World, name_some_decoys, random_hard_question, random_question, random_world }

fn written(outcome: Outcome) -> Text {
  match outcome {
    :filled(panel) => json.encode(panel)
    :unfilled(unfilled) => "{unfilled}"
  }
}

fn add_to(edit checksum: u64, text: Str) {
  for byte in text.bytes { checksum = checksum *% 1_000_003 +% u64(byte) }
}

test "plain batches give the outcomes that were recorded, however few steps they have" {
  var checksum: u64 = 0
  for seed in 0..2_000 {
    var rng = random.new(seed)
    world = World { ..random_world(edit rng, 24), traits: [], confusions: [], passes: [] }
    var questions = List.filled_by(4, _ => random_hard_question(edit rng, world, 5))
    for edit question in questions {
      if rng.chance(0.5) { question.max_steps = rng.below(40) }
    }

    name_some_decoys(edit rng, world, edit questions)
    for outcome in build_batch(world.bank(), questions, seed) {
      add_to(edit checksum, written(outcome))
    }
  }

  expect checksum == 9_675_219_775_927_011_199
}

// It has at least one trait and one confusion.
fn taught_world(edit rng: random.Rng) -> World {
  world = random_world(edit rng, 24)
  values = List.filled_by(world.size, _ => Int(rng.below(4)))
  World {
    ..world,
    traits: world.traits.first_items(2) + [values],
    confusions: world.confusions + [(0, 1)],
  }
}

fn obstacle_in(outcome: Outcome) -> Obstacle? {
  match outcome {
    :filled(panel) => panel.easing?.obstacle
    :unfilled(unfilled) => unfilled.obstacle
  }
}

test "batches with traits, confusions and limits give the outcomes that were recorded" {
  var checksum: u64 = 0, kinds = Set<Text>()
  for seed in 0..2_000 {
    var rng = random.new(seed)
    world = taught_world(edit rng)
    var questions = List.filled_by(12, _ => if rng.chance(0.5) {
      random_question(edit rng, world, 4)
    } else {
      random_hard_question(edit rng, world, 4)
    })

    for edit question in questions {
      if rng.chance(0.3) { question.max_steps = rng.below(40) }
    }

    name_some_decoys(edit rng, world, edit questions)
    bank = world.bank()
    reuse = ReuseLimits {
      each_item: rng.between(1, 2),
      by_item: Map.of(bank.items.filter(_ => rng.chance(0.2)), item => (item, Size(rng.below(4)))),
    }

    for outcome in build_batch(bank, questions, seed, reuse) {
      add_to(edit checksum, written(outcome))

      // An obstacle's wording leaves out some of the items that it lists.
      obstacle = obstacle_in(outcome) else continue
      add_to(edit checksum, json.encode(obstacle))
      kinds.add(kind_of(obstacle))
    }
  }

  expect kinds.size == 10
  expect checksum == 17_836_342_411_073_109_796
}
