// With no traits, confusions or limits, a seed has to go on giving the outcomes that it always has.

import decoys { Outcome, build_batch }
import json
import random
import ./model { World, name_some_decoys, random_hard_question, random_world }

fn written(outcome: Outcome) -> Text {
  match outcome {
    :filled(panel) => json.encode(panel)
    :unfilled(unfilled) => "{unfilled}"
  }
}

test "plain batches give the outcomes that were recorded, however few steps they have" {
  var checksum: u64 = 0
  for seed in 0..2_000 {
    var rng = random.new(seed)
    world = World { ..random_world(edit rng, 24), traits: [], confusions: [], passes: [] }
    var questions = List.filled_by(4, _ => random_hard_question(edit rng, world, 5))
    for edit question in questions {
      if rng.chance(0.5) { question.max_steps = rng.below(40) }
    }

    name_some_decoys(edit rng, world, edit questions)
    for outcome in build_batch(world.bank(), questions, seed) {
      for byte in written(outcome).bytes { checksum = checksum *% 1_000_003 +% u64(byte) }
    }
  }

  expect checksum == 9_675_219_775_927_011_199
}
