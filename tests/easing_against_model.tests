import decoys { Outcome, Question, ReuseLimits, build_batch }
import random
import ./checks {
  as_reported, check_band, check_batch, check_obstacle, is_eased_panel, is_one_swap_away, kind_of,
  scores, stop_of,
}
import ./model {
  World, allowed_lows, by_hand, name_a_decoy, name_some_decoys, number, random_hard_question,
  random_world,
}

// Returns the kind of obstacle that the question was eased past, if it was.
fn check_lone_question(seed: Int, is_naming: Bool) -> Text? {
  var rng = random.new(seed)
  world = random_world(edit rng, 9)
  var question = random_hard_question(edit rng, world, 4)
  if is_naming { name_a_decoy(edit rng, world, edit question) }
  outcome = build_batch(world.bank(), [question], seed)[0]
  check_band(world, question, outcome)
  (stopped, obstacle) = try stop_of(question, outcome)
  check_obstacle(world, stopped, obstacle)
  for low in allowed_lows(question).filter(low => low > stopped.band.low) {
    expect world.fair_decoys(by_hand(question, low)).is_empty()
  }

  if outcome is not :filled(_) { return none }

  // How much further it could have gone makes no difference.
  just_enough = Question { ..question, eases_to: stopped.band.low - 1 }
  expect build_batch(world.bank(), [just_enough], seed)[0] == outcome
  kind_of(obstacle)
}

test "a lone question is filled at the highest low that has a fair panel" (seed: Int) {
  _ = check_lone_question(seed, is_naming: each(false, true))
}

test "a lone question eases no further than it must in 3,000 fixed worlds, past every obstacle" {
  is_naming = each(false, true)
  var kinds = Set<Text>()
  for seed in 0..3_000 {
    if check_lone_question(seed, is_naming) is some(kind) { kinds.add(kind) }
  }

  expect kinds.size == 7
}

test "where only the band matters, an eased panel has the closest items, then the most picked" {
  var compared = 0
  for seed in 0..1_000 {
    var rng = random.new(seed)
    world = World { ..random_world(edit rng, 9), equivalents: [], traits: [] }
    question = Question { ..random_hard_question(edit rng, world, 4), margin: 100 }
    :filled(panel) = build_batch(world.bank(), [question], seed)[0] else continue
    easing = panel.easing else continue
    answer = number(question.answer)
    expect scores(world, answer, panel.decoys.map(decoy => number(decoy.item)))
      == scores(world, answer, world.in_band(by_hand(question, easing.used_low)))
        .last_items(question.decoy_count)
    compared += 1
  }

  expect compared >= 200
}

test "an eased batch is fair, keeps its limits and gives true obstacles" (
  seed: Int,
  is_plain: Bool,
) {
  check_batch(
    seed,
    may_ease: true,
    is_plain,
    is_hurried: each(false, true),
    is_naming: each(false, true),
  )
}

test "4,000 fixed eased batches are fair, keep their limits and give true obstacles" {
  is_hurried = each(false, true)
  is_naming = each(false, true)
  for seed in 0..4_000 {
    check_batch(seed, may_ease: true, is_plain: seed % 2 == 0, is_hurried, is_naming)
  }
}

// This is too large for the model's `can_fill`, and so tight that swaps are common.
data Crowd { world: World, questions: List<Question>, limit: Size, seed: Int }

fn random_crowd(seed: Int, is_naming: Bool) -> Crowd {
  var rng = random.new(seed)
  world = random_world(edit rng, 12)
  var questions = List.filled_by(10, _ => random_hard_question(edit rng, world, 3))
  if is_naming { name_some_decoys(edit rng, world, edit questions) }
  Crowd { world, questions, limit: rng.between(1, 2), seed }
}

// The outcomes when only the first `count` questions may ease.
fn Crowd.build(self, count: Size) -> List<Outcome> {
  fixed = @questions[count..].map(question => Question { ..question, eases_to: none })
  build_batch(@world.bank(), @questions[..count] + fixed, @seed, ReuseLimits { each_item: @limit })
}

test "easing a question costs no other its panel or its band, and if it fails changes nothing" {
  is_naming = each(false, true)
  for seed in 0..500 {
    crowd = random_crowd(seed, is_naming)
    var before = crowd.build(0)
    for eased in 0..crowd.questions.size {
      after = crowd.build(eased + 1)
      for at, outcome in before {
        if outcome is :filled(panel) and is_eased_panel(after[eased]) {
          expect after[at] is :filled(swapped) and swapped.easing == panel.easing
        } else if at != eased or outcome is :filled(_) {
          expect after[at] == outcome
        } else if after[at] is :filled(panel) {
          expect panel.easing is not none
        }
      }

      before = after
    }
  }
}

test "whatever the rules, a question isn't eased past a low that one swap would fill" {
  is_naming = each(false, true)
  var compared = 0
  for seed in 0..1_000 {
    crowd = random_crowd(seed, is_naming)
    outcomes = crowd.build(crowd.questions.size)
    for at, question in crowd.questions {
      (stopped, obstacle) = stop_of(question, outcomes[at]) else continue
      if obstacle is not :reuse_limit(_, _) or stopped.band == question.band { continue }

      before = crowd.build(at)
      held =
        List.filled_by(before.size, other => as_reported(crowd.questions[other], before[other]))
      expect not is_one_swap_away(crowd.world, held + [stopped], before, crowd.limit)
      compared += 1
    }
  }

  expect compared >= 500
}
