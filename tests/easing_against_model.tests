import decoys { Outcome, Question, ReuseLimits, build_batch }
import random
import ./checks {
  as_reported, can_fill, check_band, check_giving_up, check_obstacle, few_steps, is_eased_panel,
  is_one_swap_away, kind_of, scores, stop_of,
}
import ./model {
  World, allowed_lows, by_hand, name_a_decoy, name_some_decoys, number, random_hard_question,
  random_world,
}

// Returns the kind of obstacle that the question was eased past, if it was.
fn check_lone_question(seed: Int, is_naming: Bool) -> Text? {
  var rng = random.new(seed)
  world = random_world(edit rng, 9)
  var question = random_hard_question(edit rng, world, 4)
  if is_naming { name_a_decoy(edit rng, world, edit question) }
  outcome = build_batch(world.bank(), [question], seed)[0]
  check_band(world, question, outcome)
  (stopped, obstacle) = try stop_of(question, outcome)
  check_obstacle(world, stopped, obstacle)
  for low in allowed_lows(question).filter(low => low > stopped.band.low) {
    expect world.fair_decoys(by_hand(question, low)).is_empty()
  }

  if outcome is not :filled(_) { return none }

  // How much further it could have gone makes no difference.
  just_enough = Question { ..question, eases_to: stopped.band.low - 1 }
  expect build_batch(world.bank(), [just_enough], seed)[0] == outcome
  kind_of(obstacle)
}

test "a lone question is filled at the highest low that has a fair panel" (seed: Int) {
  _ = check_lone_question(seed, is_naming: each(false, true))
}

test "the same holds in 3,000 fixed worlds, which ease past every kind of obstacle" {
  is_naming = each(false, true)
  var kinds = Set<Text>()
  for seed in 0..3_000 {
    if check_lone_question(seed, is_naming) is some(kind) { kinds.add(kind) }
  }

  expect kinds.size == 7
}

test "where only the band matters, an eased panel has the closest items, then the most picked" {
  var compared = 0
  for seed in 0..1_000 {
    var rng = random.new(seed)
    world = World { ..random_world(edit rng, 9), equivalents: [], traits: [] }
    question = Question { ..random_hard_question(edit rng, world, 4), margin: 100 }
    :filled(panel) = build_batch(world.bank(), [question], seed)[0] else continue
    easing = panel.easing else continue
    answer = number(question.answer)
    expect scores(world, answer, panel.decoys.map(decoy => number(decoy.item)))
      == scores(world, answer, world.in_band(by_hand(question, easing.used_low)))
        .last_items(question.decoy_count)
    compared += 1
  }

  expect compared >= 200
}

// In a plain world only the bands and the limits matter. In a hurried one, steps are few.
fn check_batch(seed: Int, is_plain: Bool, is_hurried: Bool, is_naming: Bool) {
  var rng = random.new(seed)
  var world = random_world(edit rng, 7)
  if is_plain { world = World { ..world, equivalents: [], traits: [] } }

  var questions = List.filled_by(rng.below(6), _ => random_hard_question(edit rng, world, 2))
  for edit question in questions {
    if is_plain { question.margin = 100 }
    if is_hurried { question.max_steps = rng.below(few_steps) }
  }

  limits = List.filled_by(world.size, _ => [0, 1, 1, 1, 2][rng.below(5)])
  by_item = Map.of_pairs(List.filled_by(world.size, item => ("{item}", Size(limits[item]))))
  if is_naming { name_some_decoys(edit rng, world, edit questions) }

  outcomes = build_batch(world.bank(), questions, seed, ReuseLimits { by_item })
  expect outcomes.size == questions.size

  var room = copy limits, filled = List<Question>()
  for at, outcome in outcomes {
    check_band(world, questions[at], outcome)
    :filled(panel) = outcome else continue
    for decoy in panel.decoys { room[number(decoy.item)] -= 1 }
    if panel.easing is none { filled.push(questions[at]) }
  }

  expect room.all(count => count >= 0)

  for at, outcome in outcomes {
    (stopped, obstacle) = stop_of(questions[at], outcome) else continue
    match obstacle {
      :reuse_limit(items, more) => {
        panels = world.fair_decoys(stopped)
        expect more == 0 and items.all(item => room[number(item)] == 0) and not panels.is_empty()
        expect panels.all(decoys => decoys.any(decoy => items.has("{decoy}")))
        if is_plain { expect not can_fill(world, filled + [stopped], limits) }
      }
      :out_of_steps(steps, nearest_miss) => check_giving_up(world, stopped, steps, nearest_miss)
      else => check_obstacle(world, stopped, obstacle)
    }

    if is_eased_panel(outcome) { filled.push(as_reported(questions[at], outcome)) }
  }
}

test "an eased batch is fair, keeps its limits and gives true obstacles" (
  seed: Int,
  is_plain: Bool,
) {
  check_batch(seed, is_plain, is_hurried: each(false, true), is_naming: each(false, true))
}

test "the same holds in 4,000 fixed batches" {
  is_hurried = each(false, true)
  is_naming = each(false, true)
  for seed in 0..4_000 { check_batch(seed, seed % 2 == 0, is_hurried, is_naming) }
}

// This is too large for the model's `can_fill`, and so tight that swaps are common.
data Crowd { world: World, questions: List<Question>, limit: Size, seed: Int }

fn random_crowd(seed: Int, is_naming: Bool) -> Crowd {
  var rng = random.new(seed)
  world = random_world(edit rng, 12)
  var questions = List.filled_by(10, _ => random_hard_question(edit rng, world, 3))
  if is_naming { name_some_decoys(edit rng, world, edit questions) }
  Crowd { world, questions, limit: rng.between(1, 2), seed }
}

// The outcomes when only the first `count` questions may ease.
fn Crowd.build(self, count: Size) -> List<Outcome> {
  fixed = @questions[count..].map(question => Question { ..question, eases_to: none })
  build_batch(@world.bank(), @questions[..count] + fixed, @seed, ReuseLimits { each_item: @limit })
}

test "easing a question costs no other its panel or its band, and if it fails changes nothing" {
  is_naming = each(false, true)
  for seed in 0..500 {
    crowd = random_crowd(seed, is_naming)
    var before = crowd.build(0)
    for eased in 0..crowd.questions.size {
      after = crowd.build(eased + 1)
      for at, outcome in before {
        if outcome is :filled(panel) and is_eased_panel(after[eased]) {
          expect after[at] is :filled(swapped) and swapped.easing == panel.easing
        } else if at != eased or outcome is :filled(_) {
          expect after[at] == outcome
        } else if after[at] is :filled(panel) {
          expect panel.easing is not none
        }
      }

      before = after
    }
  }
}

test "whatever the rules, a question isn't eased past a low that one swap would fill" {
  is_naming = each(false, true)
  var compared = 0
  for seed in 0..1_000 {
    crowd = random_crowd(seed, is_naming)
    outcomes = crowd.build(crowd.questions.size)
    for at, question in crowd.questions {
      (stopped, obstacle) = stop_of(question, outcomes[at]) else continue
      if obstacle is not :reuse_limit(_, _) or stopped.band == question.band { continue }

      before = crowd.build(at)
      held =
        List.filled_by(before.size, other => as_reported(crowd.questions[other], before[other]))
      expect not is_one_swap_away(crowd.world, held + [stopped], before, crowd.limit)
      compared += 1
    }
  }

  expect compared >= 500
}
