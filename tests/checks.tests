// Judges the package's panels and obstacles by the model, for the tests in other files.

import decoys { Imbalance, Obstacle, Outcome, Panel, Question, ReuseLimits, build_batch }
import random
import ./model {
  World, allowed_lows, by_hand, name_some_decoys, number, random_hard_question, random_question,
  random_world,
}

pub fn check_panel(world: World, question: Question, panel: Panel) {
  answer = number(question.answer)
  decoys = panel.decoys.map(decoy => number(decoy.item))
  expect world.fair_decoys(question).has(decoys.sorted())
  expect panel.answer == question.answer
  expect panel.choices.map(choice => number(choice)).sorted() == (decoys + [answer]).sorted()
  for decoy in panel.decoys {
    item = number(decoy.item)
    expect "{decoy.reason}".starts_with("asked for by name; ") == (question.includes == decoy.item)
    expect decoy.reason.similarity == world.similarities[answer][item]
    expect decoy.reason.resemblance == world.resemblance(answer, item)
    expect decoy.reason.times_picked == world.confusions.count(pair => pair == (answer, item))
    expect decoy.reason.times_passed == world.passes.count(pair => pair == (answer, item))

    var shared = List<Text>()
    for at, values in world.traits {
      if values[item] == values[answer] { shared.push("{at}") }
    }

    expect decoy.reason.shared_traits == shared
  }
}

// Whether a decoy in any of these panels has the answer's value of this trait.
fn can_match(panels: [List<Int>], values: [Int]) -> Bool {
  panels.any(choices => choices[1..].any(decoy => values[decoy] == values[choices[0]]))
}

// The obstacle has to be true, and the rules before it mustn't be what stopped the panel.
pub fn check_obstacle(world: World, question: Question, obstacle: Obstacle) {
  in_band = world.in_band(question)
  distinct = world.distinct_panels(question)
  masked = distinct.filter(choices => not world.has_giveaway(choices))
  expect world.fair_decoys(question).is_empty()
  expect (obstacle is :named_equivalent(_))
    == (question.includes is some(named)
      and world.are_equivalent(number(named), number(question.answer)))

  match obstacle {
    :named_equivalent(item) => expect question.includes == item
    :too_few_in_band(found, needed) => expect found == in_band.size < needed == question.decoy_count
    :too_many_equivalents(most, needed) => {
      expect needed == question.decoy_count and most < needed <= in_band.size
      expect world.distinct_panels(Question { ..question, decoy_count: most + 1 }).is_empty()
      expect most == 0
        or not world.distinct_panels(Question { ..question, decoy_count: most }).is_empty()
    }
    :giveaway(name) => {
      expect not distinct.is_empty()
      expect not can_match(distinct, world.traits[number(name)])
    }
    :conflicting_traits => {
      expect masked.is_empty() and not distinct.is_empty()
      expect world.traits.all(values => can_match(distinct, values))
    }
    :unbalanced(imbalance) => expect world.nearest_misses(question, masked).has(imbalance)
    :reuse_limit(_, _) => panic("one panel has no limits")
    :out_of_steps(_, _) => panic("a world this small is searched in full")
  }
}

pub table kind_of(obstacle: Obstacle) -> Str {
  :named_equivalent(_)        => "named"
  :too_few_in_band(_, _)      => "band"
  :too_many_equivalents(_, _) => "equivalents"
  :giveaway(_)                => "giveaway"
  :conflicting_traits         => "conflict"
  :unbalanced(imbalance)      => imbalance.name
  :reuse_limit(_, _)          => "reuse"
  :out_of_steps(_, _)         => "steps"
}

// The question in the band that its outcome reports.
pub fn as_reported(question: Question, outcome: Outcome) -> Question {
  low = match outcome {
    :filled(panel) => panel.easing?.used_low
    :unfilled(unfilled) => unfilled.eased_to
  }

  by_hand(question, low else question.band.low)
}

// The obstacle that an outcome gives, and the question that it has to be true of.
pub fn stop_of(question: Question, outcome: Outcome) -> (Question, Obstacle)? {
  match outcome {
    :filled(panel) => {
      easing = try panel.easing
      (by_hand(question, easing.used_low + 1), easing.obstacle)
    }
    :unfilled(unfilled) => (as_reported(question, outcome), unfilled.obstacle)
  }
}

pub fn is_eased_panel(outcome: Outcome) -> Bool {
  outcome is :filled(panel) and panel.easing is not none
}

// A panel is fair at a `low` that its question allows, and a refusal is at the lowest.
pub fn check_band(world: World, question: Question, outcome: Outcome) {
  lows = allowed_lows(question)
  match outcome {
    :filled(panel) => {
      check_panel(world, as_reported(question, outcome), panel)
      easing = panel.easing else return
      expect easing.asked_low == lows[0] and lows[1..].has(easing.used_low)
    }
    :unfilled(unfilled) =>
      expect unfilled.answer == question.answer and unfilled.eased_to == lows[1..].last()
  }
}

// Whether all these questions can have a panel at once, if each item has this much room.
fn can_fill(world: World, questions: [Question], room: [Int]) -> Bool {
  question = questions.first() else return true
  world.fair_decoys(question).any(decoys => {
    left = List.filled_by(room.size, item => room[item] - decoys.count(decoy => decoy == item))
    left.all(count => count >= 0) and can_fill(world, questions[1..], left)
  })
}

// Only a question with few steps may give up, and the miss that it names has to be a real one.
fn check_giving_up(world: World, question: Question, steps: Size, nearest_miss: Imbalance?) {
  expect steps == question.max_steps and steps < few_steps
  imbalance = nearest_miss else return
  expect world.distinct_panels(question).any(choices => {
    not world.has_giveaway(choices) and world.is_tilted(question, choices, imbalance)
  })
}

pub const few_steps = 12

// Draws a batch with tight limits, builds it, and judges every outcome. In a plain world only the
// bands and the limits matter, and there the limits are never blamed for a question that could have
// been filled. In a hurried one, each question has only a few steps.
pub fn check_batch(seed: Int, may_ease: Bool, is_plain: Bool, is_hurried: Bool, is_naming: Bool) {
  var rng = random.new(seed)
  var world = random_world(edit rng, 7)
  if is_plain { world = World { ..world, equivalents: [], traits: [] } }

  var questions = List.filled_by(rng.below(6), _ => if may_ease {
    random_hard_question(edit rng, world, 2)
  } else {
    random_question(edit rng, world, 3)
  })

  for edit question in questions {
    if is_plain { question.margin = 100 }
    if is_hurried { question.max_steps = rng.below(few_steps) }
  }

  limits = List.filled_by(world.size, _ => [0, 1, 1, 1, 2][rng.below(5)])
  by_item = Map.of_pairs(List.filled_by(world.size, item => ("{item}", Size(limits[item]))))
  if is_naming { name_some_decoys(edit rng, world, edit questions) }

  outcomes = build_batch(world.bank(), questions, seed, ReuseLimits { by_item })
  expect outcomes.size == questions.size

  var room = copy limits
  for at, outcome in outcomes {
    check_band(world, questions[at], outcome)
    :filled(panel) = outcome else continue
    for decoy in panel.decoys { room[number(decoy.item)] -= 1 }
  }

  expect room.all(count => count >= 0)

  for at, outcome in outcomes {
    (stopped, obstacle) = stop_of(questions[at], outcome) else continue
    match obstacle {
      :reuse_limit(items, more) => {
        panels = world.fair_decoys(stopped)
        expect more == 0 and items.all(item => room[number(item)] == 0) and not panels.is_empty()
        expect panels.all(decoys => decoys.any(decoy => items.has("{decoy}")))
        if is_plain {
          rivals =
            filled_before(questions, outcomes, at, is_easing: stopped.band != questions[at].band)
          expect not can_fill(world, rivals + [stopped], limits)
        }
      }
      :out_of_steps(steps, nearest_miss) => check_giving_up(world, stopped, steps, nearest_miss)
      else => check_obstacle(world, stopped, obstacle)
    }
  }
}

// The questions that had panels when question `at` was tried, each in the band that it was filled
// in. Every question has its turn in its own band before any is eased.
fn filled_before(
  questions: [Question],
  outcomes: [Outcome],
  at: Size,
  is_easing: Bool,
) -> List<Question> {
  var filled = List<Question>()
  for other, outcome in outcomes {
    is_earlier = if is_eased_panel(outcome) {
      is_easing and other < at
    } else {
      is_easing or other < at
    }

    if outcome is :filled(_) and is_earlier { filled.push(as_reported(questions[other], outcome)) }
  }

  filled
}

// Whether the last question would have a panel if one earlier panel changed one decoy.
pub fn is_one_swap_away(
  world: World,
  questions: [Question],
  outcomes: [Outcome],
  limit: Size,
) -> Bool {
  panels = outcomes.map(outcome => match outcome {
    :filled(panel) => panel.decoys.map(decoy => number(decoy.item))
    :unfilled(_) => List<Int>()
  })

  room = List.filled_by(world.size, item => limit - panels.count(decoys => decoys.has(item)))
  for at, held in panels {
    if held.is_empty() { continue }

    for decoys in world.fair_decoys(questions[at]) {
      if decoys.count(decoy => not held.has(decoy)) > 1 { continue }

      left =
        List.filled_by(world.size, item => room[item] + Int(held.has(item)) - Int(decoys.has(item)))
      if left.all(count => count >= 0) and can_fill(world, questions.last_items(1), left) {
        return true
      }
    }
  }

  false
}

// Each item's resemblance and pick rate, from the worst decoy to the best.
pub fn scores(world: World, answer: Int, items: [Int]) -> List<(Int, Int)> {
  items.map(item => (world.resemblance(answer, item), world.pick_rate(answer, item))).sorted()
}
