// A slow, plain statement of the rules, which calls none of the package's code to judge a panel.

import decoys { Band, Bank, Imbalance, Percent, Question, Tally, Trait }
import random

// Each item is named by its number.
pub data World {
  size: Size,
  similarities: List<List<Percent>>,
  equivalents: List<List<Int>>,
  traits: List<List<Int>>,
  // Each is an answer, and what was mistaken for it.
  confusions: List<(Int, Int)>,
  // Each is an answer, and a decoy that was shown with it and not picked.
  passes: List<(Int, Int)>,
}

// Generated lists would seldom make a square table, so a world is grown from a seed. Half of them
// have a similarity that differs by direction.
pub fn random_world(edit rng: random.Rng, max_size: Size) -> World {
  size = rng.between(2, max_size)
  var similarities =
    List.filled_by(size, _ => List.filled_by(size, _ => Percent(10 * rng.below(11))))
  if rng.chance(0.5) {
    for a in 0..size {
      for b in 0..a { similarities[a][b] = similarities[b][a] }
    }
  }

  equivalents =
    List.filled_by(rng.below(3), _ => List.filled_by(rng.between(2, 3), _ => rng.below(size)))
  traits = List.filled_by(rng.below(4), _ => List.filled_by(size, _ => rng.below(2)))
  confusions = random_pairs(edit rng, size, 20)
  World {
    size,
    similarities,
    equivalents,
    traits,
    confusions,
    passes: random_pairs(edit rng, size, 40),
  }
}

fn random_pairs(edit rng: random.Rng, size: Size, most: Size) -> List<(Int, Int)> {
  pairs = List.filled_by(rng.below(most), _ => (Int(rng.below(size)), Int(rng.below(size))))
  pairs.filter(((a, b)) => a != b)
}

pub fn random_question(edit rng: random.Rng, world: World, max_decoys: Size) -> Question {
  Question {
    answer: "{rng.below(world.size)}",
    band: Band { low: 10 * rng.below(4), high: 100 - 10 * rng.below(4) },
    decoy_count: rng.between(1, max_decoys),
    margin: [0, 5, 20, 100][rng.below(4)],
    balances_traits: rng.chance(0.5),
    caps_resemblance: rng.chance(0.5),
  }
}

// Has the question name any of the world's items, which may be a poor choice or the answer itself.
pub fn name_a_decoy(edit rng: random.Rng, world: World, edit question: Question) {
  question.includes = "{rng.below(world.size)}"
}

pub fn name_some_decoys(edit rng: random.Rng, world: World, edit questions: [Question]) {
  for edit question in questions {
    if rng.chance(0.5) { name_a_decoy(edit rng, world, edit question) }
  }
}

pub fn number(item: Str) -> Int { item.to_int() else panic("an item is named by its number") }

fn look_up(a: Str, b: Str, rows: List<List<Percent>>) -> Percent { rows[number(a)][number(b)] }

fn value_in(item: Str, values: List<Int>) -> Text { "{values[number(item)]}" }

pub fn World.bank(self) -> Bank {
  var bank = Bank(
    List.filled_by(@size, n => "{n}"),
    look_up(_, _, @similarities),
    @equivalents.map(set => set.map(n => "{n}")),
    List.filled_by(@traits.size, at => Trait { name: "{at}", value_of: value_in(_, @traits[at]) }),
  )

  for (answer, mistaken) in @confusions { bank.report_confusion("{answer}", "{mistaken}") }
  bank.learn(@passes.map(((answer, decoy)) => Tally {
    answer: "{answer}",
    decoy: "{decoy}",
    passed: 1,
  }))

  bank
}

pub fn World.resemblance(self, answer: Int, decoy: Int) -> Int {
  @mean_showing(answer, decoy, @similarities[answer][decoy])
}

// How often a decoy fools people, in percent. Under a tenth, it's as if it had never been picked.
pub fn World.pick_rate(self, answer: Int, decoy: Int) -> Int {
  picked = @confusions.count(pair => pair == (answer, decoy))
  passed = @passes.count(pair => pair == (answer, decoy))
  if 10 * picked < 3 + picked + passed { 0 } else { @mean_showing(answer, decoy, 0) }
}

// A confusion scores 100. Each pass scores `base`, and so do three showings that are thrown in.
fn World.mean_showing(self, answer: Int, decoy: Int, base: Int) -> Int {
  var scores = List.filled(3, base)
  scores.grow_by(@confusions.count(pair => pair == (answer, decoy)), 100)
  scores.grow_by(@passes.count(pair => pair == (answer, decoy)), base)
  scores.sum() / scores.size
}

pub fn World.are_equivalent(self, a: Int, b: Int) -> Bool {
  var same = Set.of([a])
  for _ in @equivalents {
    for set in @equivalents {
      if set.any(item => same.has(item)) { same.extend(set) }
    }
  }

  same.has(b)
}

// The items in the band, apart from the answer. One that the question names is always in it.
pub fn World.in_band(self, question: Question) -> List<Int> {
  answer = number(question.answer)
  List.filled_by(@size, n => Int(n)).filter(item => {
    resemblance = @resemblance(answer, item)
    item != answer
      and if question.includes == "{item}" {
        true
      } else if question.caps_resemblance {
        question.band.low <= resemblance <= question.band.high
      } else {
        question.band.low <= resemblance and @similarities[answer][item] <= question.band.high
      }
  })
}

pub fn World.has_equivalents(self, choices: [Int]) -> Bool {
  for at, a in choices {
    if choices[at + 1..].any(b => @are_equivalent(a, b)) { return true }
  }

  false
}

// In this and the functions below, the answer is the first choice.
pub fn World.has_giveaway(self, choices: [Int]) -> Bool {
  @traits.any(values => choices.count(choice => values[choice] == values[choices[0]]) == 1)
}

// How many times a decoy is the only choice with its value of a trait.
pub fn World.count_alone(self, choices: [Int]) -> Int {
  @traits.sum(values => {
    choices[1..].count(decoy => choices.count(choice => values[choice] == values[decoy]) == 1)
  })
}

// This is less than any real gap.
const rounding = 0.001

pub fn World.is_tilted(self, question: Question, choices: [Int], imbalance: Imbalance) -> Bool {
  @gap(question, choices, imbalance) > rounding
}

// How far the answer stands out from every decoy in this way, beyond what the question allows. It
// can be the odd one out in two ways, and the traits only count if its similarity is in order.
fn World.gap(self, question: Question, choices: [Int], imbalance: Imbalance) -> F64 {
  decoy_count = F64(choices.size - 1)
  means =
    choices.map(a => F64(choices.filter(b => b != a).sum(b => @similarities[a][b])) / decoy_count)
  shared = choices.map(a => {
    @traits.sum(values => choices.count(b => b != a and values[a] == values[b]))
  })

  margin = F64(question.margin)
  by_similarity = match imbalance {
    :obvious_center => least(means[1..].map(mean => (means[0] - mean - margin) * decoy_count))
    :odd_one_out => least(means[1..].map(mean => (mean - means[0] - margin) * decoy_count))
    :converging_traits => 0.0
  }

  if by_similarity > rounding or not question.balances_traits { return by_similarity }

  match imbalance {
    :obvious_center => 0.0
    :odd_one_out => least(shared[1..].map(count => F64(count - shared[0])))
    :converging_traits => least(shared[1..].map(count => F64(shared[0] - count)))
  }
}

fn least(gaps: [F64]) -> F64 { gaps.min_by(gap => gap) else panic("there is a decoy") }

// How the answer stands out of the panels that come nearest to being fair. They may tie.
pub fn World.nearest_misses(self, question: Question, panels: [List<Int>]) -> List<Imbalance> {
  misses = panels.filter_map(choices => {
    imbalance = try Imbalance.all.first_where(imbalance => @is_tilted(question, choices, imbalance))
    (imbalance, @gap(question, choices, imbalance).round())
  })

  misses
    .filter(((_, gap)) => misses.all(((_, other)) => gap <= other))
    .map(((imbalance, _)) => imbalance)
}

// Every panel of the right size whose decoys are in the band and have any that's named, with no
// equivalents.
pub fn World.distinct_panels(self, question: Question) -> List<List<Int>> {
  var panels: List<List<Int>> = [[number(question.answer)]]
  for item in @in_band(question) {
    panels.append(panels.map(choices => choices + [item]))
    panels.retain(choices => choices.size <= question.decoy_count + 1)
  }

  if question.includes is some(named) { panels.retain(choices => choices[1..].has(number(named))) }

  panels.filter(
    choices => choices.size == question.decoy_count + 1 and not @has_equivalents(choices)
  )
}

// The decoys of each fair panel, in rising order.
pub fn World.fair_decoys(self, question: Question) -> List<List<Int>> {
  @distinct_panels(question)
    .filter(choices => not @has_giveaway(choices))
    .filter(choices => not Imbalance.all.any(imbalance => @is_tilted(question, choices, imbalance)))
    .map(choices => copy choices[1..])
}

// A question that's often too hard for its world. Some of these may not ease at all.
pub fn random_hard_question(edit rng: random.Rng, world: World, max_decoys: Size) -> Question {
  question = random_question(edit rng, world, max_decoys)
  low = question.band.high - rng.below(40)
  Question {
    ..question,
    band: Band { low, high: question.band.high },
    eases_to: if rng.chance(0.9) { Percent(rng.below(80)) } else { none },
  }
}

// The question that a caller would ask_any_balance, to lower the band by hand.
pub fn by_hand(question: Question, low: Percent) -> Question {
  Question { ..question, band: Band { low, high: question.band.high }, eases_to: none }
}

// Each `low` that a question allows, starting with its own.
pub fn allowed_lows(question: Question) -> List<Percent> {
  var lows: List<Percent> = [question.band.low]
  floor = question.eases_to else return lows
  for low in reverse floor..question.band.low { lows.push(low) }
  lows
}
