// What a caller asks for, and whether some decoys are a fair reply.

import ./bank { Bank, Id, Percent }
import ./column { Column }
import ./obstacle { Imbalance, Obstacle }
import ./promises

// How hard each decoy has to be: its resemblance to the answer is at least `low`, and its
// similarity is at most `high`. So confusions can bring an item into a band, and never push it out.
pub data Band { low: Percent, high: Percent } where low <= high

// In an eased band, a search for swaps gets `max_steps` over this divisor. It still gets the
// minimum, if the question has that many.
const eased_swap_divisor = 50
const min_eased_swap_steps = 1_000

pub type DecoyCount = Size where it >= 1

pub data Question {
  answer: Text,
  band: Band,
  // An item that has to be one of the decoys. For this question it counts as in the band, but every
  // other rule applies to it.
  includes: Text? = none,
  // If the question can't be filled in its band, `low` comes down until it can be, but not below
  // this. If this is none, or isn't below `low`, the question isn't eased.
  eases_to: Percent? = none,
  // Whether the resemblance has to be at most `high` too, which keeps out a decoy that fools people
  // too often for a graded test.
  caps_resemblance: Bool = false,
  decoy_count: DecoyCount = 3,
  // How far the answer's mean similarity to the other choices may be above every decoy's, or below.
  // At 100, it may be any distance.
  margin: Percent = 2,
  // Whether some decoy has to share as many traits with the other choices as the answer does, and
  // some decoy as few. If one decoy has the answer's length and another its first letter, they
  // point to it between them.
  balances_traits: Bool = true,
  // The most sets of decoys that a search may try, since ruling them all out can take years. In an
  // eased band, a search for swaps gets only a share of them.
  max_steps: Size = 50_000,
}

// The lowest that `low` may be eased to, or none if it may not come down at all.
internal fn Question.easing_floor(self) -> Percent? {
  floor = try @eases_to
  if floor < @band.low { floor } else { none }
}

// One question's rules, with its items looked up in the bank.
internal type Rules {
  internal readonly bank: read Bank,
  internal readonly question: read Question,
  // The bottom of the band that they allow, which is below the question's own if they're eased.
  internal readonly low: Percent,
  internal readonly answer: Id,
  // The decoy that the question `includes`.
  internal readonly named: Id?,
}
  claim if @question.includes is some(item) {
    @named is some(id) and @bank.items.get(id) == item
  } else {
    @named is none
  }

internal fn Rules.new(bank: Bank, question: Question) -> Rules {
  answer = bank.id_of(question.answer)
  named = question.includes.map(item => bank.id_of(item))
  Rules { bank, question, low: question.band.low, answer, named }
}

internal fn Rules.at_low(self, low: Percent) -> Rules { Rules { ..self, low } }

internal fn Rules.is_eased(self) -> Bool { @low < @question.band.low }

// The most steps for one search for swaps. Easing may try dozens of lows, and near the limits, the
// search at each of them would go over much the same panels again.
internal fn Rules.max_swap_steps(self) -> Size {
  claim result <= @question.max_steps

  all = @question.max_steps
  if @is_eased() {
    max(all / eased_swap_divisor, min(all, min_eased_swap_steps))
  } else {
    all
  }
}

internal spec fn Rules.is_for(self, bank: Bank, question: Question) -> Bool {
  identical(@bank, bank) and @question == question and bank.items.get(@answer) == question.answer
}

internal fn Rules.is_in_band(self, item: Id) -> Bool {
  // Without a cap, nothing that the bank learns takes an item out of the band that it started in.
  claim if @low <= @bank.similarity(@answer, item) <= @question.band.high {
    result or @question.caps_resemblance
  }

  @highest_low(item) is some(highest) and @low <= highest
}

// The highest `low` that lets an item into the band, or none if it's above the band.
internal fn Rules.highest_low(self, item: Id) -> Percent? {
  // `Bank.resemblance` would work out the similarity again, and that's most of a batch's time.
  similarity = @bank.similarity(@answer, item)
  resemblance = @bank.counts(@answer, item).resemblance(similarity)
  capped = if @question.caps_resemblance { resemblance } else { similarity }
  if capped <= @question.band.high { resemblance } else { none }
}

// Whether the band offers an item as a decoy. Naming a decoy makes no difference to this.
internal fn Rules.is_candidate(self, item: Id) -> Bool {
  not @bank.are_equivalent(@answer, item) and @is_in_band(item)
}

// Whether the named decoy leaves no place for this item.
internal fn Rules.is_displaced(self, item: Id) -> Bool {
  named = @named else return false
  item != named and (@question.decoy_count == 1 or @bank.are_equivalent(named, item))
}

// How many items are kept from being decoys only by meaning the same as the answer, or by the named
// decoy.
internal fn Rules.count_barred_in_band(self) -> Size {
  spec all = range_list(0, @bank.items.size)

  proved require not promises.names_equivalent(@bank, @question, @answer)
  claim result + all.count(item => promises.could_be_decoy(@bank, @question, @low, @answer, item))
    == promises.band_size(@bank, @question, @low, @answer)

  var count: Size = 0
  for item in 0..@bank.items.size {
    invariant count + range_list(0, item)
        .count(other => promises.could_be_decoy(@bank, @question, @low, @answer, other))
      == range_list(0, item).count(
        other => other != @answer
          and promises.counts_as_in_band(@bank, @question, @low, @answer, other)
      )

    is_barred = @bank.are_equivalent(@answer, item) or @is_displaced(item)
    if item != @answer and is_barred and @is_in_band(item) { count += 1 }
  }

  count
}

// This has the last word on every panel, whatever proposed it.
internal fn Rules.is_fair(self, decoys: [Id]) -> Bool {
  claim if result { promises.is_fair(@bank, @question, @low, @answer, decoys) }

  decoys.size == @question.decoy_count
    and not @lacks_named(decoys)
    and not decoys.any(decoy => @bank.are_equivalent(@answer, decoy))
    and decoys.all(decoy => decoy == @named or @is_in_band(decoy))
    and @are_distinct(decoys)
    and not @bank.traits.any(column => @gives_away(column, decoys))
    and @tilt(decoys) is none
}

internal fn Rules.lacks_named(self, decoys: [Id]) -> Bool {
  @named is some(named) and not decoys.has(named)
}

// Whether the answer would be the only choice with its value of this trait.
internal fn Rules.gives_away(self, column: Column, decoys: [Id]) -> Bool {
  not decoys.any(decoy => column.is_shared(@answer, decoy))
}

fn Rules.are_distinct(self, decoys: [Id]) -> Bool {
  claim result == promises.all_differ(@bank, decoys)

  for at, decoy in decoys {
    if decoys[..at].any(earlier => @bank.are_equivalent(earlier, decoy)) { return false }
  }

  true
}

// How a panel is unbalanced, and by how much.
internal data Tilt { imbalance: Imbalance, excess: Int }

// Returns none if the answer doesn't stand out from these decoys. There has to be at least one.
fn Rules.tilt(self, decoys: [Id]) -> Tilt? {
  claim if result is none { promises.is_balanced(@bank, @question, @answer, decoys) }
  claim if result is none and @question.balances_traits {
    promises.spreads_traits(@bank, @answer, decoys)
  }

  choices = [@answer] + decoys
  @tilt_given(choices, choices.map(choice => @total_similarity(choice, choices)))
}

// The answer is the first choice, and `totals` has each one's total similarity to the others.
internal fn Rules.tilt_given(self, choices: [Id], totals: [Int]) -> Tilt? {
  decoys = choices[1..]
  highest = totals[1..].max() else panic("there is a decoy")
  lowest = totals[1..].min() else panic("there is a decoy")

  // Comparing totals and not means keeps this exact.
  allowed = @question.margin * decoys.size
  above = totals[0] - highest - allowed
  below = lowest - totals[0] - allowed
  if above > 0 { return Tilt { imbalance: :obvious_center, excess: above } }
  if below > 0 { return Tilt { imbalance: :odd_one_out, excess: below } }
  if not @question.balances_traits { return none }

  own = @total_shared(@answer, choices)
  shared = decoys.map(decoy => @total_shared(decoy, choices))
  most = shared.max() else panic("there is a decoy")
  fewest = shared.min() else panic("there is a decoy")
  if own > most {
    return Tilt { imbalance: :converging_traits, excess: own - most }
  }

  if own < fewest {
    return Tilt { imbalance: :odd_one_out, excess: fewest - own }
  }

  none
}

// This leaves out confusions, since it stands for what someone can see by comparing the choices.
fn Rules.total_similarity(self, choice: Id, choices: [Id]) -> Int {
  claim result == promises.pull(@bank, choice, choices)

  choices.sum(other => if other == choice { 0 } else { @bank.similarity(choice, other) })
}

// This counts a choice's matches with itself too, which adds the same to every total.
fn Rules.total_shared(self, choice: Id, choices: [Id]) -> Int {
  claim result == promises.overlap(@bank, choice, choices)

  choices.sum(other => @bank.traits.count(column => column.is_shared(choice, other)))
}

// Whether these are all the items that the band offers.
internal spec fn Rules.has_candidates(self, candidates: [Id]) -> Bool {
  all = range_list(0, @bank.items.size)
  candidates.size == all.count(item => promises.is_candidate(@bank, @question, @low, @answer, item))
    and every item in 0..@bank.items.size {
      if promises.is_candidate(@bank, @question, @low, @answer, item) { candidates.has(item) }
    }
}

// Whether these are all the items that could be decoys, given the one that's named.
internal spec fn Rules.has_possible_decoys(self, items: [Id]) -> Bool {
  all = range_list(0, @bank.items.size)
  items.size == all.count(item => promises.could_be_decoy(@bank, @question, @low, @answer, item))
    and every item in 0..@bank.items.size {
      if promises.could_be_decoy(@bank, @question, @low, @answer, item) { items.has(item) }
    }
}

internal spec fn Rules.has_true_facts(self, obstacle: Obstacle) -> Bool {
  promises.has_true_facts(@bank, @question, @low, @answer, obstacle)
}
