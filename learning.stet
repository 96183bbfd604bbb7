// What a bank learns from the choices that people make.

part of bank

// The similarity counts for as much as this many showings, so that one slip doesn't outweigh it.
const prior_showings = 3

// How often `decoy` was picked, and how often passed over, when `answer` was right.
pub data Tally is Json { answer: Text, decoy: Text, picked: Size = 0, passed: Size = 0 }

internal data Counts { picked: Size = 0, passed: Size = 0 }

// The part of `whole` that matches how often the decoy is picked, rounded down.
internal fn Counts.share_of(self, whole: Percent) -> Percent {
  whole * @picked / (prior_showings + @picked + @passed)
}

internal fn Counts.resemblance(self, similarity: Percent) -> Percent {
  similarity + @share_of(100 - similarity)
}

internal fn Bank.counts(self, answer: Id, decoy: Id) -> Counts {
  @confusions.get((answer, decoy)) else Counts {}
}

// How tempting a decoy is. It starts at the similarity, and closes the gap to 100 by the share of
// its showings in which it was picked.
internal fn Bank.resemblance(self, answer: Id, decoy: Id) -> Percent {
  spec tally = @counts(answer, decoy)
  spec start = @similarity(answer, decoy)

  claim result == start + (100 - start) * tally.picked / (3 + tally.picked + tally.passed)

  @counts(answer, decoy).resemblance(@similarity(answer, decoy))
}

// Records that someone gave `mistaken` when `answer` was right, in a panel or anywhere else.
pub fn Bank.report_confusion(edit self, answer: Str, mistaken: Str) fails Problem {
  claim @has_only_learned(old self) and if fails { identical(self, old self) }
  claim if succeeds {
    every a, item in @items {
      every b, other in @items {
        @has_gained(old self, a, b, picked: Int(item == answer and other == mistaken), passed: 0)
      }
    }
  }

  claim if succeeds { @has_pair(answer, mistaken) }
  claim if fails { not @has_pair(answer, mistaken) or @has_count_near_limit(1) }

  @learn([Tally { answer, decoy: mistaken, picked: 1 }])
}

// Records what someone picked from a panel. Report right picks too, since they're what shows that a
// decoy has stopped fooling people.
pub fn Bank.report_pick(edit self, panel: Panel, choice: Str) fails Problem {
  claim @has_only_learned(old self) and if fails { identical(self, old self) }
  claim if succeeds {
    every a, answer in @items {
      every b, item in @items {
        shown = if answer == panel.answer {
          panel.decoys.count(decoy => decoy.item == item)
        } else {
          0
        }

        if item == choice {
          @has_gained(old self, a, b, picked: shown, passed: 0)
        } else {
          @has_gained(old self, a, b, picked: 0, passed: shown)
        }
      }
    }
  }

  claim if succeeds { panel.choices.has(choice) }
  claim if fails {
    not panel.choices.has(choice)
      or (any decoy in panel.decoys { not @has_pair(panel.answer, decoy.item) })
      or @has_count_near_limit(panel.decoys.size)
  }

  if not panel.choices.has(choice) { fail Problem.not_a_choice(choice) }

  @learn(panel.decoys.map(decoy => {
    tally = Tally { answer: panel.answer, decoy: decoy.item }
    if decoy.item == choice { Tally { ..tally, picked: 1 } } else { Tally { ..tally, passed: 1 } }
  }))
}

// All that the bank has learned. Save it, and give it to a new bank's `learn`.
pub fn Bank.history(self) -> List<Tally> {
  claim every a, answer in @items {
    every b, decoy in @items {
      total_picked(result, answer, decoy) == @counts(a, b).picked
        and total_passed(result, answer, decoy) == @counts(a, b).passed
    }
  }

  claim every tally in result { @items.has(tally.answer) and @items.has(tally.decoy) }

  @confusions.map(((answer, decoy), counts) => Tally {
    answer: @items[answer],
    decoy: @items[decoy],
    picked: counts.picked,
    passed: counts.passed,
  })
}

// Adds these tallies to the bank's own. If one is refused, none is added.
pub fn Bank.learn(edit self, tallies: [Tally]) fails Problem {
  // No report can change which items are equivalent, or what their traits are.
  claim @has_only_learned(old self)
  claim if fails { identical(self, old self) }
  claim if succeeds {
    every a, answer in @items {
      every b, decoy in @items {
        @has_gained(
          old self,
          a,
          b,
          total_picked(tallies, answer, decoy),
          total_passed(tallies, answer, decoy),
        )
      }
    }
  }

  // A tally is refused only for its names, or if a count would overflow.
  claim if succeeds {
    every tally in tallies { @has_pair(tally.answer, tally.decoy) }
  }

  claim if fails {
    (any tally in tallies { not @has_pair(tally.answer, tally.decoy) }) or any a, answer in @items {
      any b, decoy in @items {
        @counts(a, b).picked + total_picked(tallies, answer, decoy) > 1 << 56
          or @counts(a, b).passed + total_passed(tallies, answer, decoy) > 1 << 56
      }
    }
  }

  var updated = Map<(Id, Id), Counts>()
  for done, tally in tallies {
    invariant every a, answer in @items {
      every b, decoy in @items {
        so_far = updated.get((a, b)) else @counts(a, b)
        so_far.picked == @counts(a, b).picked + total_picked(tallies[..done], answer, decoy)
          and so_far.passed == @counts(a, b).passed + total_passed(tallies[..done], answer, decoy)
      }
    }

    answer = @id_of(tally.answer)
    decoy = @id_of(tally.decoy)
    if answer == decoy { fail Problem.confused_with_itself(tally.answer) }

    before = updated.get((answer, decoy)) else @counts(answer, decoy)
    picked = Size.of(before.picked + tally.picked) else fail Problem.count_too_large(tally.answer)
    passed = Size.of(before.passed + tally.passed) else fail Problem.count_too_large(tally.answer)
    updated[(answer, decoy)] = Counts { picked, passed }
  }

  for pair, counts in updated {
    invariant @has_only_learned(old self)
    invariant every key: (Id, Id) {
      is_done = updated.has(key) and not _rest.has(key)
      @confusions.get(key) == if is_done { updated.get(key) } else { (old @confusions).get(key) }
    }

    @confusions[pair] = counts
  }
}

// The terms that claims use for learning.

spec fn Bank.has_pair(self, answer: Str, decoy: Str) -> Bool {
  @items.has(answer) and @items.has(decoy) and answer != decoy
}

// Whether adding this much to some count would take it past 2^56.
spec fn Bank.has_count_near_limit(self, added: Int) -> Bool {
  any a, _ in @items {
    any b, _ in @items {
      max(@counts(a, b).picked, @counts(a, b).passed) + added > 1 << 56
    }
  }
}

internal spec fn Bank.has_only_learned(self, before: Bank) -> Bool {
  identical(self, Bank { ..before, confusions: @confusions })
}

spec fn Bank.has_gained(
  self,
  before: Bank,
  answer: Id,
  decoy: Id,
  picked: Int,
  passed: Int,
) -> Bool {
  @counts(answer, decoy).picked == before.counts(answer, decoy).picked + picked
    and @counts(answer, decoy).passed == before.counts(answer, decoy).passed + passed
}

spec fn total_picked(tallies: [Tally], answer: Str, decoy: Str) -> Int {
  tallies.sum(tally => if tally.answer == answer and tally.decoy == decoy {
    tally.picked
  } else {
    0
  })
}

spec fn total_passed(tallies: [Tally], answer: Str, decoy: Str) -> Int {
  tallies.sum(tally => if tally.answer == answer and tally.decoy == decoy {
    tally.passed
  } else {
    0
  })
}
