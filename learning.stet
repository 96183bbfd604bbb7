// What a bank learns from the choices that people make.

part of bank

// The similarity counts for as much as this many showings, so that one slip doesn't outweigh it.
const prior_showings = 3

// How often `decoy` was picked, and how often passed over, when `answer` was right.
pub data Tally is Json { answer: Text, decoy: Text, picked: Size = 0, passed: Size = 0 }

internal data Counts { picked: Size = 0, passed: Size = 0 }

// The part of `whole` that matches how often the decoy is picked, rounded down.
internal fn Counts.share_of(self, whole: Percent) -> Percent {
  whole * @picked / (prior_showings + @picked + @passed)
}

internal fn Bank.counts(self, answer: Id, decoy: Id) -> Counts {
  @confusions.get((answer, decoy)) else Counts {}
}

// How tempting a decoy is. It starts at the similarity, and closes the gap to 100 by the share of
// its showings in which it was picked.
internal fn Bank.resemblance(self, answer: Id, decoy: Id) -> Percent {
  claim result >= @similarity(answer, decoy)
  claim if @counts(answer, decoy).picked == 0 { result == @similarity(answer, decoy) }

  similarity = @similarity(answer, decoy)
  similarity + @counts(answer, decoy).share_of(100 - similarity)
}

// Records that someone gave `mistaken` when `answer` was right, in a panel or anywhere else.
pub fn Bank.report_confusion(edit self, answer: Str, mistaken: Str) fails Problem {
  @learn([Tally { answer, decoy: mistaken, picked: 1 }])
}

// Records what someone picked from a panel. Report right picks too, since they're what shows that a
// decoy has stopped fooling people.
pub fn Bank.report_pick(edit self, panel: Panel, choice: Str) fails Problem {
  if not panel.choices.has(choice) { fail Problem.not_a_choice(choice) }

  @learn(panel.decoys.map(decoy => {
    tally = Tally { answer: panel.answer, decoy: decoy.item }
    if decoy.item == choice { Tally { ..tally, picked: 1 } } else { Tally { ..tally, passed: 1 } }
  }))
}

// All that the bank has learned. Save it, and give it to a new bank's `learn`.
pub fn Bank.history(self) -> List<Tally> {
  @confusions.map(((answer, decoy), counts) => Tally {
    answer: @items[answer],
    decoy: @items[decoy],
    picked: counts.picked,
    passed: counts.passed,
  })
}

// Adds these tallies to the bank's own. If one is refused, none is added.
pub fn Bank.learn(edit self, tallies: [Tally]) fails Problem {
  // No report can change which items are equivalent, or what their traits are.
  claim identical(self, Bank { ..old self, confusions: @confusions })
  claim if fails { identical(self, old self) }

  var updated = Map<(Id, Id), Counts>()
  for tally in tallies {
    answer = @id_of(tally.answer)
    decoy = @id_of(tally.decoy)
    if answer == decoy { fail Problem.confused_with_itself(tally.answer) }

    before = updated.get((answer, decoy)) else @counts(answer, decoy)
    picked = Size.of(before.picked + tally.picked) else fail Problem.count_too_large(tally.answer)
    passed = Size.of(before.passed + tally.passed) else fail Problem.count_too_large(tally.answer)
    updated[(answer, decoy)] = Counts { picked, passed }
  }

  for pair, counts in updated { @confusions[pair] = counts }
}
