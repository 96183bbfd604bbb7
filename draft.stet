// A half-built panel, which can take one more decoy without every pair being compared again.

import ./bank { Id }
import ./memo { Memo }
import ./rules { Rules, Tilt }

internal type Draft {
  // The answer, and then the decoys.
  internal readonly choices: List<Id>,
  // Each choice's total similarity to the others.
  totals: List<Int>,
}

internal fn Draft.new(answer: Id) -> Draft { Draft { choices: [answer], totals: [0] } }

internal fn Draft.decoys(self) -> [Id] { @choices[1..] }

internal fn Draft.adding(self, item: Id, edit memo: Memo) -> Draft {
  var totals = List.filled(@choices.size + 1, 0)
  for at, choice in @choices {
    (there, back) = memo.compare(choice, item)
    totals[at] = @totals[at] + there
    totals[@choices.size] += back
  }

  Draft { choices: copy @choices + [item], totals }
}

internal fn Draft.tilt(self, rules: Rules) -> Tilt? { rules.tilt_given(@choices, @totals) }

// Whether one of the question's candidates would be fair in the place of a decoy that has been
// taken out of a fair panel.
internal fn Draft.is_mended_by(self, rules: Rules, item: Id, edit memo: Memo) -> Bool {
  not @decoys().any(decoy => rules.bank.are_equivalent(decoy, item))
    and not rules.bank.traits.any(column => {
      rules.gives_away(column, [item]) and rules.gives_away(column, @decoys())
    })
    and @adding(item, edit memo).tilt(rules) is none
}
