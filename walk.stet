// Walks through the swaps that would free one item. Each panel that holds it is visited in turn,
// and is offered its other candidates in that item's place.

part of batch

// The panel of question `at` gives up `released`, and has `taken` instead.
data Swap { at: Size, released: Id, taken: Id }

// Which swaps a walk hands out. Counting room needs only one of the first two, which are cheaper.
type Swaps =
  // Any within the panel's band.
  | in_band
  // Those that keep the panel fair as it stands.
  | fair
  // The same, in the order that the panel would choose them.
  | best_first

type Walk {
  released: Id,
  swaps: Swaps,
  // The panels still to visit. The next is last.
  holders: List<Size>,
  visit: Visit? = none,
}

// What a panel keeps, and the replacements still to offer it. The next is last.
type Visit { at: Size, kept: Draft, replacements: List<Id> }

fn Walk.new(plan: Plan, released: Id, swaps: Swaps) -> Walk {
  Walk { released, swaps, holders: plan.holders.of(released).reversed() }
}

fn Walk.skip(edit self, at: Size) { @holders.retain(holder => holder != at) }

fn Walk.unoffered(self) -> Size { @visit?.replacements.size else 0 }

// Returns none once the walk is over or the steps run out. Each replacement that's offered takes a
// step. A panel isn't offered what's in `excluded` when the walk comes to it.
fn Batch.next_swap(edit self, edit walk: Walk, excluded: BitSet, edit steps: Steps) -> Swap? {
  claim identical(@plan, old @plan)
  claim if result is not none {
    walk.holders.size < old walk.holders.size
      or (walk.holders.size == old walk.holders.size and walk.unoffered() < (old walk).unoffered())
  }

  loop {
    decreases walk.holders.size

    if edit walk.visit is some(visit) {
      rules = @plan.rules[visit.at]
      while visit.replacements.pop() is some(taken) {
        if not steps.take_one() { return none }
        if walk.swaps == :in_band or visit.kept.is_mended_by(rules, taken, edit @memo) {
          return Swap { at: visit.at, released: walk.released, taken }
        }
      }
    }

    at = try walk.holders.pop()
    walk.visit = @visit(at, walk, excluded)
  }
}

// Returns none if the panel has nothing to swap to.
fn Batch.visit(edit self, at: Size, walk: Walk, excluded: BitSet) -> Visit? {
  claim identical(@plan, old @plan)

  rules = @plan.rules[at]
  var replacements = @candidates.others(at, rules, excluded)
  if replacements.is_empty() { return none }

  var kept = Draft(rules.answer)
  for decoy in @plan.decoys[at] {
    if decoy != walk.released { kept = kept.adding(decoy, edit @memo) }
  }

  if walk.swaps == :best_first {
    var rng = @rng(at, :choosing)
    replacements = order.rank_replacements(rules, kept, replacements, edit rng, edit @memo)
  }

  replacements.reverse()
  Visit { at, kept, replacements }
}
