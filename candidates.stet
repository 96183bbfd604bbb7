// Keeps the candidates of a batch's filled panels, so that a swap needn't search the bank for them.

import bitset { BitSet }
import ./bank { Id }
import ./rules { Rules }
import ./search

// A list of this many for each panel takes about as much memory as the outcomes do.
const max_few = 256

internal type CandidateCache { by_question: Map<Size, Stored> = Map() }

internal fn CandidateCache.new() -> CandidateCache { CandidateCache {} }

// Takes the candidates that a panel was just filled from, if they're cheap to keep. Most panels are
// never asked to swap, so a longer list is worked out again if it's needed.
internal fn CandidateCache.offer(edit self, at: Size, candidates: [Id]) {
  if candidates.size <= max_few { @keep(at, candidates) }
}

// The candidates of question `at`, in the bank's order, apart from those in `excluded`.
internal fn CandidateCache.others(edit self, at: Size, rules: Rules, excluded: BitSet) -> List<Id> {
  if @by_question.get(at) is some(kept) { return kept.without(excluded) }

  @keep(at, search.list_candidates(rules))
  @by_question[at].without(excluded)
}

fn CandidateCache.keep(edit self, at: Size, candidates: [Id]) {
  @by_question[at] = if candidates.size <= max_few {
    Stored.few(candidates.sorted())
  } else {
    Stored.many(BitSet.of(candidates))
  }
}

// Long lists could take gigabytes, and a BitSet is as large as the bank however few it has.
type Stored = few(List<Id>) | many(BitSet)

fn Stored.without(self, excluded: BitSet) -> List<Id> {
  match self {
    :few(items) => items.filter(item => not excluded.has(item))
    :many(items) => {
      var others = copy items
      others.remove_all(excluded)
      others.list()
    }
  }
}
