// Remembers the similarities that a batch has needed lately. Its searches compare the same few
// pairs millions of times, and the caller's similarity may be slow.

import ./bank { Bank, Id, Percent }

// This has room for several searches, and takes some megabytes however large the bank is.
const max_pairs = 1 << 17

internal type Memo { bank: read Bank, known: Map<Int, (u8, u8)> = Map() }
  claim @known.size <= max_pairs

internal fn Memo.new(bank: Bank) -> Memo { Memo { bank } }

// The similarity of `a` to `b`, and of `b` to `a`. A panel's balance needs both.
internal fn Memo.compare(edit self, a: Id, b: Id) -> (Percent, Percent) {
  pair = a * @bank.items.size + b
  if @known.get(pair) is some((there, back)) { return (there, back) }

  (there, back) = (@bank.similarity(a, b), @bank.similarity(b, a))
  if @known.size == max_pairs { @known.clear() }
  @known[pair] = (u8(there), u8(back))
  (there, back)
}

internal fn Memo.resemblance(edit self, answer: Id, decoy: Id) -> Percent {
  @bank.counts(answer, decoy).resemblance(@compare(answer, decoy).0)
}
