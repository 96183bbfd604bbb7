# Notes

## Open questions about the spec
- **May right picks rule out a panel that only a confusion made fair?** Here they may. The owner
  asks that nothing learned rule out a panel that was fair before, but also that a decoy leave a
  band once the confusion that brought it there wears off. Both can't always hold, so rule 8 leaves
  out that one case. The alternative is to remember each decoy's highest resemblance.
- **Is "same capitalization" true of "NATO" and "Peru"?** Here it is, since that trait is only
  whether the first character is a capital. If a reader would take it to cover the whole word, the
  trait needs a narrower name, as "length range" has.
- **Are minutes acceptable for a heavily oversubscribed batch?** The owner accepted README.md's "tens
  of seconds". Asking for all of 2,500 English words, with `length()` and a limit of 1, takes 5 s in
  the band 35 to 70 and 51 s in 50 to 80. With `margin: 5` those take 124 s and 22 s.

## Rules that must always hold
1. No decoy means the same as the answer, or as another decoy.
2. The answer is never the only choice with its value of a declared trait.
3. Every decoy is as hard as I asked for: its resemblance to the answer is at least the band's `low`,
   and its similarity is at most `high`. With `caps_resemblance`, so is its resemblance.
4. The answer is neither the odd one out nor the obvious center of its panel: by similarity, and,
   when traits are balanced, by traits.
5. No item is a decoy in more of a batch's panels than its limit allows.
6. Every question gets a full panel, or the obstacle that really stopped it.
7. A panel shows the answer and each decoy once, and everything that a reason says is true.
8. Unless a question sets `caps_resemblance`, nothing that the bank learns rules out a panel that
   was fair before it learned anything, and no confusion rules out any panel that was fair.

## Other rules that a user would notice
- Items are compared exactly, so "Essen" and "essen" are two items. Two that differ only in how an
  accent is encoded are refused as duplicates.
- How an accent is encoded makes no difference to the measures in `words`.
- Sets of equivalents that overlap merge. Given big/large and large/huge, "huge" is never a decoy
  for "big", even if "large" has two meanings.
- The center and the odd one out go by each choice's mean similarity to the other choices. The
  answer's can't be above all of the decoys', or below them all, by more than the margin.
- A confusion has a direction: mistaking B for A says nothing about panels whose answer is B.
- Confusions affect the band and the order in which decoys are tried. They make no difference to
  the odd one out or the center.
- Apart from confusions, every item in the band is as good as any other, and the seed picks.
- When several obstacles apply, the one reported is the first in README.md's table.
- `:unbalanced` names the imbalance of the panel that missed by least. A miss is counted in points
  of the answer's total similarity beyond the margin, or if that's in order, in shared traits, with
  one trait as one point.
- A reuse limit counts the panels of one batch in which an item is a decoy. Being an answer doesn't
  count, and each item is counted by itself, even if it has equivalents.
- Earlier panels swap decoys to make room for a later one, and aren't rebuilt. So a question can get
  `:reuse_limit` where changing several decoys would have filled it.
- A heavily oversubscribed batch may take as long as README.md says.
- A question that isn't filled uses up nothing, and changes no other panel's decoys.
- `:reuse_limit` lists its items in the order that they'd be tried as decoys.
- A question takes up to four searches, each with its own `max_steps`: among the items with room,
  among all of them, for chains of swaps, and for a single swap. The last two are skipped if swaps
  can't reach enough room. If one runs out and the panel isn't filled, the limits are never blamed:
  the obstacle is `:out_of_steps`, unless the search among all items rules out every panel.
