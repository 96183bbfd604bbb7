# Notes

## Open questions about the spec
- **Do sets of equivalent answers that overlap merge?** Here they do. Given big/large and
  large/huge, "huge" is never a decoy for "big". That can rule out a fair decoy when a word has two
  meanings, but the other reading can show a second right answer.
- **What makes the answer "the odd one out" or "the obvious center"?** Here each choice is scored by
  its mean similarity to the other choices. The answer's score can't be below all of the decoys',
  or above them all, by more than a margin that the caller sets.
- **What does a reuse limit count?** Here it's the panels of one batch in which an item is a decoy.
  Being an answer doesn't count, and equivalent items are counted separately.

## Rules that must always hold
1. No decoy means the same as the answer, or as another decoy.
2. The answer is never the only choice with its value of a declared trait.
3. Every decoy is as hard as I asked for: its resemblance to the answer is inside the band.
4. The answer is neither the odd one out nor the obvious center of its panel.
5. No item is a decoy in more of a batch's panels than its limit allows.
6. Every question gets a full panel, or the obstacle that really stopped it.
7. A panel shows the answer and each decoy once, and what it says about a decoy is true.

## Other rules that a user would notice
- Items are compared exactly, so "Essen" and "essen" are two items. Two that differ only in how an
  accent is encoded are refused as duplicates.
- A confusion has a direction: mistaking B for A says nothing about panels whose answer is B.
- Confusions affect the band and the order in which decoys are tried. The odd one out and the center
  go by the similarity alone.
- Apart from confusions, every item in the band is as good as any other, and the seed picks.
- When several obstacles apply, the one reported is the first in README.md's table.
- `:unbalanced` names the imbalance of the panel that missed by least. A miss is counted in points
  of the answer's total similarity beyond the margin, or if that's in order, in shared traits, with
  one trait as one point.
- A question that isn't filled uses up nothing, and changes no other panel's decoys.
- A question takes up to three searches, each with its own `max_steps`: among the items with room,
  among all of them, and for swaps. If one runs out and the panel isn't filled, the limits are never
  blamed: the obstacle is `:out_of_steps`, unless the search among all items rules out every panel.
