# Notes

## Open questions about the spec
None.

## Rules that must always hold
1. No decoy means the same as the answer, or as another decoy.
2. The answer is never the only choice with its value of a declared trait.
3. Every decoy is as hard as was asked for: its resemblance to the answer is at least the band's
   `low`, and its similarity is at most `high`. With `caps_resemblance`, so is its resemblance. An
   eased panel keeps this and every other rule at the `low` that it reports, which is never below
   `eases_to`.
4. The answer is neither the odd one out nor the obvious center of its panel: by similarity, and,
   when traits are balanced, by traits.
5. No item is a decoy in more of a batch's panels than its limit allows.
6. Every question gets a full panel, or the obstacle that really stopped it in the widest band that
   it allows. So a lone question that has a fair panel gets one unless its search runs out of steps,
   and a search that was cut short never blames the limits.
7. A panel shows the answer and each decoy once, and no two choices differ only in spacing, in the
   invisible characters that README.md lists, or in how an accent is encoded.
8. Everything that a reason says is true, and it says `asked for by name` just when its panel's
   question named that decoy.
9. A question that names a decoy never gets a panel without it. That decoy counts as in the band, for
   that question alone, and every other rule applies to it.
10. Unless a question sets `caps_resemblance`, nothing that the bank learns rules out a panel that
    was fair before it learned anything, and no confusion rules out any panel that was fair.
11. A question is eased no further than it has to be. The obstacle that its panel gives is true of the
    band one point higher, so only `:reuse_limit` or `:out_of_steps` leaves a harder panel possible.
12. Easing costs no question its panel or its band. One that's filled when nothing may ease is still
    filled, in its own band.

## Other rules that a user would notice
- A bank that's refused for a duplicate names the later item.
- How an accent is encoded makes no difference to the measures in `words`. A stray space or an
  invisible character does, since the measures get an item as it was given.
- A confusion has a direction: mistaking B for A says nothing about panels whose answer is B.
  Confusions make no difference to the odd one out or the center.
- Apart from confusions with a share of at least a tenth, every item in a question's own band is as
  good as any other. In an eased band, that goes only for items with the same resemblance, which a
  smaller share can still raise. A panel that has to swap a decoy chooses in the same order.
- Among equally good items, the seed picks from those that leave the fewest decoys alone, counting a
  decoy once for each trait, and supposing that the decoys still to come will pair off all they can.
- Items with room are tried before swaps, and an item that would tilt a half-built panel is put off.
  So a panel may go without a better decoy, or a pair, that it could have had.
- An `eases_to` at or above `low` does nothing.
- An easing's obstacle is the one that the question met at the time. Later swaps don't change it, or
  the `low` that's reported.
- A question doesn't try its own band a second time. If a later question's swaps make that band
  fillable, it's eased by one point, with the `:reuse_limit` from its first try. That's so even if
  the item at its limit was the one that it named.
- When several obstacles apply, the one reported is the first in README.md's table.
- `:unbalanced` names the imbalance of the panel that missed by least. A miss is counted in points
  of the answer's total similarity beyond the margin, or if that's in order, in shared traits, with
  one trait as one point.
- Being an answer doesn't count toward a reuse limit, and each item is counted by itself, even if it
  has equivalents.
- `:reuse_limit` lists its items in the order that they'd be tried as decoys, so a named one is
  first. If no swap can free the named one, it's listed alone.
- A named decoy counts toward the band's size in an obstacle, once. An item that can't share a panel
  with it isn't a possible decoy, for `:giveaway` or `:reuse_limit`. That's any of its equivalents,
  and if the question has one decoy, every other item.
- At each `low`, a question takes up to four searches, each with its own `max_steps`: among the items
  with room, among all of them, for chains of swaps, and for a single swap. The last two are skipped
  if swaps can't reach enough room. In an eased band they get only a fiftieth of `max_steps`, but at
  least 1,000, or all of them if they're fewer.
- If a search runs out and the panel isn't filled, the obstacle is `:out_of_steps` with the whole
  `max_steps`, unless the search among all items rules out every panel. Easing goes on below it.
