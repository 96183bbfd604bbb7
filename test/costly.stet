// Checks that a similarity which is slow to work out doesn't make a batch much slower than it is
// for a caller who first puts every pair in a table.

import decoys { Question, ReuseLimits }
import decoys/words
import ./inputs { by_meaning, invent_vectors, invent_words, phrasebook }
import ./timing { easing, is_near_table }

fn main() -> u8 {
  var results: List<Bool> = [
    is_near_table("204 sentences", phrasebook(), words.by_spelling, easing(60, 85, 4)),
  ]

  // Whatever a batch spends its time on: long searches, easing or swaps.
  items = invent_words(300)
  vectors = invent_vectors(items)
  for decoy_count in [3, 6] {
    for (low, floor) in [(70, 15), (15, 15)] {
      for each_item in [some(Size(decoy_count - 1)), none] {
        limits = if each_item is none { "no limit" } else { "a tight limit" }
        results.push(
          is_near_table(
            "{decoy_count} decoys from {low} down to {floor} with {limits}",
            items,
            by_meaning(_, _, copy vectors),
            Question { ..easing(low, 90, decoy_count), eases_to: floor, max_steps: 5_000 },
            ReuseLimits { each_item },
          )
        )
      }
    }
  }

  if results.all(is_quick => is_quick) { 0 } else { 1 }
}
