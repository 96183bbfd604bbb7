// test/costly.stet's check, at the size of a whole course. Run it from `stet build`.

import ../test/inputs { by_meaning, invent_vectors, invent_words }
import ../test/timing { easing, is_near_table }

fn main() -> u8 {
  items = invent_words(1_000)
  similarity = by_meaning(_, _, invent_vectors(items))
  if is_near_table("1,000 vectors", items, similarity, easing(70, 90, 4)) { 0 } else { 1 }
}
