// Ready-made measures for items that are words or phrases.

pub module

import spelling
import ./bank

pub type Percent = bank.Percent

// The share of the longer item's characters that needn't be edited to get the other. Swapping two
// neighbors is one edit.
pub fn by_spelling(a: Str, b: Str) -> Percent {
  longest = max(a.char_count(), b.char_count())
  if longest == 0 { return 100 }

  edits = spelling.distance(a, b, longest) else panic("replacing every character is enough")
  100 * (longest - edits) / longest
}
