// Ready-made measures for items that are words or phrases.

pub module

import spelling
import unicode
import ./bank

pub type Percent = bank.Percent
pub type Trait = bank.Trait

// The share of the longer item's characters that needn't be edited to get the other. Swapping two
// neighbors is one edit.
pub fn by_spelling(a: Str, b: Str) -> Percent {
  longest = max(a.char_count(), b.char_count())
  if longest == 0 { return 100 }

  edits = spelling.distance(a, b, longest) else panic("replacing every character is enough")
  100 * (longest - edits) / longest
}

// The number of characters, as a person counts them. Phrases seldom match exactly, so for those
// pass a larger step. With 5, the lengths 0 to 4 are the same, and so are 5 to 9.
pub fn length(step: Size = 1) -> Trait {
  require step >= 1

  Trait { name: "length", value_of: length_in_steps(_, step) }
}

pub fn word_count() -> Trait { Trait { name: "word count", value_of: count_words } }

// Whether the first character is a capital letter.
pub fn capitalization() -> Trait { Trait { name: "capitalization", value_of: first_case } }

fn length_in_steps(item: Str, step: Size) -> Text { "{unicode.grapheme_count(item) / step}" }

fn count_words(item: Str) -> Text { "{unicode.words(item).size}" }

fn first_case(item: Str) -> Text {
  if item.char_list().first() is some(first) and unicode.is_upper(first) {
    "capital"
  } else {
    "other"
  }
}
