// Ready-made measures for items that are words or phrases.

pub module

import unicode
import ./bank

pub type Percent = bank.Percent
pub type Trait = bank.Trait

// The share of the longer item's characters that needn't be edited to get the other. Swapping two
// neighbors is one edit. It makes no difference how an accent is encoded.
pub fn by_spelling(a: Str, b: Str) -> Percent {
  if a.is_ascii() and b.is_ascii() {
    share_unedited(a.bytes, b.bytes)
  } else {
    share_unedited(unicode.nfc(a).char_list(), unicode.nfc(b).char_list())
  }
}

fn share_unedited<Letter: Equal>(a: [Letter], b: [Letter]) -> Percent {
  longest = max(a.size, b.size)
  if longest == 0 { 100 } else { 100 * (longest - count_edits(a, b)) / longest }
}

// The "optimal string alignment" distance. Row i has the edits from the first i letters of a to
// each prefix of b, and only the last three rows are kept.
fn count_edits<Letter: Equal>(a: [Letter], b: [Letter]) -> Int {
  width = b.size + 1
  var rows = List.filled_by(3 * width, j => Int(j))
  for i in 1..=a.size {
    row = i % 3 * width
    above = (i + 2) % 3 * width
    two_above = (i + 1) % 3 * width
    rows[row] = i
    for j in 1..width {
      replacing = rows[above + j - 1] + Int(a[i - 1] != b[j - 1])
      var edits = min(replacing, min(rows[above + j], rows[row + j - 1]) + 1)
      if i > 1 and j > 1 and a[i - 1] == b[j - 2] and a[i - 2] == b[j - 1] {
        edits = min(edits, rows[two_above + j - 2] + 1)
      }

      rows[row + j] = edits
    }
  }

  rows[a.size % 3 * width + b.size]
}

// The number of characters, as a person counts them. Phrases seldom match exactly, so for those
// pass a larger step. With 5, the lengths 0 to 4 are one "length range", and 5 to 9 are the next.
pub fn length(step: Size = 1) -> Trait {
  require step >= 1

  name = if step == 1 { "length" } else { "length range" }
  Trait { name, value_of: length_in_steps(_, step) }
}

pub fn word_count() -> Trait { Trait { name: "word count", value_of: count_words } }

// Whether the first character is a capital letter.
pub fn capitalization() -> Trait { Trait { name: "capitalization", value_of: first_case } }

fn length_in_steps(item: Str, step: Size) -> Text { "{unicode.grapheme_count(item) / step}" }

fn count_words(item: Str) -> Text { "{unicode.words(item).size}" }

fn first_case(item: Str) -> Text {
  if item.char_list().first() is some(first) and is_capital(first) { "capital" } else { "other" }
}

// A few capitals, such as ᾈ and ǅ, are title case and not upper case.
fn is_capital(letter: Char) -> Bool {
  unicode.is_upper(letter) or unicode.category(letter) == :titlecase_letter
}
