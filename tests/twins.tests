// Items that a learner couldn't tell apart.

import decoys { Bank, build_panel }
import random
import decoys/words
import ./helpers { all_alike, ask_any_balance, ask_default_balance }

test "an item is refused if it differs from an earlier one only in what can't be seen" {
  (item, twin) = each<(Str, Str)>(
    ("light", "light "),
    ("light", " light"),
    ("light", "light\r"),
    ("light", "\u{feff}light"),
    ("light", "li\u{ad}ght"),
    ("ice cream", "ice  cream"),
    ("ice cream", "ice\u{a0}cream"),
    ("caf\u{e9}", "cafe\u{301} "),
  )

  expect Bank([item, twin], all_alike) fails :duplicate_item(later) and later == twin
}

test "the items that are accepted are looked up and shown exactly as they were given" {
  bank = Bank(["light", "Light", "ice cream", "icecream", "night ", "i\u{200c}cecream"], all_alike)
  panel = build_panel(bank, ask_any_balance("night ", 5), 0)
  expect panel.answer == "night " and panel.choices.sorted() == bank.items.sorted()
  expect build_panel(bank, ask_any_balance("night", 5), 0) fails :unknown_item("night")
}

test "a stray space counts in an item's spelling and length" {
  bank = Bank(["night ", "light", "lights"], words.by_spelling, traits: [words.length()])
  panel = build_panel(bank, ask_default_balance("night ", 1), each(0..100))
  expect panel.decoys.map(decoy => "{decoy.item}: {decoy.reason}")
    == ["lights: 66% like the answer; same length"]
}

// The ways to write each letter. No way to write one looks like a way to write another. The last
// four are a Cyrillic e, the two joiners and an invisible character that isn't dropped.
const letters: List<List<Text>> = [
  ["e"],
  ["E"],
  ["\u{e9}", "e\u{301}"],
  ["\u{1ec7}", "e\u{323}\u{302}", "e\u{302}\u{323}"],
  ["\u{435}"],
  ["\u{200c}"],
  ["\u{200d}"],
  ["\u{2061}"],
]

const invisible = "\u{ad}\u{200b}\u{200e}\u{200f}\u{2060}\u{feff}"

const white_space = "\t\n\u{b}\u{c}\r \u{85}\u{a0}\u{1680}\u{2000}\u{2001}\u{2002}\u{2003}\u{2004}"
  + "\u{2005}\u{2006}\u{2007}\u{2008}\u{2009}\u{200a}\u{2028}\u{2029}\u{202f}\u{205f}\u{3000}"

// What a learner sees: some words, each of which is some positions in `letters`.
type Phrase = List<List<Int>>

fn random_phrase(edit rng: random.Rng) -> Phrase {
  List.filled_by(rng.below(3), _ => List.filled_by(rng.between(1, 2), _ => rng.below(letters.size)))
}

fn random_run(edit rng: random.Rng, characters: Str, shortest: Size) -> Text {
  all = characters.char_list()
  List.filled_by(rng.between(shortest, 2), _ => "{all[rng.below(all.size)]}").join("")
}

// Writes a phrase with any spacing, and invisible characters anywhere, even before an accent.
fn write_somehow(edit rng: random.Rng, phrase: Phrase) -> Text {
  var spaced = ""
  for at, word in phrase {
    spaced.add(random_run(edit rng, white_space, if at == 0 { 0 } else { 1 }))
    for letter in word { spaced.add(letters[letter][rng.below(letters[letter].size)]) }
  }

  spaced.add(random_run(edit rng, white_space, 0))
  var written = random_run(edit rng, invisible, 0)
  for character in spaced.chars {
    written.add("{character}{random_run(edit rng, invisible, 0)}")
  }

  written
}

test "however its items are written, a bank is refused just if two look the same" {
  var refused = 0
  for seed in 0..2_000 {
    var rng = random.new(seed), phrases = List.filled_by(6, _ => random_phrase(edit rng))
    if rng.chance(0.5) { phrases.push(phrases[rng.below(phrases.size)]) }

    items = phrases.map(phrase => write_somehow(edit rng, phrase))
    var seen = Set<Phrase>()
    if phrases.find_where(phrase => not seen.add(phrase)) is some(at) {
      expect Bank(items, all_alike) fails :duplicate_item(later) and later == items[at]
      refused += 1
    } else {
      expect Bank(items, all_alike).items == items
    }
  }

  expect 1_000 <= refused <= 1_900
}
