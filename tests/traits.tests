import decoys { Band, Bank, Question, Unfilled, build_batch, build_panel }
import random
import decoys/words
import ./helpers { all_alike, ask_any_balance, bank_of, decoys_in, letters }

test "some decoy always has the answer's length, and its reason says so" {
  bank = bank_of("a b c d e f longer longest lengthy", all_alike, traits: [words.length()])
  panel = build_panel(bank, ask_any_balance("longest", 2), each(0..10))
  decoy = try panel.decoys.first_where(decoy => decoy.item == "lengthy")
  expect "{decoy.reason}" == "50% like the answer; same length"
}

test "lacking what the others have is a giveaway too" {
  bank = bank_of("turkey Peru Chad Mali", all_alike, traits: [words.capitalization()])
  expect build_panel(bank, ask_any_balance("turkey", 2), 0) fails Unfilled {
    answer: "turkey",
    obstacle: :giveaway("capitalization"),
    eased_to: none,
  }
}

test "a synonym can't be what matches a trait" {
  bank = bank_of("large great big odd", all_alike, ["large great"], [words.length()])
  expect build_panel(bank, ask_any_balance("large", 2), 0) fails Unfilled {
    obstacle: :giveaway("length"),
    ..,
  }
}

test "the search backs out of a decoy that leaves a trait unmatched" {
  bank = bank_of("aaa abb acc bab bba caa", all_alike, ["acc caa"], letters(3))
  expect decoys_in(build_panel(bank, ask_any_balance("aaa", 2), each(0..20))) == "abb caa"
}

test "traits that can't all be matched at once are reported" {
  bank = bank_of("aa ab ba", all_alike, traits: letters(2))
  expect build_panel(bank, ask_any_balance("aa", 1), 0) fails Unfilled {
    obstacle: :conflicting_traits,
    ..,
  }
}

test "a search that runs out of steps says so, and blames nothing else" {
  question = Question { ..ask_any_balance("a", 3), max_steps: 2 }
  expect build_panel(bank_of("a b c d", all_alike), question, 0) fails Unfilled {
    obstacle: :out_of_steps(2, none),
    ..,
  }
}

test "lengths that are only in the same step are called a length range" {
  question = Question { answer: "light", band: Band { low: 0, high: 100 }, decoy_count: 1 }
  wide = bank_of("light lightning", words.by_spelling, traits: [words.length(5)])
  expect "{build_panel(wide, question, 0).decoys[0].reason}"
    == "55% like the answer; same length range"

  narrow = bank_of("light lightning", words.by_spelling, traits: [words.length(2)])
  expect build_panel(narrow, question, 0) fails Unfilled(unfilled)
    and "{unfilled.obstacle}" == "no possible decoy has the answer's length range"
}

// Whether "same {name}" is true of two phrases in ASCII.
fn is_same(name: Str, step: Size, a: Str, b: Str) -> Bool {
  match name {
    "length" => a.size == b.size
    "length range" => (a.size - b.size).abs() < step
    "word count" => a.words().count() == b.words().count()
    "capitalization" => (a[0] is 'A'..='Z') == (b[0] is 'A'..='Z')
    else => panic("this test doesn't know what \"{name}\" means")
  }
}

fn random_phrase(edit rng: random.Rng) -> Text {
  List.filled_by(rng.between(1, 12), _ => "{Char("abAB "[rng.below(5)])}").join("")
}

test "whatever a reason calls the same is the same, for each trait in words" {
  step = each(1..=7)
  traits = [words.length(step), words.word_count(), words.capitalization()]
  var rng = random.new(step), named = Set<Text>()
  drawn = List.filled_by(200, _ => random_phrase(edit rng))

  // A bank refuses two phrases that differ only in their spacing.
  phrases = Map.of(drawn, phrase => (phrase.words().list().join(" "), phrase)).values()
  bank = Bank(phrases, all_alike, traits: traits)
  for outcome in build_batch(bank, phrases.map(answer => ask_any_balance(answer, 5)), step) {
    :filled(panel) = outcome else continue
    for decoy in panel.decoys {
      expect decoy.reason.shared_traits.all(name => is_same(name, step, panel.answer, decoy.item))
      named.extend(decoy.reason.shared_traits)
    }
  }

  expect named.size == traits.size
}
