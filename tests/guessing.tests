// Plays default panels as someone would who knows none of the answers.

import decoys { Band, Bank, Question, build_batch }
import random
import decoys/words

fn invent_words(seed: Int, count: Size) -> List<Text> {
  var rng = random.new(seed), invented = Set<Text>()
  while invented.size < count {
    syllables = List.filled_by(rng.between(2, 4), _ => {
      "{Char("bdklmnrst"[rng.below(9)])}{Char("aeio"[rng.below(4)])}"
    })

    invented.add(syllables.join(""))
  }

  invented.keys()
}

fn likeness(choice: Str, choices: [Text]) -> Int {
  choices.sum(other => words.by_spelling(choice, other))
}

// Chance is 25%. Any margin above 0 leaves a guesser some edge, so this allows for 45%.
test "by default, picking the choice most or least like the others is usually wrong" {
  seed = each(0..3)
  band = each(
    Band { low: 0, high: 30 },
    Band { low: 10, high: 60 },
    Band { low: 35, high: 70 },
    Band { low: 50, high: 80 },
  )

  bank = Bank(invent_words(seed, 400), words.by_spelling)
  var shown = 0, central = 0, outlying = 0
  for outcome in build_batch(bank, bank.items.map(answer => Question { answer, band }), seed) {
    :filled(panel) = outcome else continue
    shown += 1
    if panel.choices.max_by(choice => likeness(choice, panel.choices)) == panel.answer {
      central += 1
    }

    if panel.choices.min_by(choice => likeness(choice, panel.choices)) == panel.answer {
      outlying += 1
    }
  }

  expect shown >= 300
  expect 100 * central / shown <= 45
  expect 100 * outlying / shown <= 45
}

test "with length declared, guessing among the choices that share one is little better than chance" {
  seed = each(0..3)
  band = each(Band { low: 0, high: 30 }, Band { low: 10, high: 60 }, Band { low: 35, high: 70 })
  bank = Bank(invent_words(seed, 400), words.by_spelling, traits: [words.length()])
  var shown = 0, wins = 0.0
  for outcome in build_batch(bank, bank.items.map(answer => Question { answer, band }), seed) {
    :filled(panel) = outcome else continue
    shown += 1
    wins += 1.0 / F64(panel.choices.count(a => panel.choices.count(b => a.size == b.size) > 1))
  }

  expect shown >= 300
  expect 100.0 * wins / F64(shown) <= 28.0
}
