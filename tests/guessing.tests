// Plays default panels as someone would who knows none of the answers.

import decoys { Band, Bank, Question, build_batch }
import decoys/words
import ../test/inputs { invent_words }

fn vocabulary(seed: Int) -> List<Text> { invent_words(400, seed, "bdklmnrst", "aeio") }

fn likeness(choice: Str, choices: [Text]) -> Int {
  choices.sum(other => words.by_spelling(choice, other))
}

// Chance is 25%. Any margin above 0 leaves a guesser some edge, so this allows for 45%.
test "by default, picking the choice most or least like the others is usually wrong" {
  seed = each(0..3)
  band = each(
    Band { low: 0, high: 30 },
    Band { low: 10, high: 60 },
    Band { low: 35, high: 70 },
    Band { low: 50, high: 80 },
  )

  bank = Bank(vocabulary(seed), words.by_spelling)
  var shown = 0, central = 0, outlying = 0
  for outcome in build_batch(bank, bank.items.map(answer => Question { answer, band }), seed) {
    :filled(panel) = outcome else continue
    shown += 1
    if panel.choices.max_by(choice => likeness(choice, panel.choices)) == panel.answer {
      central += 1
    }

    if panel.choices.min_by(choice => likeness(choice, panel.choices)) == panel.answer {
      outlying += 1
    }
  }

  expect shown >= 300
  expect 100 * central / shown <= 45
  expect 100 * outlying / shown <= 45
}

test "with length declared, guessing among the choices that share one is little better than chance" {
  seed = each(0..3)
  band = each(Band { low: 0, high: 30 }, Band { low: 10, high: 60 }, Band { low: 35, high: 70 })
  bank = Bank(vocabulary(seed), words.by_spelling, traits: [words.length()])
  var shown = 0, wins = 0.0
  for outcome in build_batch(bank, bank.items.map(answer => Question { answer, band }), seed) {
    :filled(panel) = outcome else continue
    shown += 1
    wins += 1.0 / F64(panel.choices.count(a => panel.choices.count(b => a.size == b.size) > 1))
  }

  expect shown >= 300
  expect 100.0 * wins / F64(shown) <= 28.0
}
