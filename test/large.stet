// Builds batches the size of a whole course, and checks that nearly every panel is filled, and
// that neither easing a batch nor finding it full takes much longer than filling it.

import decoys { Band, Bank, Question, ReuseLimits, build_batch }
import decoys/words
import ./inputs { invent_words }

// Returns how many panels were filled, when no word may be a decoy twice.
fn fill(item_count: Size, question_count: Size, decoy_count: Size) -> Int {
  bank = Bank(invent_words(item_count), words.by_spelling, traits: [words.length()])
  band = Band { low: 35, high: 70 }
  questions = bank.items[..question_count].map(answer => Question { answer, band, decoy_count })

  start = Clock.monotonic()
  var filled = 0, used = Set<Text>()
  for outcome in build_batch(bank, questions, 1, ReuseLimits { each_item: 1 }) {
    :filled(panel) = outcome else continue
    filled += 1
    if not panel.decoys.all(decoy => used.add(decoy.item)) { panic("a decoy was used twice") }
  }

  elapsed = Clock.monotonic() - start
  Console.print("{item_count} items, {filled} of {question_count} panels filled in {elapsed}")
  filled
}

fn time_batch(bank: Bank, reuse: ReuseLimits) -> Duration {
  questions = bank.items.map(answer => Question { answer, band: Band { low: 10, high: 60 } })
  start = Clock.monotonic()
  _ = build_batch(bank, questions, 1, reuse)
  Clock.monotonic() - start
}

// Two thirds of these questions can't be filled, though there's always room in the words that fit
// no band, and in the two that are left over.
fn is_quick_when_full() -> Bool {
  bank = Bank(invent_words(3_002) + ["xx", "yyy", "zzzz"], words.by_spelling)
  unlimited = time_batch(bank, ReuseLimits {})
  limited = time_batch(bank, ReuseLimits { each_item: 1 })
  Console.print("{bank.items.size} questions took {limited} with limits, and {unlimited} without")
  limited <= unlimited * 6
}

// Hardly any of these can be filled in its own band, and most come down by 10 points or more.
fn is_quick_to_ease() -> Bool {
  bank = Bank(invent_words(20_000), words.by_spelling, traits: [words.length()])
  fixed = bank.items[..1_000].map(answer => Question { answer, band: Band { low: 85, high: 100 } })
  start = Clock.monotonic()
  _ = build_batch(bank, fixed, 1)
  middle = Clock.monotonic()
  outcomes = build_batch(bank, fixed.map(question => Question { ..question, eases_to: 0 }), 1)
  (without, with_easing) = (middle - start, Clock.monotonic() - middle)
  Console.print("{fixed.size} questions took {with_easing} with easing, and {without} without")
  outcomes.all(outcome => outcome is :filled(_)) and with_easing <= without * 6
}

// Each word is named by two questions, and has room for one. By then, many have been picked for
// earlier panels, which have to swap them away.
fn gives_named_decoys() -> Bool {
  bank = Bank(invent_words(20_000), words.by_spelling, traits: [words.length()])
  questions = List.filled_by(1_000, at => Question {
    answer: bank.items[at],
    band: Band { low: 35, high: 70 },
    includes: bank.items[1_000 + at / 2],
    eases_to: 30,
  })

  start = Clock.monotonic()
  var filled = 0
  for at, outcome in build_batch(bank, questions, 1, ReuseLimits { each_item: 1 }) {
    :filled(panel) = outcome else continue
    filled += 1
    if not panel.decoys.any(decoy => decoy.item == questions[at].includes) { return false }
  }

  elapsed = Clock.monotonic() - start
  Console.print("{filled} of {questions.size} questions got their named decoy in {elapsed}")
  filled == 500
}

fn main() -> u8 {
  is_roomy_filled = fill(20_000, 1_000, 3) == 1_000
  is_wide_filled = fill(5_000, 200, 9) >= 195

  // Here every word is needed, and then there are none left for the other questions.
  is_tight_filled = fill(1_500, 1_500, 3) >= 495
  are_filled = is_roomy_filled and is_wide_filled and is_tight_filled and gives_named_decoys()
  if are_filled and is_quick_when_full() and is_quick_to_ease() { 0 } else { 1 }
}
