// Checks that an eased batch which needs all the room that its limits allow takes not much longer
// than it does with room to spare. Run it from `stet build`.

import decoys { Band, Bank, Question, ReuseLimits, build_batch }
import decoys/words
import ../test/inputs { invent_words }

data Course { item_count: Size, question_count: Size, decoy_count: Size = 3, limit: Size }

fn Course.is_eased_quickly(self, least_filled: Size) -> Bool {
  bank = Bank(invent_words(@item_count), words.by_spelling, traits: [words.length()])
  questions = bank.items[..@question_count].map(answer => Question {
    answer,
    band: Band { low: 60, high: 85 },
    eases_to: 20,
    decoy_count: @decoy_count,
  })

  start = Clock.monotonic()
  _ = build_batch(bank, questions, 1, ReuseLimits { each_item: @limit + 1 })
  middle = Clock.monotonic()
  outcomes = build_batch(bank, questions, 1, ReuseLimits { each_item: @limit })
  (roomy, tight) = (middle - start, Clock.monotonic() - middle)
  filled = outcomes.count(outcome => outcome is :filled(_))
  Console.print("{self}: {filled} filled in {tight}, and with a limit one higher {roomy}")
  filled >= least_filled and tight <= roomy * 5
}

fn main() -> u8 {
  results = [
    Course { item_count: 10_000, question_count: 3_333, limit: 1 }.is_eased_quickly(3_150),
    Course { item_count: 6_000, question_count: 6_000, limit: 3 }.is_eased_quickly(5_900),
    Course { item_count: 6_000, question_count: 3_000, decoy_count: 4, limit: 2 }.is_eased_quickly(
      2_900
    ),
  ]

  if results.all(is_quick => is_quick) { 0 } else { 1 }
}
