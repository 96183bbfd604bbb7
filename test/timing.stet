// Times a batch against the same one with its similarity in a table, for test/ and slow/.

import decoys { Band, Bank, Percent, Question, ReuseLimits, build_batch }

fn from_table(a: Str, b: Str, rows: Map<Text, Map<Text, Percent>>) -> Percent { rows[a][b] }

// Asks for every item, as `shape` says.
pub fn is_near_table(
  title: Str,
  items: List<Text>,
  take similarity: fn(Str, Str) -> Percent,
  shape: Question,
  reuse: ReuseLimits = ReuseLimits {},
) -> Bool {
  questions = items.map(answer => Question { ..shape, answer })
  start = Clock.monotonic()
  rows = Map.of(items, a => (a, Map.of(items, b => (b, similarity(a, b)))))
  expected = build_batch(Bank(items, from_table(_, _, rows)), questions, 1, reuse)
  middle = Clock.monotonic()
  outcomes = build_batch(Bank(items, similarity), questions, 1, reuse)
  (tabled, direct) = (middle - start, Clock.monotonic() - middle)
  Console.print("{title} took {direct}, and {tabled} from a table")
  outcomes == expected and direct <= tabled * 6
}

pub fn easing(low: Percent, high: Percent, decoy_count: Size) -> Question {
  Question { answer: "", band: Band { low, high }, eases_to: 20, decoy_count }
}
