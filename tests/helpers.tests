import decoys { Band, Bank, Outcome, Panel, Percent, Question, ReuseLimits, Trait, build_batch }

// Items whose names end in a number are as alike as their numbers are close.
pub fn by_number(a: Str, b: Str) -> Percent { max(100 - (number_in(a) - number_in(b)).abs(), 0) }

fn number_in(item: Str) -> Int {
  item.trim_chars(ascii_set_where(c => not c.is_digit())).to_int() else panic("it has a number")
}

pub fn all_alike(_a: Str, _b: Str) -> Percent { 50 }

pub fn bank_of(
  items: Str,
  take similarity: fn(Str, Str) -> Percent,
  equivalents: [Str] = [],
  traits: [Trait] = [],
) -> Bank {
  Bank(split(items), similarity, equivalents.map(set => split(set)), traits)
}

fn split(items: Str) -> List<Text> { items.words().map(item => "{item}") }

// A question that any balance satisfies, so that a test can look at one rule at a time.
pub fn ask_any_balance(
  answer: Str,
  decoy_count: Size,
  low: Percent = 0,
  high: Percent = 100,
) -> Question {
  Question { answer, band: Band { low, high }, decoy_count, margin: 100, balances_traits: false }
}

// A question with the widest band, and the defaults for all else.
pub fn ask_default_balance(answer: Str, decoy_count: Size = 3) -> Question {
  Question { answer, band: Band { low: 0, high: 100 }, decoy_count }
}

// A panel's decoys, sorted and joined by spaces.
pub fn decoys_in(panel: Panel) -> Text { panel.decoys.map(decoy => decoy.item).sorted().join(" ") }

// What `summarize` says of a lone question.
pub fn said(bank: Bank, question: Question, seed: Int) -> Text {
  said_with_limit(bank, [question], seed, none)[0]
}

pub fn said_with_limit(
  bank: Bank,
  questions: [Question],
  seed: Int,
  each_item: Size? = 1,
) -> List<Text> {
  summarize(build_batch(bank, questions, seed, ReuseLimits { each_item }))
}

// Each panel's decoys and any easing, or why there's no panel.
pub fn summarize(outcomes: [Outcome]) -> List<Text> {
  outcomes.map(outcome => match outcome {
    :filled(panel) if panel.easing is some(easing) => "{decoys_in(panel)}, {easing}"
    :filled(panel) => decoys_in(panel)
    :unfilled(unfilled) => "{unfilled}"
  })
}

// Traits that are an item's first, second and later letters, and are named "letter 0" and so on.
pub fn letters(count: Size) -> List<Trait> {
  List.filled_by(count, at => Trait { name: "letter {at}", value_of: letter(_, at) })
}

fn letter(item: Str, at: Int) -> Text { item[at..at + 1] }

pub fn lettered(items: Str) -> Bank {
  bank_of(items, by_number, traits: [Trait { name: "letter", value_of: letter(_, 0) }])
}

// The items "0" up to size - 1, which are all equally alike.
pub fn flat_bank(size: Size, traits: [Trait] = []) -> Bank {
  Bank(List.filled_by(size, n => "{n}"), all_alike, traits: traits)
}
