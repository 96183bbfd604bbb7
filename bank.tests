import ./words

const sizes: List<Text> = ["big", "large", "huge", "small", "tiny", "odd"]

test "sets of equivalents that share an item are merged" {
  bank = Bank(sizes, words.by_spelling, [["huge", "large"], ["small", "tiny"], ["big", "large"]])
  a = each(0..6)
  b = each(0..6)
  meanings = ["much", "much", "much", "little", "little", "odd"]
  expect bank.are_equivalent(a, b) == (meanings[a] == meanings[b])
}

test "a set of one item or none changes nothing" {
  bank = Bank(sizes, words.by_spelling, [[], ["big"], ["odd", "odd"]])
  expect bank.meanings == [0, 1, 2, 3, 4, 5]
}

test "a misspelled equivalent is refused" {
  expect Bank(sizes, words.by_spelling, [["big", "lagre"]]) fails :unknown_item("lagre")
  expect Bank(sizes, words.by_spelling, [["lagre"]]) fails :unknown_item("lagre")
}

test "an item can't be listed twice, however its accents are encoded" {
  expect Bank(["a", "b", "a"], words.by_spelling) fails :duplicate_item("a")
  expect Bank(["caf\u{e9}", "cafe\u{301}"], words.by_spelling) fails :duplicate_item(_)
  expect Bank(["Essen", "essen"], words.by_spelling).id_of("essen") == 1
}

fn said(problem: Problem) -> Text { "{problem}" }

test said {
  :duplicate_item("a")       => `"a" is listed twice`
  :unknown_item("a")         => `"a" isn't one of the bank's items`
  :not_a_choice("a")         => `"a" isn't one of the panel's choices`
  :confused_with_itself("a") => `"a" can't be confused with itself`
  :count_too_large("a")      => `a count for "a" would be more than 2^56`
}
