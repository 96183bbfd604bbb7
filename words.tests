expect by_spelling("form", "form") == 100 and by_spelling("", "") == 100
expect by_spelling("form", "farm") == 75 and by_spelling("form", "from") == 75
expect by_spelling("café", "cafe") == 75
expect by_spelling("cat", "dog") == 0 and by_spelling("", "dog") == 0

test "spelling is as alike in one direction as in the other" (a: Text, b: Text) {
  expect by_spelling(a, b) == by_spelling(b, a)
  expect (by_spelling(a, b) == 100) == (a == b)
}

fn is_shared(declared: Trait, a: Str, b: Str) -> Bool {
  declared.value_of(a) == declared.value_of(b)
}

expect is_shared(length(), "cafe\u{301}", "form") and not is_shared(length(), "for", "form")
expect is_shared(length(5), "apple", "pineapple") and not is_shared(length(5), "pear", "apple")
expect is_shared(word_count(), "give up", " put  off ") and not is_shared(word_count(), "a b", "ab")
expect is_shared(capitalization(), "Éire", "Peru") and is_shared(capitalization(), "", "iPod")
expect not is_shared(capitalization(), "Turkey", "turkey")
