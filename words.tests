expect by_spelling("form", "form") == 100 and by_spelling("", "") == 100
expect by_spelling("form", "farm") == 75 and by_spelling("form", "from") == 75
expect by_spelling("café", "cafe") == 75
expect by_spelling("cat", "dog") == 0 and by_spelling("", "dog") == 0

test "spelling is as alike in one direction as in the other" (a: Text, b: Text) {
  expect by_spelling(a, b) == by_spelling(b, a)
  expect (by_spelling(a, b) == 100) == (a == b)
}
