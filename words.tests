expect by_spelling("form", "form") == 100 and by_spelling("", "") == 100
expect by_spelling("form", "farm") == 75 and by_spelling("form", "from") == 75
expect by_spelling("café", "cafe") == 75
expect by_spelling("cat", "dog") == 0 and by_spelling("", "dog") == 0

test "spelling is as alike in one direction as in the other" (a: Text, b: Text) {
  expect by_spelling(a, b) == by_spelling(b, a)
  expect (by_spelling(a, b) == 100) == (unicode.nfc(a) == unicode.nfc(b))
}

fn slow_edits(a: Str, b: Str) -> Int {
  if a.is_empty() or b.is_empty() { return a.size + b.size }

  var ways: List<Int> = [
    slow_edits(a[1..], b) + 1,
    slow_edits(a, b[1..]) + 1,
    slow_edits(a[1..], b[1..]) + Int(a[0] != b[0]),
  ]

  if a.size > 1 and b.size > 1 and a[0] == b[1] and a[1] == b[0] {
    ways.push(slow_edits(a[2..], b[2..]) + 1)
  }

  ways.min() else panic("there are three")
}

test "edits are counted as trying every way would, for all short words of three letters" {
  var all: List<Text> = [""]
  for _ in 0..4 {
    all = [""] + all.flat_map(word => ["a", "b", "c"].map(letter => word + letter))
  }

  for a in all {
    for b in all { expect count_edits(a.bytes, b.bytes) == slow_edits(a, b) }
  }
}

fn is_shared(declared: Trait, a: Str, b: Str) -> Bool {
  declared.value_of(a) == declared.value_of(b)
}

expect is_shared(length(), "cafe\u{301}", "form") and not is_shared(length(), "for", "form")
expect is_shared(length(5), "apple", "pineapple") and not is_shared(length(5), "pear", "apple")
expect is_shared(word_count(), "give up", " put  off ") and not is_shared(word_count(), "a b", "ab")
expect is_shared(word_count(), "give up", "put\u{a0}off")
expect is_shared(capitalization(), "Éire", "Peru") and is_shared(capitalization(), "", "iPod")
expect not is_shared(capitalization(), "Turkey", "turkey")

test "a word is as like the answer when its accents are separate characters" {
  expect by_spelling("\u{e9}t\u{e9}", "\u{e9}t\u{e9}s") == 75
  expect by_spelling("\u{e9}t\u{e9}", "e\u{301}te\u{301}s") == 75
}

test "no measure can tell two encodings of a word apart" {
  traits = [length(), word_count(), capitalization()]
  for code in 0..0x3_0000 {
    letter = Char.of(u32(code)) else continue
    word = "{letter}ab"
    if unicode.nfd(word) == word { continue }

    for encoded in [unicode.nfd(word), unicode.nfc(word)] {
      expect by_spelling(encoded, "ab") == by_spelling(word, "ab")
      expect by_spelling(word, encoded) == 100 and by_spelling(encoded, word) == 100
      expect traits.all(declared => is_shared(declared, encoded, word))
    }
  }
}
