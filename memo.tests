fn lopsided(a: Str, b: Str) -> Percent { ((a.to_int() else 0) * 7 + (b.to_int() else 0) * 3) % 101 }

test "a memo gives the bank's similarities, in both directions, before and after it fills up" {
  bank = Bank(List.filled_by(400, n => "{n}"), lopsided)
  expect bank.items.size * bank.items.size > max_pairs

  var memo = Memo(bank)
  for a in 0..bank.items.size {
    for b in 0..bank.items.size {
      for (first, second) in [(a, b), (b, a), (a, b)] {
        expect memo.compare(first, second)
          == (bank.similarity(first, second), bank.similarity(second, first))
      }
    }
  }
}
