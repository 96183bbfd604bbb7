// Items that a learner couldn't tell apart.

import decoys { Bank, build_panel }
import ./helpers { all_alike, ask }

test "an item is refused if it differs from an earlier one only in what can't be seen" {
  (item, twin) = each<(Str, Str)>(
    ("light", "light "),
    ("light", " light"),
    ("light", "light\r"),
    ("light", "\u{feff}light"),
    ("light", "li\u{ad}ght"),
    ("ice cream", "ice  cream"),
    ("ice cream", "ice\u{a0}cream"),
    ("caf\u{e9}", "cafe\u{301} "),
  )

  expect Bank([item, twin], all_alike) fails :duplicate_item(later) and later == twin
}

test "the items that are accepted are looked up and shown exactly as they were given" {
  bank = Bank(["light", "Light", "ice cream", "icecream", "night ", "i\u{200c}cecream"], all_alike)
  panel = build_panel(bank, ask("night ", 5), 0)
  expect panel.answer == "night " and panel.choices.sorted() == bank.items.sorted()
  expect build_panel(bank, ask("night", 5), 0) fails :unknown_item("night")
}
