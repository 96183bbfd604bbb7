// Which of a bank's items share a trait.

import ./bank { Id, Trait }

// An item's kind is a number below `kind_count` that stands for its value of the trait.
internal type Column { internal readonly name: Text, kinds: List<Size>, kind_count: Size }

internal fn Column.new(declared: Trait, items: [Text]) -> Column {
  values = items.map(item => declared.value_of(item))
  (kinds, kind_count) = number_values(values)
  Column { name: declared.name, kinds, kind_count }
}

// Returns a number for each value, and how many numbers there are.
fn number_values(values: [Text]) -> (List<Size>, Size) {
  claim result.0.size == values.size
  claim every a, value in values {
    every b, other in values { (result.0[a] == result.0[b]) == (value == other) }
  }

  var numbers = Map<Text, Size>(), kinds = List<Size>()
  for done, value in values {
    invariant kinds.size == done and every at, kind in kinds { numbers.get(values[at]) == kind }
    invariant every _, kind in numbers { kind < numbers.size }
    invariant every a, a_kind in numbers {
      every b, b_kind in numbers { a == b or a_kind != b_kind }
    }

    kinds.push(numbers.get_or_insert(value, numbers.size))
  }

  (kinds, numbers.size)
}

internal fn Column.kind_of(self, item: Id) -> Size { @kinds[item] }

internal fn Column.is_shared(self, a: Id, b: Id) -> Bool { @kind_of(a) == @kind_of(b) }

// How many of these items are of each kind.
internal fn Column.count_kinds(self, items: [Id]) -> List<Size> {
  var counts = List.filled(@kind_count, Size(0))
  for item in items { counts[@kind_of(item)] += 1 }
  counts
}

// The term that claims use for `is_shared`. `Bank.new` ties it to the caller's trait.
internal spec fn Column.has_same_value(self, a: Int, b: Int) -> Bool {
  @kinds.get(a) == @kinds.get(b)
}
