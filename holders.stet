// For each item, the questions whose panels have it as a decoy and could give it up.

import ./bank { Id }

internal type Holders { by_item: List<List<Size>> }

internal fn Holders.new(item_count: Size) -> Holders {
  Holders { by_item: List.filled(item_count, List<Size>()) }
}

// These are in the order of the questions.
internal fn Holders.of(self, item: Id) -> [Size] { @by_item[item] }

// Notes that a question's decoys have changed. A panel never gives up the one that it `named`.
internal fn Holders.update(edit self, at: Size, before: [Id], after: [Id], named: Id?) {
  for decoy in before { @by_item[decoy].retain(holder => holder != at) }
  for decoy in after {
    if decoy == named { continue }

    edit holders = @by_item[decoy]
    holders.insert(holders.partition_point(holder => holder < at), at)
  }
}
