// The decoys that a batch's panels have so far, and how often each item has been used.

import bitset { BitSet }
import ./bank { Bank, Id, Percent }
import ./holders { Holders }
import ./promises
import ./rules { Rules }

// The most panels of one batch in which an item may be a decoy. Being an answer doesn't count.
pub data ReuseLimits {
  // The limit for any item that `by_item` leaves out, or none for no limit.
  each_item: Size? = none,
  by_item: Map<Text, Size> = Map(),
}

internal type Plan {
  internal readonly rules: List<Rules>,
  // Each question's decoys. It has none until its panel is filled.
  internal readonly decoys: List<List<Id>>,
  internal readonly limits: List<Size?>,
  uses: List<Size>,
  internal readonly holders: Holders,
}
  claim @decoys.size == @rules.size and @uses.size == @limits.size
  claim every at, rules in @rules {
    @decoys[at].is_empty()
      or promises.is_fair(rules.bank, rules.question, rules.low, rules.answer, @decoys[at])
  }

  claim every item: Int {
    if 0 <= item < @uses.size { @uses[item] == @decoys.count(decoys => decoys.has(item)) }
  }

  claim every item, limit in @limits {
    if limit is some(most) { @uses[item] <= most }
  }

internal fn Plan.new(bank: Bank, take rules: List<Rules>, reuse: ReuseLimits) -> Plan {
  claim succeeds == every item, _ in reuse.by_item { bank.items.has(item) }
  claim if succeeds {
    identical(result.rules, old rules) and result.limits.size == bank.items.size
  }

  claim if succeeds {
    every id, item in bank.items { result.limits[id] == promises.limit_of(reuse, item) }
  }

  for item, _ in reuse.by_item { _ = bank.id_of(item) }

  Plan {
    decoys: List.filled(rules.size, List<Id>()),
    rules,
    limits: bank.items.map(item => reuse.by_item.get(item) else reuse.each_item),
    uses: List.filled(bank.items.size, Size(0)),
    holders: Holders(bank.items.size),
  }
}

// Whether an item can be used this many more times.
internal fn Plan.has_room(self, item: Id, times: Size = 1) -> Bool {
  limit = @limits[item] else return true
  @uses[item] + times <= limit
}

// How many more times an item can be used. One with no limit has as much room as can be asked for.
internal fn Plan.room(self, item: Id) -> Size {
  limit = @limits[item] else return 1 << 56
  limit - @uses[item]
}

internal fn Plan.used_up(self) -> BitSet {
  var items = BitSet.new()
  for item in 0..@uses.size {
    if not @has_room(item) { items.add(item) }
  }

  items
}

// What a question's decoys would be with one replaced.
internal fn Plan.swapped(self, at: Size, released: Id, taken: Id) -> List<Id> {
  @decoys[at].map(decoy => if decoy == released { taken } else { decoy })
}

// A filled panel keeps the band that it was filled in, so this is only for one that's still empty.
internal fn Plan.lower_band(edit self, at: Size, low: Percent) {
  require @decoys[at].is_empty()

  @rules[at] = @rules[at].at_low(low)
}

// Sets a question's decoys. Every decoy comes in through here, so a search needn't be trusted.
internal fn Plan.assign(edit self, at: Size, take decoys: List<Id>) {
  require @rules[at].is_fair(decoys)
  require decoys.all(decoy => @decoys[at].has(decoy) or @has_room(decoy))
  claim @has_terms_of(old self) and @keeps_panels_of(old self) and not @decoys[at].is_empty()

  @holders.update(at, @decoys[at], decoys, @rules[at].named)

  for done, decoy in @decoys[at] {
    invariant every item, count in @uses {
      count == (old @uses)[item] - Int(@decoys[at][..done].has(item))
    }

    @uses[decoy] -= 1
  }

  for done, decoy in decoys {
    invariant every item, count in @uses {
      count == (old @uses)[item] - Int(@decoys[at].has(item)) + Int(decoys[..done].has(item))
    }

    @uses[decoy] += 1
  }

  @decoys[at] = decoys
}

// Whether two plans are for the same questions and limits.
internal spec fn Plan.has_terms_of(self, other: Plan) -> Bool {
  identical(@rules, other.rules) and @limits == other.limits
}

// Whether two plans are for the same questions and limits, apart from the `low` of questions that
// had no panel, and every panel that was filled still is.
internal spec fn Plan.has_only_eased(self, before: Plan) -> Bool {
  @limits == before.limits and @keeps_panels_of(before) and every at, rules in before.rules {
    identical(@rules[at], rules.at_low(@rules[at].low))
      and (before.decoys[at].is_empty() or @rules[at].low == rules.low)
  }
}

// Whether every question that had a panel still has one, though its decoys may have changed.
internal spec fn Plan.keeps_panels_of(self, before: Plan) -> Bool {
  @decoys.size == before.decoys.size
    and every at, decoys in before.decoys { decoys.is_empty() or not @decoys[at].is_empty() }
}
