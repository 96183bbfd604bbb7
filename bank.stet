// The items that panels are drawn from, and all that's known about them.

part learning

import graph
import json { Json }
import unicode
import ./column { Column }
import ./panel { Panel }

// How alike two items are, from 0 for nothing in common to 100 for indistinguishable. Whole numbers
// keep the comparisons at the edge of a band exact.
pub type Percent = Int where 0 <= it <= 100

// An item's position in the list that its bank was made from.
pub type Id = Size

// Something that a learner can see without knowing the answer, such as an item's length. Two items
// share the trait if `value_of` gives them the same text.
pub data Trait { name: Text, value_of: fn(Str) -> Text }

// A mistake in what the caller passed.
pub type Problem =
  | duplicate_item(Text)
  | unknown_item(Text)
  | not_a_choice(Text)
  | confused_with_itself(Text)
  | count_too_large(Text)

pub Problem is Shown {
  fn text(self) -> Text {
    match self {
      :duplicate_item(item) => "\"{item}\" is listed twice"
      :unknown_item(item) => "\"{item}\" isn't one of the bank's items"
      :not_a_choice(item) => "\"{item}\" isn't one of the panel's choices"
      :confused_with_itself(item) => "\"{item}\" can't be confused with itself"
      :count_too_large(item) => "a count for \"{item}\" would be more than 2^56"
    }
  }
}

pub type Bank {
  pub readonly items: List<Text>,
  ids: Map<Text, Id>,
  similarity_of: fn(Str, Str) -> Percent,
  // Two items are equivalent if they have the same number here.
  meanings: List<Size>,
  internal readonly traits: List<Column>,
  // The key is an answer and then a decoy.
  confusions: Map<(Id, Id), Counts> = Map(),
} where meanings.size == items.size
  claim is_index_of(@ids, @items)

spec fn is_index_of(ids: Map<Text, Id>, items: [Text]) -> Bool {
  (every id, item in items { ids.get(item) == id })
    and every item, id in ids { id < items.size and items[id] == item }
}

// Sets of equivalents that share an item are merged. One that names an unknown item is refused,
// since a misspelled synonym would otherwise turn up as a decoy.
pub fn Bank.new(
  take items: List<Text>,
  take similarity: fn(Str, Str) -> Percent,
  equivalents: [List<Text>] = [],
  traits: [Trait] = [],
) -> Bank fails Problem {
  claim if succeeds {
    result.items == old items and result.traits.size == traits.size
  }

  // Every other claim about similarity goes by `Bank.similarity`, and only this ties that to the
  // caller's function. The prover calls it "empty", but it's refused if the bank keeps another
  // function, or passes the two items in the wrong order.
  claim if succeeds {
    every a, answer in result.items {
      every b, other in result.items { result.similarity(a, b) == similarity(answer, other) }
    }
  }

  claim if succeeds {
    every at, declared in traits {
      result.traits[at].name == declared.name and every a, item in result.items {
        every b, other in result.items {
          result.traits[at].has_same_value(a, b)
            == (declared.value_of(item) == declared.value_of(other))
        }
      }
    }
  }

  claim if succeeds { result.confusions.is_empty() }

  claim if succeeds {
    every set in equivalents {
      every item in set {
        result.has_same_meaning(result.position(set[0]), result.position(item))
      }
    }
  }

  // Nothing else is equivalent: wherever the items can be divided without splitting a set, the
  // two sides differ in meaning.
  claim if succeeds {
    every side: Set<Text> {
      if splits_no_set(side, equivalents) { divides_meanings(side, result.ids, result.meanings) }
    }
  }

  claim succeeds
    == (all_look_different(items) and every set in equivalents {
      every item in set { items.has(item) }
    })

  ids = index_items(items)
  meanings = group_meanings(ids, items.size, equivalents)
  columns = traits.map(declared => Column(declared, items))
  Bank { items, ids, similarity_of: similarity, meanings, traits: columns }
}

fn index_items(items: [Text]) -> Map<Text, Id> {
  claim if succeeds { is_index_of(result, items) }
  claim succeeds == all_look_different(items)

  var ids = Map<Text, Id>(), seen = Set<Text>()
  for id, item in items {
    invariant all_look_different(items[..id])
    invariant every form: Text {
      seen.has(form) == any earlier in items[..id] { appearance(earlier) == form }
    }

    invariant is_index_of(ids, items[..id])

    if ids.has(item) or not seen.add(appearance(item)) { fail Problem.duplicate_item(item) }
    ids[item] = id
  }

  ids
}

// Two items with the same appearance would look like one choice shown twice. Accents are composed
// last, since an invisible character can keep one from its letter.
fn appearance(item: Str) -> Text {
  var visible = ""
  for character in item.chars {
    if not is_invisible(character) { visible.push_char(character) }
  }

  unicode.nfc(unicode.words(visible).join(" "))
}

// The joiners U+200C and U+200D aren't among these, since they change how their neighbors are
// drawn.
fn is_invisible(character: Char) -> Bool {
  character is '\u{ad}' | '\u{200b}' | '\u{200e}' | '\u{200f}' | '\u{2060}' | '\u{feff}'
}

spec fn all_look_different(items: [Text]) -> Bool {
  every i in 0..items.size {
    every j in 0..i { appearance(items[i]) != appearance(items[j]) }
  }
}

fn group_meanings(ids: Map<Text, Id>, item_count: Size, equivalents: [List<Text>]) -> List<Size> {
  proved require every _, id in ids { id < item_count }
  proved require every a, a_id in ids {
    every b, b_id in ids { a == b or a_id != b_id }
  }

  claim succeeds == every set in equivalents {
    every item in set { ids.has(item) }
  }

  claim if succeeds { result.size == item_count }
  claim if succeeds {
    every set in equivalents {
      every item in set { ids.has(item) and result[ids[item]] == result[ids[set[0]]] }
    }
  }

  claim if succeeds {
    every side: Set<Text> {
      if splits_no_set(side, equivalents) { divides_meanings(side, ids, result) }
    }
  }

  var groups = graph.UnionFind.new()
  for done, set in equivalents {
    for at, item in set {
      invariant every earlier in equivalents[..done] { is_joined(groups, ids, earlier) }
      invariant is_joined(groups, ids, set[..at])
      invariant every side: Set<Text> {
        if splits_no_set(side, equivalents) { divides_groups(side, ids, groups) }
      }

      _ = groups.union(look_up(ids, set[0]), look_up(ids, item))
    }
  }

  groups.labels(item_count)
}

spec fn is_joined(groups: graph.UnionFind, ids: Map<Text, Id>, set: [Text]) -> Bool {
  every item in set {
    ids.has(item)
      and ids.has(set[0])
      and groups.smallest_in_set(ids[item]) == groups.smallest_in_set(ids[set[0]])
  }
}

spec fn splits_no_set(side: Set<Text>, equivalents: [List<Text>]) -> Bool {
  every set in equivalents {
    every item in set { side.has(item) == side.has(set[0]) }
  }
}

spec fn divides_meanings(side: Set<Text>, ids: Map<Text, Id>, meanings: [Size]) -> Bool {
  every a, a_id in ids {
    every b, b_id in ids {
      side.has(a) == side.has(b) or meanings.get(a_id) != meanings.get(b_id)
    }
  }
}

spec fn divides_groups(side: Set<Text>, ids: Map<Text, Id>, groups: graph.UnionFind) -> Bool {
  every a, a_id in ids {
    every b, b_id in ids {
      side.has(a) == side.has(b) or groups.smallest_in_set(a_id) != groups.smallest_in_set(b_id)
    }
  }
}

fn look_up(ids: Map<Text, Id>, item: Str) -> Id {
  ids.get(item) else fail Problem.unknown_item(item)
}

pub fn Bank.has(self, item: Str) -> Bool { @ids.has(item) }

internal fn Bank.id_of(self, item: Str) -> Id { look_up(@ids, item) }

internal fn Bank.similarity(self, a: Id, b: Id) -> Percent { @similarity_of(@items[a], @items[b]) }

// Every item is equivalent to itself.
internal fn Bank.are_equivalent(self, a: Id, b: Id) -> Bool { @meanings[a] == @meanings[b] }

// The most of these items that could be in one panel, if that's fewer than `enough`.
internal fn Bank.count_meanings(self, items: [Id], enough: Size) -> Size {
  var seen = Set<Size>()
  for item in items {
    if seen.size == enough { break }
    seen.add(@meanings[item])
  }

  seen.size
}

// The terms that claims use for a bank. An unknown item's position is -1.

internal spec fn Bank.position(self, item: Str) -> Int { @ids.get(item) else -1 }

internal spec fn Bank.has_same_meaning(self, a: Int, b: Int) -> Bool {
  @meanings.get(a) == @meanings.get(b)
}
