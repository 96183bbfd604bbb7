// A function that's passed in is proved only for the functions that the package itself passes. So
// this passes ones that read their answers from tables, which can stand for any similarity and any
// traits on a bank's items. Nothing calls it.

import ./bank { Bank, Percent, Problem, Trait }
import ./decoys

pub fn bank_from_tables(
  take items: List<Text>,
  take similarities: Map<Text, Map<Text, Percent>>,
  equivalents: [List<Text>],
  traits: Map<Text, Map<Text, Text>>,
) -> Bank fails Problem {
  declared = traits.map((name, values) => Trait { name, value_of: value_in(_, values) })
  Bank(items, similarity_in(_, _, similarities), equivalents, declared)
}

fn similarity_in(a: Str, b: Str, rows: Map<Text, Map<Text, Percent>>) -> Percent {
  row = rows.get(a) else return 0
  row.get(b) else 0
}

fn value_in(item: Str, values: Map<Text, Text>) -> Text { values.get(item) else "" }
