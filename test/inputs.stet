// Made-up items for the scripts here, the programs in slow/ and the tests in tests/.

import decoys { Percent }
import random

// Each word has two to four syllables. With fewer letters, more of them are alike.
pub fn invent_words(
  count: Size,
  seed: Int = 1,
  consonants: Str = "bdfgklmnprst",
  vowels: Str = "aeiou",
) -> List<Text> {
  var rng = random.new(seed), invented = Set<Text>()
  while invented.size < count {
    var word = ""
    for _ in 0..rng.between(2, 4) {
      word.push(consonants[rng.below(consonants.size)])
      word.push(vowels[rng.below(vowels.size)])
    }

    invented.add(word)
  }

  invented.keys()
}

// Two large families of long sentences, and four that are like few others.
pub fn phrasebook() -> List<Text> {
  families = invent_words(100).flat_map(word => [
    "Could you tell me the way to the nearest {word}, please?",
    "I am sorry, but I have lost my {word} on the train.",
  ])

  families + [
    "Could you tell me what time it is, please?",
    "I am sorry, but I do not speak the language.",
    "How much is a ticket to the coast?",
    "My room has no hot water.",
  ]
}

// A vector for each item's meaning. They're in 20 topics, and later items stray further from
// theirs.
pub fn invent_vectors(items: [Text]) -> Map<Text, List<F64>> {
  var rng = random.new(1), vectors = Map<Text, List<F64>>()
  common = noise(edit rng)
  topics = List.filled_by(20, _ => noise(edit rng))
  for at, item in items {
    own = noise(edit rng)
    spread = 0.4 + 0.9 * F64(at) / F64(items.size)
    vector = List.filled_by(768, i => 0.5 * common[i] + topics[at % 20][i] + spread * own[i])
    length = dot(vector, vector).sqrt()
    vectors[item] = vector.map(x => x / length)
  }

  vectors
}

fn noise(edit rng: random.Rng) -> List<F64> { List.filled_by(768, _ => rng.float() - 0.5) }

fn dot(a: [F64], b: [F64]) -> F64 {
  var total = 0.0
  for at, x in a { total += x * b[at] }
  total
}

pub fn by_meaning(a: Str, b: Str, vectors: Map<Text, List<F64>>) -> Percent {
  (100.0 * dot(vectors[a], vectors[b])).to_int_clamped(0, 100)
}
