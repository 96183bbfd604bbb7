# Reviews

## 2027-01-09, at 1f36845
One bug, which is about time. No wrong answer and no panic turned up.

### What I tried
- 160,000 small batches against a brute-force model of my own. They mixed named decoys, easing,
  limits, traits, equivalents, confusions, lopsided similarities, ties, few steps and extreme seeds.
  Every panel was fair and came back the same from JSON, and no obstacle denied a panel that existed,
  apart from the gap that README.md gives for `:reuse_limit`.
- 15,000 of those with nothing named gave the same output as the program did before the ticket.
- Up to 19,000 real words, with and without naming, easing and limits, with 2 to 15 decoys, and
  respelled with accents and in four other scripts. Empty items, emoji, and the largest counts.
- README.md's example, from a new project that added the package.

"Real words" are the commonest lower-case words in the comments of Python's and Go's standard
libraries. Times are from an optimized build, with up to four runs at once on four cores.

### Bug: an eased batch takes minutes when it comes near its reuse limits, without exceeding them
**Input.** The bank is `invent_words(10_000)` from test/large.stet, with `words.by_spelling` and
`words.length()`. Ask for each of its first 3,333 items, in the band 60 to 85 with `eases_to: 20`.
The seed is 1 and `each_item` is 1. That's 9,999 decoys from 10,000 items. It took **124 s**.

Real words are worse, and are slow even with room to spare. These have the same band and easing:

| Bank | Questions | `each_item` | Time | With `max_steps: 200` | With a limit one higher |
|-|-|-|-|-|-|
| 10,000 invented | 3,333 | 1 | 124 s, 3,190 filled | 15 s, 3,182 filled | 7 s |
| 5,000 real | 4,800 | 3 | 130 s, 4,798 filled | 18 s, 4,797 filled | |
| 5,000 real | 5,000 | 3 | 319 s, 4,986 filled | 28 s, 4,973 filled | 7 s |

With seed 2, the last two took 95 s and 326 s.

**The right answer** is much the same panels in seconds. Asking for every word once, with each a
decoy at most three times, is an ordinary way to balance a course. README.md and NOTES.md warn of
minutes only for a batch that asks for thousands of panels more than its limits allow, and none of
these asks for more. The runs with 200 steps fill all but 0.3% as many, though they ease up to 90 more.

### For the owner to decide
These follow the rules as they're written, but could hurt a user.
1. **A named decoy can point to the answer.** Over 2,500 real words, I named a near spelling of each
   of 1,500 answers. Guessing one of the two choices that are most alike was then right 47% of the
   time in the band 35 to 70, and 50% in 0 to 30. With nothing named it was 28% and 24%. In 60 to 85
   it went from 23% to 35%. README.md doesn't warn that naming in an easier band makes a coin toss.
2. **Putting a naming question first doesn't keep its decoy if it has to ease,** though README.md
   advises that order. Take the bank 10, 12, 50, 62, alike as in TICKET.md, the band 90 to 100 and a
   limit of 1. Ask for 50 with two decoys, `margin: 100` and `eases_to: 80`, naming 10. Then ask for
   12 with one decoy. The second gets 10, and the first gets `:reuse_limit`. Alone, it's filled.
3. **With many decoys, easing takes minutes even with no limits,** where NOTES.md says that 1,000
   questions take seconds. With 15 decoys, 100 questions over 19,000 real words, easing from 60 to
   20, took 79 s. With `max_steps: 500` they were all filled in 2 s. README.md warns only of nine.
4. **Another capitalization of the answer can be a decoy.** With "light" and "Light" in a bank, one is
   offered as wrong for the other, as `80% like the answer`, unless they're declared equivalent.
5. **Merged equivalents can refuse a good named decoy.** Given right/correct and right/starboard,
   naming "correct" for "starboard" is refused, since it "means the same as the answer".
6. **`:reuse_limit` can stop a question that rebuilding earlier panels would fill.** That was so for
   about 1 in 160 of those obstacles in the small batches, and never where only bands mattered.

## 2027-01-09, a second look, at 4d2b3ed
One more bug, also about time. No wrong answer and no panic turned up. The code hasn't changed since
the review above, so its bug stands.

### What I tried
- Items that cost more to compare: 4,500 real sentences, a phrasebook, and made-up meaning vectors.
- Up to six traits at once over 16,000 real words, with 1 to 4 decoys, and guessing by traits.
- 300 rounds of drilling, with each panel saved as JSON, and the history reloaded into a new bank
  every 50 rounds. The new bank always gave the same batch. Counts of 2^56 were refused cleanly.
- The shuffling, over 16,000 seeds. It was even, with no tie between neighboring seeds or questions.
- Limits without easing, 10,000 banned items, one answer asked 500 times, and one test for a class
  of 30. None took over 13 s.
- Eight tasks building from one bank, and `stet release` of the package and of a program that uses it.

Real words and sentences are from the comments and docstrings of Python's standard library. Times are
from an optimized build, with up to four runs at once on four cores.

### Bug: easing by meaning takes minutes, with no limits and only four decoys
**Input.** The items are `invent_words(1_000)` from test/large.stet, in 20 topics. The similarity is
README.md's `by_meaning(_, _, vectors)`: 100 times the dot product, clamped to 0 to 100. Its vectors are:

```stet
fn noise(edit rng: random.Rng) -> List<F64> { List.filled_by(768, _ => rng.float() - 0.5) }

var rng = random.new(1), vectors = Map<Text, List<F64>>()
common = noise(edit rng)
topics = List.filled_by(20, _ => noise(edit rng))
for at, item in items {
  own = noise(edit rng)
  spread = 0.4 + 0.9 * F64(at) / 1000.0
  vector = List.filled_by(768, i => 0.5 * common[i] + topics[at % 20][i] + spread * own[i])
  var squares = 0.0
  for x in vector { squares += x * x }
  vectors[item] = vector.map(x => x / squares.sqrt())
}
```
Ask for every item, in the band 70 to 90 with `eases_to: 20` and four decoys. The seed is 1, and there
are no traits or limits. It took **178 s**, and 173 s with vectors from another seed.

**The right answer** is the same panels in seconds. A caller who first puts every pair's similarity in
a table gets identical outcomes in 8 s, counting the time to fill it. README.md gives 4 seconds for
1,000 eased questions by spelling, and apart from limits, warns only of "many decoys", such as nine.

| Bank | Decoys | Time | From a table |
|-|-|-|-|
| 1,000 vectors | 3 | 19 s | 1 s |
| 1,000 vectors | 4 | 178 s | 8 s |
| 1,000 vectors | 5 | stopped after 500 s | 29 s |
| 204 sentences | 3 | 13 s | 0.3 s |
| 204 sentences | 4 | 29 s | 0.4 s |

The last two use `words.by_spelling`, easing from the band 60 to 85 down to 20. Each W of
`invent_words(100)` is put in "Could you tell me the way to the nearest W, please?" and in "I am sorry,
but I have lost my W on the train.". The other four are one-offs, such as "Could you tell me what time
it is, please?". Real docstrings, which have few such families, never took over 9 s. I had no real
meaning vectors to try.

### For the owner to decide
These follow the rules as they're written, but could hurt a user.
1. **Declaring a trait makes the decoys point to the answer.** The answer always has a partner with
   its value, and most decoys don't. Over 2,500 real words with `words.length()`, as in README.md's
   example, guessing among the choices that share a length was right 46% of the time in the band 0 to
   30, 42% in 35 to 70, and 36% in 60 to 85. With no trait declared, the same guess won 21 to 25%.
   `balances_traits` was on. README.md gives only the 30% for guessing by similarity.
2. **Learning freezes a question's decoys, on mistakes that mean nothing.** One pick puts a decoy ahead
   of all that were never picked, and takes 97 passes to wear off. I drilled 100 of 2,500 real words in
   the band 35 to 70, with a new seed each round, and a learner who guesses at random one time in five.
   In rounds 101 to 150, a question showed 3.5 different decoys on average. With no learning, 50 rounds
   show 63. So the choices can be memorized, and a decoy that would really fool people isn't tried.
3. **A decoy can look just like the answer.** Add "light " to 2,500 real words, and ask for "light" in
   the band 60 to 85. Both are among the choices for 23 seeds in 100. A carriage return, a soft hyphen
   or a byte order mark does the same, and merged word lists often have those. The bank refuses two
   encodings of one accent for this very reason.
