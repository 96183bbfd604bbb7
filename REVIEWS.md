# Reviews

## 2027-01-09, at 1f36845
One bug, which is about time. No wrong answer and no panic turned up.

### What I tried
- 160,000 small batches against a brute-force model of my own. They mixed named decoys, easing,
  limits, traits, equivalents, confusions, lopsided similarities, ties, few steps and extreme seeds.
  Every panel was fair and came back the same from JSON, and no obstacle denied a panel that existed,
  apart from the gap that README.md gives for `:reuse_limit`.
- 15,000 of those with nothing named gave the same output as the program did before the ticket.
- Up to 19,000 real words, with and without naming, easing and limits, with 2 to 15 decoys, and
  respelled with accents and in four other scripts. Empty items, emoji, and the largest counts.
- README.md's example, from a new project that added the package.

"Real words" are the commonest lower-case words in the comments of Python's and Go's standard
libraries. Times are from an optimized build, with up to four runs at once on four cores.

### Bug: an eased batch takes minutes when it comes near its reuse limits, without exceeding them
**Input.** The bank is `invent_words(10_000)` from test/large.stet, with `words.by_spelling` and
`words.length()`. Ask for each of its first 3,333 items, in the band 60 to 85 with `eases_to: 20`.
The seed is 1 and `each_item` is 1. That's 9,999 decoys from 10,000 items. It took **124 s**.

Real words are worse, and are slow even with room to spare. These have the same band and easing:

| Bank | Questions | `each_item` | Time | With `max_steps: 200` | With a limit one higher |
|-|-|-|-|-|-|
| 10,000 invented | 3,333 | 1 | 124 s, 3,190 filled | 15 s, 3,182 filled | 7 s |
| 5,000 real | 4,800 | 3 | 130 s, 4,798 filled | 18 s, 4,797 filled | |
| 5,000 real | 5,000 | 3 | 319 s, 4,986 filled | 28 s, 4,973 filled | 7 s |

With seed 2, the last two took 95 s and 326 s.

**The right answer** is much the same panels in seconds. Asking for every word once, with each a
decoy at most three times, is an ordinary way to balance a course. README.md and NOTES.md warn of
minutes only for a batch that asks for thousands of panels more than its limits allow, and none of
these asks for more. The runs with 200 steps fill all but 0.3% as many, though they ease up to 90 more.

### For the owner to decide
These follow the rules as they're written, but could hurt a user.
1. **A named decoy can point to the answer.** Over 2,500 real words, I named a near spelling of each
   of 1,500 answers. Guessing one of the two choices that are most alike was then right 47% of the
   time in the band 35 to 70, and 50% in 0 to 30. With nothing named it was 28% and 24%. In 60 to 85
   it went from 23% to 35%. README.md doesn't warn that naming in an easier band makes a coin toss.
2. **Putting a naming question first doesn't keep its decoy if it has to ease,** though README.md
   advises that order. Take the bank 10, 12, 50, 62, alike as in TICKET.md, the band 90 to 100 and a
   limit of 1. Ask for 50 with two decoys, `margin: 100` and `eases_to: 80`, naming 10. Then ask for
   12 with one decoy. The second gets 10, and the first gets `:reuse_limit`. Alone, it's filled.
3. **With many decoys, easing takes minutes even with no limits,** where NOTES.md says that 1,000
   questions take seconds. With 15 decoys, 100 questions over 19,000 real words, easing from 60 to
   20, took 79 s. With `max_steps: 500` they were all filled in 2 s. README.md warns only of nine.
4. **Another capitalization of the answer can be a decoy.** With "light" and "Light" in a bank, one is
   offered as wrong for the other, as `80% like the answer`, unless they're declared equivalent.
5. **Merged equivalents can refuse a good named decoy.** Given right/correct and right/starboard,
   naming "correct" for "starboard" is refused, since it "means the same as the answer".
6. **`:reuse_limit` can stop a question that rebuilding earlier panels would fill.** That was so for
   about 1 in 160 of those obstacles in the small batches, and never where only bands mattered.
