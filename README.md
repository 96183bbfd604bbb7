# decoys
This Stet package chooses the wrong answers for multiple-choice questions, such as those of a
vocabulary drill. A wrong answer is a *decoy*, and the choices for one question are a *panel*. Decoys
are tempting but fair: none means the same as the answer, and the answer doesn't stand out among them.

You give it a *bank* of items, and say how hard each question should be. That takes three terms:
- **Similarity** is how alike two items are, from 0 to 100. You supply the function, or use
  `words.by_spelling`, by which "light" and "night" are 80% alike.
- **Resemblance** is how tempting a decoy is. It starts at the similarity, and rises if you report
  that people mistake that decoy for the answer.
- A **band** is the difficulty that you ask for. Each decoy's resemblance to the answer is at least
  the band's `low`, and its similarity is at most its `high`. A higher band is harder.

## Your first panels
Create a program with `stet new quiz tool empty`. In its folder, run
`stet add PATH_TO_THIS_FOLDER quiz/decoys`, and put this in src/main.stet:

```stet
import quiz/decoys { Band, Bank, Question }
import quiz/decoys/words

fn main() {
  bank = Bank(
    ["light", "bright", "fight", "flight", "might", "night", "right", "sight", "weight", "rhythm"],
    words.by_spelling,
    equivalents: [["light", "bright"]],
    traits: [words.length()],
  )

  band = Band { low: 60, high: 85 }
  questions = ["light", "rhythm"].map(answer => Question { answer, band })
  for outcome in decoys.build_batch(bank, questions, seed: 1) {
    match outcome {
      :filled(panel) => {
        Console.print(panel.choices.join(" / "))
        for decoy in panel.decoys { Console.print("  {decoy.item}: {decoy.reason}") }
      }
      :unfilled(unfilled) => Console.print("{unfilled}")
    }
  }
}
```

`stet run` then prints a panel with a reason for each decoy, and the obstacle that stopped the other:

```
sight / light / might / fight
  sight: 80% like the answer; same length
  fight: 80% like the answer; same length
  might: 80% like the answer; same length
no panel for "rhythm": the band has 0 of the 3 items needed
```

The equivalents keep "bright" from being a decoy for "light". The trait makes sure that some decoy
has the answer's length. Show a learner only the `choices`, which are shuffled. The same arguments
always give the same panels, so a real drill passes a new seed each time. demo/main.stet is a longer
example, which also learns from a mistake.

## Reference
### The bank
`Bank(items, similarity, equivalents, traits)` makes a bank. Items are texts, which may be the ids of
pictures or of your own records. The similarity is a named `fn(Str, Str) -> Percent` that knows every
pair of items, in both orders. The band passes it the answer first. It can carry data of yours, as in
`by_meaning(_, _, vectors)`. Sets of equivalents that overlap are merged.

A `Trait { name, value_of }` is something that a learner can see, and two items share it if
`value_of` gives them the same text. `words` has `length(step)`, `word_count()` and
`capitalization()`, which looks only at the first character. With a step above 1, `length` is called
"length range".

An item that would look the same as an earlier one is refused. They're compared without the invisible
U+00AD, U+200B, U+200E, U+200F, U+2060 and U+FEFF, without white space at either end, with each run of
it inside as one space, and however their accents are encoded. An accepted item is looked up and
shown exactly as you gave it.

### Questions
`build_batch(bank, questions, seed, limits)` returns an outcome for each question.
`build_panel(bank, question, seed)` returns one panel, or fails with `Unfilled`. A mistake in the
input, such as an unknown item, fails the whole call with a `Problem`.

| Field | Default | What it says |
|-|-|-|
| `answer` | | This is the correct item. |
| `band` | | This is how hard each decoy has to be. |
| `decoy_count` | 3 | This is how many decoys to find. |
| `includes` | none | This item has to be one of the decoys. |
| `eases_to` | none | If the band can't be filled, its `low` may come down this far. |
| `caps_resemblance` | false | The resemblance has to be at most `high` too. Set it for a graded test, where no decoy should fool people too often. |
| `margin` | 2 | The answer's mean similarity to the other choices can't be more than this above every decoy's (the obvious center), or below (the odd one out). |
| `balances_traits` | true | Some decoy has to share as many traits with the other choices as the answer does, and some decoy as few. Among equally good decoys, those that leave fewer alone with their value of a trait are preferred. |
| `max_steps` | 50,000 | One search may try this many sets of decoys. |

### Reuse limits
`ReuseLimits { each_item, by_item }` says in how many of a batch's panels an item may be a decoy. By
default there's no limit, and 0 bans an item. Earlier questions come first, but their panels swap
decoys to make room for later ones.

### Obstacles
| Obstacle | What stopped the panel |
|-|-|
| `:named_equivalent(item)` | The item that the question `includes` is the answer, or means the same. |
| `:too_few_in_band(found, needed)` | The band is too narrow for this answer. |
| `:too_many_equivalents(distinct, needed)` | Too much of the band means the same as the answer, or as each other. |
| `:giveaway(trait)` | No possible decoy shares this trait with the answer. |
| `:conflicting_traits` | No one set of decoys matches all the traits. |
| `:unbalanced(how)` | The answer always stands out: `:obvious_center` by similarity, `:converging_traits` by traits, or `:odd_one_out` by either. |
| `:reuse_limit(items, more)` | It needs an item that's at its limit. Up to 20 are listed, and `more` counts the rest. |
| `:out_of_steps(steps, nearest_miss)` | A search for decoys or for swaps gave up, so a panel may exist. |

### Naming a decoy
To drill "except" against "accept", ask `Question { answer: "except", band, includes: "accept" }`.
That item is one of the `decoy_count` decoys, and the rest are chosen in their usual order. Its reason
has `is_named`, and begins with `asked for by name`.

It counts as in the band, but every other rule applies to it, including its reuse limit. An earlier
panel that happened to pick it swaps it away if it can, and no panel gives up a decoy that it named.
So put questions that name a decoy at the front of a batch with tight limits.

### Easing
For a test that's as hard as possible, ask for a hard band, and give each question an `eases_to` below
its `low`. If it can't be filled, whatever the obstacle, `low` comes down to the highest whole number
at which it can be. No other rule gives way, and items are tried from the highest resemblance down.

Only an eased panel has an `easing`, with `asked_low`, `used_low` and the `obstacle` one point above
that. If even `eases_to` isn't low enough, `Unfilled` has it as `eased_to`, with the obstacle there:

    eased from 90 to 88; at 89, the band has 1 of the 2 items needed
    no panel for "50", even eased to 89: the band has 1 of the 2 items needed

In a batch, every question is first tried in its own band, and those that are left are then eased in
order. Before one goes lower, any filled panel may swap decoys for it, within the band that it was
filled in. Raise `max_steps` to have a batch with tight limits eased a little less.

### Learning
`bank.report_confusion(answer, mistaken)` records one mistake. `bank.report_pick(panel, choice)` also
records the decoys that were passed over, so that a confusion can wear off. They feed this formula:

    resemblance = similarity + (100 - similarity) * picked / (3 + picked + passed)

So a decoy that fools people comes into harder bands, and unless a question has `caps_resemblance`,
it stays in those that it began in. Within a band, the decoys that fool people most are tried first.
That's only while `picked / (3 + picked + passed)` is at least a tenth, so that careless slips don't
freeze a drill. A smaller share still counts in the decoy's resemblance and reason.

Save `bank.history()` as JSON, and give it to a new bank's `learn`. If items have been dropped
since, first leave out the tallies for which `bank.has` is false.

## Known limits
With four choices, a blind guess wins 25% of the time. A cleverer guesser can do better:
- On 2,304 English words with `length()`, picking the most central choice, which is the one most like
  the others, wins 27 to 36% depending on the band. Picking the second most central wins 39 to 45%. A
  `margin` of 5 fills a few more panels, but lets the most central win 55 to 65% in hard bands.
- On those words, guessing among the choices that share a length wins 25% in the band 0 to 30, 26% in
  35 to 70, and 32% in 60 to 85. It wins 35 to 40% in a batch that eases from a hard band, or uses up
  most of its band.
- Naming a near spelling in an easier band lets a guesser win 45 to 50%, by picking one of the two
  most alike choices.

Some results may surprise you:
- Putting a naming question first doesn't keep its decoy if it has to ease, since a later question
  can take that decoy in its own band.
- Merged equivalents can refuse a good named decoy. Given right/correct and right/starboard,
  "correct" counts as meaning the same as "starboard".
- `:reuse_limit` means that no single swap would help, but changing several decoys might. Only chains
  of swaps are tried, and not all of those.
- With many decoys, a search often runs out of steps, so a question may ease further than it had to.
- Capitals, the joiners U+200C and U+200D, and similar letters from different scripts make different
  items. So "Light" can be a decoy for "light", unless they're declared equivalent.
- A confusion only wears off while its decoy is shown. If all your questions have `caps_resemblance`,
  give the hardest a `high` of 100.

## Timings
Each question compares its answer with every item. Searches remember recent pairs, so you needn't put
a slow similarity in a table. A batch that asks for thousands of panels more than its limits allow can
take minutes. These times are from one machine. Unless a row says otherwise, the similarity is by
spelling, and there's a question for every item.

| Batch | Seconds |
|-|-|
| 1,000 questions over 20,000 words | 4 |
| The same, eased from 85 to 0, even if a trait keeps them all from being filled | 9 |
| 100 of those, with nine decoys | 2 |
| 1,000 vectors of 768 numbers, by meaning, eased from 70 to 20, with four decoys | 6 |
| The same, with five decoys | 16 |
| 204 long sentences, eased from 60 to 20, with four decoys | 1 |
| 2,500 English words, with `length()` and a limit of 1, depending on the band and margin | 2 to 15 |
| The same, eased from 60 to 20 | 23 |
| 5,000 English words, eased from 60 to 20, with `length()` and a limit of 4 | 11 |
| The same, with a limit of 3, which leaves no room to spare | 17 |
| 3,333 questions over 10,000 words, eased from 60 to 20, with `length()` and a limit of 1 | 18 |

Memory is measured only by hand: 20,000 eased questions over 20,000 words take about 30 MB.

## What's proved
These rules are checked on every call, and a search that broke one would panic. It's proved that
nothing gets around that check:
- No decoy is equivalent to the answer or to another decoy.
- For each declared trait, some decoy has the answer's value.
- A panel has as many decoys as you asked for, including any that you named. The others are in its
  band, and under any cap. An eased panel's `low` is its `used_low`, which is at least `eases_to`.
- The answer is neither the odd one out nor the obvious center, by similarity within `margin`, and
  with `balances_traits`, by shared traits.
- No item is a decoy in more of a batch's panels than its limit.

These are proved outright:
- Each question has one outcome, and a panel's choices are its answer and its decoys, once each.
  Every field of a reason is true.
- No question takes away another's panel or band, and one that fails changes no panel's decoys.
- `:named_equivalent`, `:too_few_in_band` and `:giveaway` are true. With `:too_many_equivalents` the
  band does have enough items, and `:reuse_limit` lists at most 20. An easing's obstacle is about the
  band one point higher, and an unfilled question's is about the widest that it allows.
- A bank keeps your items and similarity, and which items share each trait. Items are equivalent just
  if sets that you gave join them.
- A bank is refused just for a duplicate or unknown item, and a batch just for an unknown one. Working
  out which items look the same is only tested.
- Resemblance follows its formula, rounded down. Without `caps_resemblance`, learning makes a fair
  panel unfair only when a decoy that had been picked is passed over, and never takes a decoy out of
  a band that its similarity is in.
- A new bank has no tallies, reports add just what was reported, and `history` gives the totals. A
  report that fails changes nothing. It fails only for an unknown item, an item confused with itself,
  a pick that wasn't a choice, or a count near 2^56.

The proofs cover calls that return, so they don't rule out a panic. promises.stet, bank.stet and
learning.stet state the rules. They're proved with the measures in `words`, and in proved.stet with
ones that read from any tables, which stand for yours.

## What's only tested
The proofs would allow a package that filled no panels. These are tested on thousands of small cases,
most of them against a brute-force model:
- A lone question is filled if a fair panel exists, at the highest `low` that has one, unless a search
  runs out of steps. A search tries no set of decoys twice.
- The other obstacles are true, and `:unbalanced` describes the panel that came nearest.
- The limits aren't blamed if one swap would fill the question. Where only bands and limits matter,
  they aren't blamed if any choice of decoys would fill it along with the earlier panels.
- A question that's filled when nothing may ease is still filled in its own band when others may.
- In questions that name no decoy, the decoys follow the order of resemblance and confusions given
  above, learning rules out no new bank's panel without a cap, and room that no question can use
  changes nothing.
- Where only one trait matters, no fair panel of up to three decoys leaves fewer alone. A swap leaves
  as few alone as it can, among equally good items with room.

On invented words, picking the most or least central choice wins at most 45% of default panels, and
guessing by length at most 28% in three broad bands. Examples test the wording, the shuffling, running
out of steps, saving as JSON and the measures in `words`, and that seeds give the outcomes recorded
for 4,000 batches. The scripts in test/ and the programs in slow/ check that course-sized batches are
filled, and that easing, tight limits or a slow similarity make them at most six times slower.
