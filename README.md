# decoys
Chooses wrong answers for a multiple-choice panel that are tempting but fair. You give it items, a
similarity, sets of equivalent answers and visible traits. It returns panels with a reason for each
decoy, or the obstacle that stopped one, and it learns from the mistakes that people make.

Add it to a Stet program with `stet add PATH_TO_THIS_FOLDER quiz/decoys`.

```stet
import quiz/decoys { Band, Bank, Question, ReuseLimits }
import quiz/decoys/words

fn main() {
  var bank = Bank(
    ["light", "bright", "fight", "flight", "might", "night", "right", "sight", "weight", "rhythm"],
    words.by_spelling,
    equivalents: [["light", "bright"]],
    traits: [words.length()],
  )

  band = Band { low: 60, high: 85 }
  questions = ["light", "night", "rhythm"].map(answer => Question { answer, band })
  seed = Random.below(1_000_000_000)
  for outcome in decoys.build_batch(bank, questions, seed, ReuseLimits { each_item: 2 }) {
    match outcome {
      :filled(panel) => {
        Console.print(panel.choices.join(" / "))
        for decoy in panel.decoys { Console.print("  {decoy.item}: {decoy.reason}") }
        bank.report_pick(panel, panel.choices[0])  // Pass what the learner picked.
      }
      :unfilled(unfilled) => Console.print("{unfilled}")
    }
  }
}
```
It prints reasons such as `fight: 80% like the answer; same length`, and ends with
`no panel for "rhythm": the band has 0 of the 3 items needed`. demo/main.stet is a longer example.

## The bank
Items are texts, which may be the ids of pictures or of your own records. The similarity is a named
`fn(Str, Str) -> Percent`, a whole number from 0 to 100. It has to know every pair of items, in
both orders: the band puts the answer first, but `margin` compares all the choices with each other.
It can carry data of yours, as in `by_meaning(_, _, vectors)`. Sets of equivalents that overlap are
merged.

Two items that would look the same are refused as duplicates, and the `Problem` names the later one.
They're compared without the invisible U+00AD, U+200B, U+200E, U+200F, U+2060 and U+FEFF, without white
space at either end, with each run of it inside as one space, and however their accents are encoded.
That's as far as it goes: capitals, the joiners U+200C and U+200D, and similar letters from different
scripts still make different items. An accepted item is looked up and shown exactly as you gave it.

A `Trait { name, value_of }` is something that a learner can see, and two items share it if
`value_of` gives them the same text. `words` has `length(step)`, `word_count()` and
`capitalization()`, which looks only at the first character. `length` is named "length range" in
reasons and obstacles if its step is above 1.

## Asking for panels
`build_batch(bank, questions, seed, limits)` returns an outcome for each question.
`build_panel(bank, question, seed)` returns one panel, or fails with `Unfilled`. Show a learner only
a panel's `choices`, which are shuffled. The same arguments always give the same panels.

| A `Question`'s field | Default | What it says |
|-|-|-|
| `answer` | | The correct item. |
| `band` | | Each decoy's resemblance to the answer (see Learning) is at least `low`, and its similarity is at most `high`. Higher is harder. |
| `includes` | none | An item that has to be one of the decoys (see Naming a decoy). |
| `eases_to` | none | If the band can't be filled, its `low` may come down as far as this (see Easing). |
| `caps_resemblance` | false | The resemblance has to be at most `high` too. Set it for a graded test, where no decoy should fool people too often. |
| `decoy_count` | 3 | How many decoys to find. |
| `margin` | 2 | Each choice has a mean similarity to the others. The answer's can't be more than this above every decoy's (the obvious center), or below (the odd one out). |
| `balances_traits` | true | Some decoy has to share as many traits with the other choices as the answer does, so that the decoys don't point to it between them. Some decoy also has to share as few, so that it isn't the odd one out. Decoys that pair off are preferred (see below). |
| `max_steps` | 50,000 | The most sets of decoys that one search may try. Swaps get fewer in an eased band (see Easing). |

Within the margin, the answer can still be the most central choice. On English words in hard bands,
picking the choice most like the others is right about 30% of the time, where chance is 25%. A
`margin` of 5 fills a few more panels in narrow bands, but makes that 55 to 65%.

The answer always has a partner with its value of a trait, so a guesser can rule out a decoy that's
alone with one. With `balances_traits`, among items that are otherwise equally good, those that leave
fewer decoys alone are tried first. That's only a preference: confusions and an eased band's
resemblance come before it, and it needn't find the best panel. On 2,304 English words with
`length()`, guessing among the choices that share a length still wins 25% of panels in the band 0 to
30, 26% in 35 to 70, and 32% in 60 to 85. It wins 35 to 40% where there's little to choose from: in a
batch that eases from a hard band, or that uses up most of its band's items.

`ReuseLimits { each_item, by_item }` says in how many of a batch's panels an item may be a decoy. By
default there's no limit, and 0 keeps an item from being a decoy at all. Earlier questions come
first, but their panels swap decoys to make room for later ones.

| Obstacle | What stopped the panel |
|-|-|
| `:named_equivalent(item)` | The item that the question `includes` is the answer, or means the same. |
| `:too_few_in_band(found, needed)` | The band is too narrow for this answer. |
| `:too_many_equivalents(distinct, needed)` | Too much of the band means the same as the answer, or as each other. |
| `:giveaway(trait)` | No possible decoy shares this trait with the answer. |
| `:conflicting_traits` | No one set of decoys matches all the traits. |
| `:unbalanced(how)` | The answer always stands out: `:obvious_center` by similarity, `:converging_traits` by traits, or `:odd_one_out` by either. |
| `:reuse_limit(items, more)` | It needs an item that's at its limit. Up to 20 of those are listed, and `more` counts the rest. No single swap would help, but changing several decoys might: only chains of swaps are tried, and not all of those. |
| `:out_of_steps(steps, nearest_miss)` | A search for decoys or for swaps gave up, so a panel may exist. |

A mistake in the input, such as an unknown item, fails the whole call with a `Problem`.

Each question compares its answer with every item. By spelling, 1,000 questions over 20,000 words
take about 4 seconds. A batch remembers the pairs that its searches have compared lately, in a few
megabytes, so you needn't put a slow similarity in a table. A question that the limits stop can cost
far more, up to its `max_steps`, so a large batch that asks for thousands of panels more than they
allow can take minutes. Asking for all of 2,500 English words, with `length()` and a limit of 1, takes
2 to 15 seconds, depending on the band and the margin, or 23 in the band 60 to 85 with `eases_to: 20`.

## Naming a decoy
To drill "except" against "accept", ask `Question { answer: "except", band, includes: "accept" }`.
That item is one of the `decoy_count` decoys, and is shuffled in with the other choices. The rest are
chosen around it, in their usual order. Its reason has `is_named`, and reads:

    asked for by name; 66% like the answer; same length

For that question it counts as in the band, whatever `low`, `high` and `caps_resemblance` say, so
easing lowers the band only for the others. Every other rule applies to it, and if no fair panel has
it, the question is unfilled. An item that isn't in the bank fails the whole call.

It counts toward its reuse limit too. An earlier panel that happened to pick it swaps it away if it
can, but no panel gives up a decoy that its own question named. Earlier questions still come first,
so put those that name a decoy at the front of a batch with tight limits.

## Easing
For a whole test that's as hard as possible, ask for a hard band, and give each question an
`eases_to`, as in `Question { answer, band: Band { low: 60, high: 85 }, eases_to: 20 }`. If it can't
be filled in its own band, whatever the obstacle, its `low` comes down to the highest whole number at
which it can be, and never below `eases_to`. No other rule gives way. An `eases_to` at or above `low`
does nothing. In an eased band, items are tried from the highest resemblance down.

A panel's `easing` is none if it was filled in its own band. Otherwise it has `asked_low`, `used_low`
and the `obstacle` one point above that. Only `:reuse_limit` or `:out_of_steps` leaves a harder panel
possible. If even `eases_to` isn't low enough, `Unfilled` has the obstacle in that widest band, and its
`eased_to` is that `low`. They read:

    eased from 90 to 88; at 89, the band has 1 of the 2 items needed
    no panel for "50", even eased to 89: the band has 1 of the 2 items needed

In a batch, every question is first tried in its own band. Then those that are left are eased, in
order, so easing costs no question its panel or its band. At each `low`, swaps are tried before the
question goes lower. Any filled panel may swap decoys for it, within the band that it was filled in.

Each `low` has its own `max_steps`, and easing goes on below a search that runs out. That's common with
many decoys. Below the question's own band, a search for swaps gets only a fiftieth of `max_steps`, but
at least 1,000, or all of them if they're fewer. If it runs out, the obstacle is `:out_of_steps`, so
raise `max_steps` to spend more time on a batch with tight limits, and have it eased a little less.

| An eased batch, by spelling unless it says otherwise | Seconds |
|-|-|
| 1,000 questions over 20,000 words, from 85 to 0, even if a trait keeps them all from being filled | 9 |
| 100 of those, with nine decoys | 2 |
| 1,000 vectors of 768 numbers, by meaning, from 70 to 20, with four decoys | 6 |
| The same, with five decoys | 16 |
| 204 long sentences, from 60 to 20, with four decoys | 1 |
| 5,000 English words, from 60 to 20, with `length()` and a limit of 4 | 11 |
| The same, with a limit of 3, which leaves no room to spare | 17 |
| 3,333 questions over 10,000 words, from 60 to 20, with `length()` and a limit of 1 | 18 |

## Learning
`bank.report_confusion(answer, mistaken)` records one mistake. `bank.report_pick(panel, choice)` also
records the decoys that were passed over, so that a confusion can wear off. A band's `low` is applied to

    resemblance = similarity + (100 - similarity) * picked / (3 + picked + passed)

so a decoy that fools people comes into harder bands, until its confusion wears off. It stays in the
bands that it began in, except for questions with `caps_resemblance`. A confusion only wears off while
its decoy is shown, so if all your questions have that, give the hardest a `high` of 100. Within a
band, those that fool people most are tried first, but only while `picked / (3 + picked + passed)` is
at least a tenth. Below that, a decoy is ordered as if it had never been picked, so careless slips
don't freeze a drill. Its resemblance and its reason still count them.

Save `bank.history()` as JSON, and give it to a new bank's `learn`. If items have been dropped
since, first leave out the tallies for which `bank.has` is false.

## What's proved
Every set of decoys is checked as it's accepted, on every call, and a search that proposed a bad one
would panic. It's proved that nothing gets around that check, and that in what's returned:
- No decoy is equivalent to the answer or to another decoy.
- For each declared trait, some decoy has the answer's value.
- A panel has as many decoys as you asked for. Each has a resemblance of at least the band's `low`,
  and a similarity of at most its `high`. With `caps_resemblance`, its resemblance is at most that too.
  For an eased panel, `low` is its `used_low`, which is below the question's, and at least `eases_to`.
  Only the decoy that a question names may be outside the band.
- A panel has the decoy that its question names, whatever was swapped or eased.
- The answer is neither the odd one out nor the obvious center, by similarity within `margin`, and
  with `balances_traits`, by shared traits.
- No item is a decoy in more of a batch's panels than its limit.

These are proved too, of panels and batches:
- Each question has one outcome, and a panel's choices are its answer and its decoys, once each.
- Every field of a decoy's reason is true. It lists just the traits that the decoy shares with the
  answer, and `is_named` is set just if the panel's own question named that decoy.
- When questions are eased, each panel that's already filled stays filled, in the same band.
- A try at filling a question never takes away another's panel. If it fails, it changes no panel's
  decoys, and uses nothing up.

Of obstacles:
- With `:named_equivalent`, the named item does mean the same as the answer.
- `:too_few_in_band` gives the band's true size, counting a named decoy. With
  `:too_many_equivalents`, the band does have enough items.
- With `:giveaway`, no possible decoy shares that trait with the answer. An item that can't share a
  panel with the named decoy isn't a possible one.
- `:reuse_limit` lists at most 20 items.
- An easing's obstacle is about the band one point above `used_low`. An unfilled question's is about
  the widest band that it allows, and `eased_to` is set just if that's wider than its own.

Of the bank and its learning:
- A bank keeps the items, the similarity and the traits that you gave it, and starts with no
  tallies. Items are equivalent if they're in one set or in sets that overlap, and not otherwise.
- A bank is refused just if it has a duplicate or unknown item, and a batch just for an unknown one.
  So no two choices are duplicates. Working out which items look the same is only tested.
- Resemblance follows the formula above, rounded down.
- Without `caps_resemblance`, learning can make a fair set of decoys unfair in just one way: a decoy
  that had been picked is passed over. Even then, one whose similarity is in the band stays in it.
- `learn`, `report_confusion` and `report_pick` add just what was reported to the tallies, and change
  nothing else. If they fail, they change nothing at all. They fail only for an unknown item, an item
  confused with itself, a pick that isn't one of the panel's choices, or when the bank has a count
  that's about to pass 2^56.
- `history` names only the bank's items, and its tallies add up to the bank's counts.

No proof says that a panel is found when a fair one exists, that a question is eased no further than
it has to be, which fair decoys are preferred, or that the choices are well shuffled. Nor does one
cover wording, such as `asked for by name`, or whether a trait's name describes it. The next section
says how those are tested. The proofs cover calls that return, so they don't rule out a panic.

promises.stet states the rules for panels, and bank.stet and learning.stet state the rest. They're
proved with the similarity and the traits in `words`, and in proved.stet with ones that read from any
tables, which stand for yours.

## What's only tested
The proofs would allow a package that filled no panels, and blamed `:conflicting_traits` for it.
These are tested against a brute-force model on thousands of small cases. Questions name decoys in
some of them, except in the tests of unusable room, of learning and of which decoys come first:
- A lone panel is filled whenever a fair one exists, unless the search runs out of steps. A search
  tries no set of decoys twice.
- `:conflicting_traits`, `:unbalanced` and `:reuse_limit` are true, and so is the `distinct` of
  `:too_many_equivalents`. `:unbalanced` names the imbalance of the panel that came nearest.
- Where only bands and reuse limits matter, a question gets `:reuse_limit` only if there's no way to
  fill it along with the earlier ones that were filled, however few steps it has.
- Under any rules, a question doesn't get `:reuse_limit` if changing one decoy of one earlier panel
  would fill it. Room in items that no question can use makes no difference to a batch.
- Without `caps_resemblance`, a panel that a new bank gives is still accepted after any history, and
  any panel is still accepted after more confusions.
- Where only the band matters, the decoys are the items that fool people most. In an eased band
  they're those with the highest resemblance, and that only settles ties. A share of picks below a
  tenth changes nothing that's shown, unless it changes a resemblance.
- Where only one trait matters, no fair panel of up to three decoys leaves fewer alone with their
  value, and confusions and resemblance still come first. Under any rules, a panel that gives up a
  decoy takes one that leaves the fewest alone, if the rest are equally good and have room.
- A lone question is eased to the highest `low` that has a fair panel, unless a search runs out of
  steps. An easing's obstacle is true of the band one point higher, and it isn't `:reuse_limit` if
  one swap would have filled the question at the time that it tried that band.
- A question that's filled when nothing may ease is still filled in its own band, and a question that
  easing can't fill changes no other panel's decoys.

On invented words, it's tested that picking the choice most like the others, or least, wins at most
45% of default panels, that guessing by length wins at most 28% in three broad bands, and that what a
reason calls the same is so, for each trait in `words`. On phrases written with any spacing, invisible
characters and encoding, it's tested that a bank is refused just if two look the same.

Examples test that a search which runs out of steps is reported as that. They also test the wording
of reasons, obstacles, easings and problems, saving as JSON, the shuffling, the measures in `words`,
that naming a decoy leaves the others in their order, that a drill with slips keeps changing, that
seeds give the outcomes recorded for 2,000 plain batches, and that course-sized batches are filled.
test/large.stet prints how long those take, and checks two times: that a batch which runs out of room
takes at most six times as long as it does with no limits, and one that eases at most six times as
long as it does without. test/costly.stet checks that a slow similarity takes at most six times as long
as a table of it. The programs in slow/ are run by hand. They check that for 1,000 vectors, and that an
eased batch with no room to spare takes at most five times as long as with a limit one higher. Memory
is measured only by hand: 20,000 eased questions over 20,000 words take about 30 MB.
