// Mistakes that are too rare to mean anything.

import decoys { Band, Bank, Panel, Percent, Question, ReuseLimits, Tally, build_batch, build_panel }
import random
import ./helpers { ask_default_balance, decoys_in, flat_bank, said }
import ./model { World, name_some_decoys, random_question, random_world }

fn having_seen(picked: Size, passed: Size) -> Bank {
  var bank = flat_bank(20)
  bank.learn([Tally { answer: "0", decoy: "7", picked, passed }])
  bank
}

fn panels_of(bank: Bank) -> List<Panel> {
  List.filled_by(100, seed => build_panel(bank, ask_default_balance("0", 1), seed))
}

test "a decoy comes first while its share is a tenth, and one more pass puts it with the rest" {
  (picked, passed) = each<(Size, Size)>((1, 6), (3, 24))
  expect panels_of(having_seen(picked, passed)).all(panel => decoys_in(panel) == "7")
  expect panels_of(having_seen(picked, passed + 1)).map(decoys_in)
    == panels_of(flat_bank(20)).map(decoys_in)
}

test "a slip still counts in its decoy's resemblance and reason" {
  panel = try panels_of(having_seen(1, 7)).first_where(panel => decoys_in(panel) == "7")
  expect "{panel.decoys[0].reason}"
    == "50% like the answer; picked in 1 of 8 showings, so it counts as 54%"
}

test "a slip still brings its decoy into a harder band, or an eased one" {
  bank = having_seen(1, 7)
  seed = each(0..100)
  [reached, missed, hard] = [54, 55, 60].map(low => Question {
    answer: "0",
    band: Band { low, high: 100 },
    decoy_count: 1,
  }) else panic("there are three")

  expect said(bank, reached, seed) == "7"
  expect said(bank, missed, seed) == `no panel for "0": the band has 0 of the 1 items needed`
  expect said(bank, Question { ..hard, eases_to: 20 }, seed)
    == "7, eased from 60 to 54; at 55, the band has 0 of the 1 items needed"
}

test "a learner who guesses one time in five goes on seeing new decoys" {
  var bank = flat_bank(200), rng = random.new(1), seen = Set<(Text, Text)>()
  questions = bank.items[..100].map(answer => ask_default_balance(answer))
  for round in 1..=150 {
    for outcome in build_batch(bank, questions, round) {
      :filled(panel) = outcome else panic("it isn't filled")
      bank.report_pick(
        panel,
        if rng.chance(0.2) { panel.choices[rng.below(4)] } else { panel.answer },
      )
      if round > 100 {
        seen.extend(panel.decoys.map(decoy => (panel.answer, decoy.item)))
      }
    }
  }

  expect seen.size / questions.size >= 50
}

// What learners would be shown.
fn choices_of(bank: Bank, questions: [Question], seed: Int, limit: Size) -> List<List<Text>> {
  build_batch(bank, questions, seed, ReuseLimits { each_item: limit })
    .map(outcome => match outcome {
      :filled(panel) => panel.choices
      :unfilled(_) => List<Text>()
    })
}

// From a similarity of 90 up, a share below a tenth adds nothing to the resemblance. So all that a
// slip could change is the order of trying, in a question's own band, an eased one or a swap.
test "slips make no difference to what's shown, unless they change a resemblance" {
  for seed in 0..1_000 {
    var rng = random.new(seed)
    drawn = random_world(edit rng, 12)
    world = World {
      ..drawn,
      similarities: drawn.similarities.map(row => row.map(_ => Percent(90 + rng.below(4)))),
    }

    var questions = List.filled_by(6, _ => Question {
      ..random_question(edit rng, world, 3),
      band: Band { low: 90 + rng.below(6), high: 100 },
      eases_to: 90,
    })

    name_some_decoys(edit rng, world, edit questions)
    bank = world.bank()
    tallied = Set.of(bank.history().map(tally => (tally.answer, tally.decoy)))
    var slipped = copy bank
    for answer in bank.items {
      for decoy in bank.items {
        if answer == decoy or tallied.has((answer, decoy)) or rng.chance(0.5) { continue }

        picked = rng.between(1, 4)
        slipped.learn([Tally { answer, decoy, picked, passed: 9 * picked - 2 + rng.below(20) }])
      }
    }

    limit = Size(rng.between(1, 3))
    expect choices_of(slipped, questions, seed, limit) == choices_of(bank, questions, seed, limit)
  }
}
