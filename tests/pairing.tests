// A decoy that's alone with its value of a trait can't be the answer, so a guesser can rule it out.

import decoys { Bank, Panel, Trait, build_batch, build_panel }
import ./helpers { all_alike, ask_plainly, bank_of, decoys_in, flat_bank, letters }

fn last_digit(item: Str) -> Text { item[item.size - 1..] }

fn by_digit() -> Bank {
  flat_bank(200, [Trait { name: "last digit", value_of: last_digit }])
}

fn every_panel(decoy_count: Size) -> List<Panel> {
  bank = by_digit()
  questions = bank.items.map(answer => ask_plainly(answer, decoy_count))
  outcomes = List.filled_by(10, seed => build_batch(bank, questions, seed)).flat_map(batch => batch)
  outcomes.map(outcome => match outcome {
    :filled(panel) => panel
    :unfilled(unfilled) => panic("{unfilled}")
  })
}

// Which of the choices that share their digit a guesser picks among.
type Guess = any_group | largest_group | smallest_group

fn percent_won(panels: [Panel], guess: Guess) -> F64 {
  var wins = 0.0
  for panel in panels {
    sizes = Map.of(panel.choices, choice => {
      (choice, panel.choices.count(other => last_digit(other) == last_digit(choice)))
    })

    groups = sizes.values().filter(size => size >= 2)
    picks = panel.choices.filter(choice => match guess {
      :any_group => sizes[choice] >= 2
      :largest_group => sizes[choice] == groups.max()
      :smallest_group => sizes[choice] == groups.min()
    })

    if picks.has(panel.answer) { wins += 1.0 / F64(picks.size) }
  }

  100.0 * wins / F64(panels.size)
}

test "guessing among the choices that share a trait is little better than chance" {
  expect percent_won(every_panel(3), :any_group) <= 30.0
}

test "with four decoys, so is guessing in the largest group or in the smallest" {
  expect percent_won(every_panel(4), each(Guess.all)) <= 35.0
}

test "decoys still vary with the seed, beyond those that have the answer's value" {
  bank = by_digit()
  var seen = Set<Text>()
  for seed in 0..50 {
    seen.extend(build_panel(bank, ask_plainly("0"), seed).decoys.map(decoy => decoy.item))
  }

  expect seen.size >= 60
}

test "decoys that are alone are still fair" {
  bank = bank_of("a1 a2 b1 c1", all_alike, traits: letters(1))
  expect decoys_in(build_panel(bank, ask_plainly("a1"), each(0..10))) == "a2 b1 c1"
}
