import decoys { Band, Bank, Question, build_batch }
import decoys/words

test "README.md's example gives the output that it shows" {
  bank = Bank(
    ["light", "bright", "fight", "flight", "might", "night", "right", "sight", "weight", "rhythm"],
    words.by_spelling,
    equivalents: [["light", "bright"]],
    traits: [words.length()],
  )

  band = Band { low: 60, high: 85 }
  questions = ["light", "rhythm"].map(answer => Question { answer, band })
  [:filled(panel), :unfilled(unfilled)] =
    build_batch(bank, questions, seed: 1) else panic("they're filled differently")
  expect panel.choices.join(" / ") == "sight / light / might / fight"
  expect panel.decoys.map(decoy => "{decoy.item}: {decoy.reason}")
    == ["sight", "fight", "might"].map(item => "{item}: 80% like the answer; same length")
  expect "{unfilled}" == `no panel for "rhythm": the band has 0 of the 3 items needed`
}
