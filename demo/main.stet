// A spelling drill. It builds a batch, hears of a mistake, and asks that question again.

import decoys { Band, Bank, Panel, Question, ReuseLimits }
import decoys/words

const vocabulary = """
  bight blight bright fight flight fright height light might night plight right sight slight tight
  weight correct small affect effect defect detect direct infect inject insect object reject
  accept except expect excerpt rhythm
  """

fn show(panel: Panel) {
  Console.print("{panel.answer}? {panel.choices.join(" / ")}")
  for decoy in panel.decoys { Console.print("  {decoy.item}: {decoy.reason}") }
}

fn main() {
  var bank = Bank(
    vocabulary.words().map(word => "{word}"),
    words.by_spelling,
    equivalents: [["right", "correct"], ["slight", "small"], ["light", "bright"]],
    traits: [words.length()],
  )

  band = Band { low: 50, high: 85 }
  questions = ["light", "right", "affect", "rhythm"].map(answer => Question { answer, band })

  // The seed is fixed so that the output repeats. A real drill would use a new one each time.
  for outcome in decoys.build_batch(bank, questions, 1, ReuseLimits { each_item: 1 }) {
    match outcome {
      :filled(panel) => show(panel)
      :unfilled(unfilled) => Console.print("{unfilled}")
    }
  }

  Console.print("\nSomeone writes \"expect\" for \"affect\".")
  bank.report_confusion("affect", "expect")
  show(decoys.build_panel(bank, Question { answer: "affect", band }, 2))
}
