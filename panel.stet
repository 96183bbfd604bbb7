// A finished panel, with the reason for each of its decoys.

import json { Json }
import random
import ./bank { Id, Percent }
import ./obstacle { Obstacle }
import ./promises
import ./rules { Rules }

pub data Panel is Json {
  answer: Text,
  // The answer and the decoys, in a random order. This is the only field to show a learner.
  choices: List<Text>,
  decoys: List<Decoy>,
  // This is none if the panel was filled in its question's own band.
  easing: Easing? = none,
}

// How far a band's `low` came down to fill a panel.
pub data Easing is Json {
  asked_low: Percent,
  used_low: Percent,
  // What stopped the panel one point above `used_low`.
  obstacle: Obstacle,
}

pub Easing is Shown {
  fn text(self) -> Text {
    "eased from {@asked_low} to {@used_low}; at {@used_low + 1}, {@obstacle}"
  }
}

pub data Decoy { item: Text, reason: Reason }

pub data Reason {
  // Whether this is the decoy that its question `includes`. If so, it may be outside the band.
  is_named: Bool = false,
  // What the bank's similarity says of the answer and this decoy.
  similarity: Percent,
  // The similarity, raised by the reported confusions. It can be above the band, unless the
  // question has `caps_resemblance`.
  resemblance: Percent,
  times_picked: Size,
  times_passed: Size,
  // The names of the traits that it shares with the answer, and so keeps from giving that away.
  shared_traits: List<Text>,
}

pub Reason is Json { omits_defaults = true }

pub Reason is Shown {
  fn text(self) -> Text {
    var text = "{@similarity}% like the answer"
    if @is_named { text.insert(0, "asked for by name; ") }
    if @times_picked > 0 {
      showings = (@times_picked + @times_passed).with_noun("showing", "showings")
      text.add("; picked in {@times_picked} of {showings}, so it counts as {@resemblance}%")
    }

    if not @shared_traits.is_empty() { text.add("; same {@shared_traits.join(", ")}") }
    text
  }
}

internal fn lay_out(
  rules: Rules,
  decoys: [Id],
  take easing: Easing?,
  edit rng: random.Rng,
) -> Panel {
  claim result.answer == rules.bank.items[rules.answer] and promises.shows_each_once(result)
  claim promises.positions(rules.bank, result) == decoys
  claim promises.gives_true_reasons(rules.bank, rules.question, result)
    and result.easing == old easing

  answer = rules.bank.items[rules.answer]
  described = decoys.map(decoy => describe(rules, decoy))
  var choices = described.map(decoy => decoy.item)
  choices.push(answer)
  rng.shuffle(edit choices)
  Panel { answer, choices, decoys: described, easing }
}

fn describe(rules: Rules, decoy: Id) -> Decoy {
  claim result.item == rules.bank.items[decoy]
  claim promises.is_true_reason(rules.bank, rules.answer, decoy, result.reason)
  claim result.reason.is_named == (rules.question.includes == result.item)

  counts = rules.bank.counts(rules.answer, decoy)
  reason = Reason {
    is_named: decoy == rules.named,
    similarity: rules.bank.similarity(rules.answer, decoy),
    resemblance: rules.bank.resemblance(rules.answer, decoy),
    times_picked: counts.picked,
    times_passed: counts.passed,
    shared_traits: rules.bank.traits.filter_map(column => {
      if column.is_shared(rules.answer, decoy) { some(column.name) } else { none }
    }),
  }

  Decoy { item: rules.bank.items[decoy], reason }
}
