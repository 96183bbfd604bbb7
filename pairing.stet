// Prefers decoys that share their values of the traits with other choices. The answer always does,
// so a guesser can rule out any decoy that's alone with one. order.stet says where this comes in.

import ./bank { Id }
import ./column { Column }
import ./draft { Draft }
import ./rules { Rules }

// Hands out the items that could be added to a draft. They keep their order, except that among
// those that are equally good, the ones that would leave fewer decoys alone come first. Most
// searches need only a few, so it looks no further ahead than it has to.
internal type Lineup {
  rest: [Id],
  outlooks: List<Outlook>,
  // How many decoys the draft needs after this one.
  later: Int,
  // Equally good items that were passed over, with how many decoys each would leave alone.
  passed: List<(Int, Id)> = [],
  // Where those go once no better one can turn up. The next is last.
  due: List<Id> = [],
}

// Any later decoys will come from `open`.
internal fn Lineup.new(rules: Rules, draft: Draft, items: [Id], open: [Id]) -> Lineup {
  columns = if rules.question.balances_traits { rules.bank.traits[..] } else { [] }
  Lineup {
    rest: items,
    outlooks: columns.map(column => Outlook(column, draft.choices, open)),
    later: rules.question.decoy_count - draft.decoys().size - 1,
  }
}

// `are_tied` says whether two items are equally good. Any that are have to be neighbors.
internal fn Lineup.next(edit self, are_tied: fn(Id, Id) -> Bool) -> Id? {
  if @due.pop() is some(item) { return item }

  while @rest.first() is some(item) {
    decreases @rest.size

    if @passed.first() is some((_, earlier)) and not are_tied(item, earlier) { break }

    @rest = @rest[1..]
    alone = @outlooks.sum(outlook => outlook.count_alone(item, @later))
    if alone == 0 { return item }
    @passed.push((alone, item))
  }

  @passed.sort_by_int(((alone, _)) => alone)
  for _, (_, item) in reverse @passed { @due.push(item) }
  @passed.clear()
  @due.pop()
}

// How one trait's values are spread over a draft's choices, and the items that could join them.
type Outlook {
  column: read Column,
  // How many choices are of each kind, and how many items.
  chosen: List<Size>,
  open: List<Size>,
  // The choices that are alone, and that some item could pair with.
  waiting: Int,
  // The items that could pair with some choice.
  partners: Int,
}

fn Outlook.new(column: Column, choices: [Id], open: [Id]) -> Outlook {
  chosen = column.count_kinds(choices)
  available = column.count_kinds(open)
  kinds = Set.of(choices.map(choice => column.kind_of(choice))).keys()
  Outlook {
    column,
    waiting: kinds.count(kind => chosen[kind] == 1 and available[kind] > 0),
    partners: kinds.sum(kind => available[kind]),
    chosen,
    open: available,
  }
}

// How many would be left alone if this item were added, and the `later` decoys paired off all that
// they could. Without looking ahead, every decoy would have the answer's value. This leaves out any
// choice that no item could pair with.
fn Outlook.count_alone(self, item: Id, later: Int) -> Int {
  kind = @column.kind_of(item)
  (stranded, waiting, partners) = match @chosen[kind] {
    // Nothing else has its value, so it's alone for good.
    0 if @open[kind] == 1 => (1, @waiting, @partners)
    // Its value is new, so it waits, and the other items with that value become partners.
    0 => (0, @waiting + 1, @partners + @open[kind] - 1)
    // It's the partner of a choice that was waiting.
    1 => (0, @waiting - 1, @partners - 1)
    // It joins choices that are already paired, and so only uses up a partner.
    else => (0, @waiting, @partners - 1)
  }

  // Each later decoy can pair off one choice that's waiting. If just one place is left over after
  // that, and no partner is, it can't hold a new pair.
  is_last_alone = later == waiting + 1 and partners == waiting
  stranded + max(waiting - later, 0) + Int(is_last_alone)
}
