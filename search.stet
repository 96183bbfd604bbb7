// Finds the decoys for one panel.

import ./bank { Id }
import ./draft { Draft }
import ./memo { Memo }
import ./obstacle { Obstacle }
import ./order
import ./pairing { Lineup }
import ./plan { Plan }
import ./promises
import ./rules { Rules, Tilt }

// Returns every item that the band offers as a decoy.
internal fn list_candidates(rules: Rules) -> List<Id> {
  claim rules.has_candidates(result)

  var candidates = List<Id>()
  for item in 0..rules.bank.items.size {
    invariant candidates == range_list(0, item).filter(
      other => promises.is_candidate(rules.bank, rules.question, rules.low, rules.answer, other)
    )

    if rules.is_candidate(item) { candidates.push(item) }
  }

  candidates
}

// How many sets of decoys a search may try, and how many it has.
internal data Steps {
  limit: Size,
  taken: Size = 0,
  // Whether a step was refused. If so, finding nothing doesn't show that there's nothing to find.
  has_run_out: Bool = false,
}

internal fn Steps.take_one(edit self) -> Bool {
  if @taken < @limit { @taken += 1 } else { @has_run_out = true }
  not @has_run_out
}

internal type Finding = found(List<Id>) | stopped(Obstacle)

// Runs `find_decoys` with all of the question's steps.
internal fn among(rules: Rules, candidates: [Id], plan: Plan, edit memo: Memo) -> Finding {
  proved require not rules.lacks_named(candidates)
  claim if result is :stopped(obstacle) and rules.has_possible_decoys(candidates) {
    rules.has_true_facts(obstacle)
  }

  claim if result is :stopped(:out_of_steps(limit, _)) { limit == rules.question.max_steps }

  var steps = Steps { limit: rules.question.max_steps }
  decoys = find_decoys(rules, candidates, plan, edit steps, edit memo) catch obstacle {
    return :stopped(obstacle)
  }

  :found(decoys)
}

// Returns a fair set of decoys, and prefers those that come early in `candidates`.
internal fn find_decoys(
  rules: Rules,
  candidates: [Id],
  plan: Plan,
  edit steps: Steps,
  edit memo: Memo,
) -> List<Id> fails Obstacle {
  proved require not rules.lacks_named(candidates)

  if shortage(rules, candidates) is some(obstacle) { fail obstacle }

  var search = Search { rules, plan, steps }
  found = search.extend(Draft(rules.answer), candidates, edit memo) catch obstacle {
    steps = search.steps
    fail obstacle
  }

  steps = search.steps
  if found is some(decoys) { return decoys }
  if search.nearest_miss is some(tilt) { fail Obstacle.unbalanced(tilt.imbalance) }
  fail Obstacle.conflicting_traits
}

// Returns a fair set of decoys that has `first` and some of `others`, if its steps find one.
internal fn find_around(
  rules: Rules,
  first: Id,
  others: [Id],
  plan: Plan,
  edit steps: Steps,
  edit memo: Memo,
) -> List<Id>? {
  var search = Search { rules, plan, steps }, tried = Set<Id>()
  found = search.extend_with(Draft(rules.answer), first, others, edit tried, edit memo) catch _ {
    none
  }

  steps = search.steps
  found
}

type Search {
  rules: read Rules,
  plan: read Plan,
  steps: Steps,
  // The least tilt of any full panel that passed the other rules.
  nearest_miss: Tilt? = none,
}

// Completes a draft with items from `open`, and returns all its decoys. If it returns none, it has
// ruled out every way to do that.
fn Search.extend(edit self, draft: Draft, open: [Id], edit memo: Memo) -> List<Id>? fails Obstacle {
  from constants
  claim @steps.limit == old @steps.limit
  claim if fails Obstacle(obstacle) {
    obstacle is :out_of_steps(limit, _) and limit == @steps.limit
  }

  missing = @rules.question.decoy_count - draft.decoys().size
  if missing == 0 and @rules.is_fair(draft.decoys()) { return copy draft.decoys() }
  if missing == 0 or open.size < missing { return none }

  choices = @next_choices(draft.decoys(), open, missing)
  var lineup = Lineup(@rules, draft, choices, open)

  // A panel that's balanced at each size is the quickest to finish. But a later decoy can make up
  // for a tilt, so the items that cause one are only put off.
  var tried = Set<Id>(), put_off = List<(Int, Id)>()
  while lineup.next((a, b) => order.are_tied(@rules, @plan, a, b, edit memo)) is some(item) {
    if not @steps.take_one() {
      fail Obstacle.out_of_steps(@steps.limit, @nearest_miss?.imbalance)
    }

    match draft.adding(item, edit memo).tilt(@rules) {
      // allow(may-not-terminate): each level adds a decoy, so the depth is the decoy count.
      none => if @extend_with(draft, item, open, edit tried, edit memo) is some(found) {
        return found
      }
      some(tilt) if missing > 1 => put_off.push((tilt.excess, item))
      some(tilt) => @note_miss(tilt)
    }
  }

  put_off.sort_by_int(((excess, _)) => excess)
  for (_, item) in put_off {
    if @extend_with(draft, item, open, edit tried, edit memo) is some(found) { return found }
  }

  none
}

// `tried` has the items that were already tried at this depth. Every panel with one of those has
// been ruled out, so deeper calls leave them out.
fn Search.extend_with(
  edit self,
  draft: Draft,
  item: Id,
  open: [Id],
  edit tried: Set<Id>,
  edit memo: Memo,
) -> List<Id>? {
  from constants
  claim @steps.limit == old @steps.limit
  claim if fails Obstacle(obstacle) {
    obstacle is :out_of_steps(limit, _) and limit == @steps.limit
  }

  tried.add(item)
  grown = draft.adding(item, edit memo)
  rest = if grown.decoys().size == @rules.question.decoy_count {
    List<Id>()
  } else {
    open.filter(other => not tried.has(other) and not @rules.bank.are_equivalent(item, other))
  }

  @extend(grown, rest, edit memo)
}

// Returns some of `open`, at least one of which is in every fair panel. That's the named decoy
// until it's chosen. Then, while a trait would give the answer away, it's the items that match it,
// and the rarest such trait goes first.
fn Search.next_choices(self, chosen: [Id], open: [Id], missing: Int) -> List<Id> {
  var choices = copy open
  if @rules.lacks_named(chosen) { choices.retain(item => item == @rules.named) }
  for column in @rules.bank.traits {
    if not @rules.gives_away(column, chosen) { continue }

    // The last decoy has to match every trait that's left.
    pool = if missing == 1 { choices[..] } else { open }
    matching = pool.filter(item => column.is_shared(@rules.answer, item))
    if matching.size < choices.size { choices = matching }
  }

  choices
}

fn Search.note_miss(edit self, tilt: Tilt) {
  if @nearest_miss is some(nearest) and nearest.excess <= tilt.excess { return }
  @nearest_miss = tilt
}

// Returns the obstacle, if counting is enough to show one.
fn shortage(rules: Rules, candidates: [Id]) -> Obstacle? {
  claim if result is some(obstacle) and rules.has_possible_decoys(candidates) {
    rules.has_true_facts(obstacle)
  }

  claim result is not some(:out_of_steps(_, _))

  if rules.named is some(named) and rules.bank.are_equivalent(rules.answer, named) {
    return :named_equivalent(rules.bank.items[named])
  }

  needed = rules.question.decoy_count
  distinct = rules.bank.count_meanings(candidates, needed)
  if distinct >= needed {
    column = try rules.bank.traits.first_where(column => rules.gives_away(column, candidates))
    return :giveaway(column.name)
  }

  found = candidates.size + rules.count_barred_in_band()
  if found < needed {
    :too_few_in_band(found, needed)
  } else {
    :too_many_equivalents(distinct, needed)
  }
}
