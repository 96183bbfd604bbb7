// The searches that a question takes at one `low`, and what gets the blame if none of them fills
// it.

part of batch

// A band can have most of the bank in it, which is too much to copy for each unfilled question.
const max_listed = 20

// Returns fair decoys that all have room, and prefers those that come early in `candidates`. Other
// panels may have swapped decoys to make that room. Each search has steps of its own.
fn Batch.choose(edit self, rules: Rules, candidates: [Id]) -> List<Id> fails Obstacle {
  proved require rules.has_candidates(candidates)
  claim @plan.has_terms_of(old @plan) and @plan.keeps_panels_of(old @plan)
  claim if fails { identical(@plan, old @plan) }
  claim if fails Obstacle(obstacle) { rules.has_true_facts(obstacle) }

  (free, used_up) = order.split_by_room(rules, order.around_named(rules, candidates), @plan)

  // 1. Search the items with room, unless they lack the named decoy. If they're all that there is,
  // whatever stops this search is to blame.
  var gave_up: Obstacle? = none
  if not rules.lacks_named(free) {
    match search.among(rules, free, @plan, edit @memo) {
      :found(decoys) => return decoys
      :stopped(obstacle) if used_up.is_empty() => fail obstacle
      :stopped(obstacle) => if obstacle is :out_of_steps(_, _) { gave_up = obstacle }
    }
  }

  // 2. Search as if there were no limits. Whatever stops that is to blame, and they aren't.
  possible = free + used_up
  if search.among(rules, possible, @plan, edit @memo) is :stopped(obstacle) { fail obstacle }

  // If no swap can free the named decoy, its limit alone is to blame.
  if rules.named is some(named) and not @may_free(named) { fail blame_limits(rules, [named]) }

  // 3 and 4. Search for chains of swaps, and then for a single swap.
  var chain_steps = Steps { limit: rules.max_swap_steps() }, single_steps = copy chain_steps
  if @may_make_room(possible, rules.question.decoy_count) {
    if @swap_in_chains(rules, possible, edit chain_steps) is some(decoys) { return decoys }
    if @swap_once(rules, possible, edit single_steps) is some(decoys) { return decoys }
  }

  // The limits are to blame, unless a search was cut short and so hasn't shown that.
  if gave_up is some(obstacle) { fail obstacle }
  if chain_steps.has_run_out or single_steps.has_run_out {
    fail Obstacle.out_of_steps(rules.question.max_steps, none)
  }

  fail blame_limits(rules, used_up)
}

fn blame_limits(rules: Rules, used_up: [Id]) -> Obstacle {
  listed = used_up.first_items(max_listed).map(item => rules.bank.items[item])
  :reuse_limit(listed, used_up.size - listed.size)
}
