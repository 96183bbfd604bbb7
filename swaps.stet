// Makes room for a panel whose decoys earlier panels have used up, by giving those panels others.
// One swap may need another, so this looks for chains of them, as a bipartite matching does.

part of batch

// Tries every way to make room with a single swap. Returns decoys that all have room, or none if
// its steps find no way to free enough, and then it changes nothing.
fn Batch.swap_once(edit self, rules: Rules, candidates: [Id], edit steps: Steps) -> List<Id>? {
  claim @plan.has_terms_of(old @plan) and @plan.keeps_panels_of(old @plan)
  claim if result is none { identical(@plan, old @plan) }

  used_up = @plan.used_up()
  free = candidates.filter(item => not used_up.has(item))
  unmatched = rules.bank.traits.filter(column => rules.gives_away(column, free))
  for released in candidates {
    if steps.has_run_out { break }
    if not used_up.has(released) or @plan.holders.of(released).is_empty() { continue }

    // These three only save work. Most items wouldn't give the question a panel, even if freed.
    if rules.named is some(named) and used_up.has(named) and released != named { continue }
    if unmatched.any(column => rules.gives_away(column, [released])) { continue }
    if search.find_around(rules, released, free, @plan, edit steps, edit @memo) is none { continue }

    var walk = Walk(@plan, released, :best_first)
    while @next_swap(edit walk, used_up, edit steps) is some(swap) {
      decreases (walk.holders.size, walk.unoffered())

      left = free.filter(item => item != swap.taken or @plan.has_room(item, 2))
      decoys =
        search.find_around(rules, released, left, @plan, edit steps, edit @memo) else continue
      @apply(swap)
      return decoys
    }
  }

  none
}

// Like `swap_once`, but with any number of swaps. This gives up for good on items that are stuck
// alongside the ones that it wanted. That loses nothing if any item is as good as another, but the
// panel may have needed just those.
fn Batch.swap_in_chains(edit self, rules: Rules, candidates: [Id], edit steps: Steps) -> List<Id>? {
  claim @plan.has_terms_of(old @plan) and @plan.keeps_panels_of(old @plan)
  claim if result is none { identical(@plan, old @plan) }

  var open = candidates.filter(item => @plan.limits[item] != 0)
  loop {
    decreases open.size

    if rules.lacks_named(open) { return none }

    wanted = search.find_decoys(rules, open, @plan, edit steps, edit @memo) catch _ { return none }
    before = copy @plan
    stuck = @make_room(rules, wanted, edit steps) else return wanted
    @plan = before
    open.retain(item => not stuck.has(item))
  }
}

// Returns none once every wanted item has room. Otherwise it returns items that can't be freed
// alongside the others, and one of those is wanted.
fn Batch.make_room(edit self, rules: Rules, wanted: [Id], edit steps: Steps) -> Set<Id>? {
  claim @plan.has_terms_of(old @plan) and @plan.keeps_panels_of(old @plan)

  for item in wanted {
    if @plan.has_room(item) { continue }

    // A named decoy is wanted first, and nothing can stand in for it. So its chain may take the
    // room of another wanted item, which then has to be freed in its turn.
    reserved = if item == rules.named { [item] } else { wanted }
    var chains = Map<Id, Swap>()
    if @find_chain(item, reserved, edit chains, edit steps) is some(end) {
      // Each swap frees the item that the next one takes.
      for swap in chain_from(end, chains) { @apply(swap) }
    } else {
      // Freeing any item that the search reached would have freed this one, unless that took
      // a second swap in some panel.
      return Set.of([item] + chains.keys().filter(reached => not wanted.has(reached)))
    }
  }

  none
}

// Searches breadth first for swaps that free `target`, and returns the spare item that the last of
// them takes. `chains` gets each item that a panel could take, with the swap that takes it.
fn Batch.find_chain(
  edit self,
  target: Id,
  wanted: [Id],
  edit chains: Map<Id, Swap>,
  edit steps: Steps,
) -> Id? {
  var reached = BitSet.of([target]), queue = Deque<Id>()
  queue.push_back(target)
  while queue.pop_front() is some(released) {
    decreases queue.size + @plan.limits.size - reached.count()

    // Two swaps in one panel may each be fair, and not be fair together.
    var walk = Walk(@plan, released, :best_first)
    for earlier in chain_from(released, chains) { walk.skip(earlier.at) }

    while @next_swap(edit walk, reached, edit steps) is some(swap) {
      decreases (walk.holders.size, walk.unoffered())

      taken = swap.taken
      reached.add(taken)
      chains[taken] = swap
      if @plan.has_room(taken, if wanted.has(taken) { 2 } else { 1 }) { return taken }
      queue.push_back(taken)
    }

    if steps.has_run_out { break }
  }

  none
}

// The swaps that lead from `end` back to the target.
fn chain_from(end: Id, chains: Map<Id, Swap>) -> List<Swap> {
  var chain = List<Swap>(), taken = end
  for _ in 0..chains.size {
    swap = chains.get(taken) else break
    chain.push(swap)
    taken = swap.released
  }

  chain
}

fn Batch.apply(edit self, swap: Swap) {
  claim @plan.has_terms_of(old @plan) and @plan.keeps_panels_of(old @plan)

  @plan.assign(swap.at, @plan.swapped(swap.at, swap.released, swap.taken))
}
