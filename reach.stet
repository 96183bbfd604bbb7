// Counts the room that swaps could bring to a question. A swap only moves room about, so if there's
// too little, no search is needed to know that the limits are in the way.

part of batch

// Some items, with all those that swaps lead to from them, and the room that they have in all.
data Reach { items: BitSet = BitSet.new(), room: Int = 0 }

// If this is false, no swaps can fill the question. If it's true, a search still has to find them.
fn Batch.may_make_room(edit self, candidates: [Id], needed: Size) -> Bool {
  claim identical(@plan, old @plan)

  // One swap can make another fair, so it's only the first room that fair swaps have to reach.
  @may_reach(candidates, 1, :fair) and @may_reach(candidates, needed, :in_band)
}

// If this is false, the item has no room, and no chain of swaps can give it any.
fn Batch.may_free(edit self, item: Id) -> Bool {
  claim identical(@plan, old @plan)

  @plan.has_room(item) or @may_reach([item], 1, :fair)
}

// This starts from what's in `dead_ends`, so that a run of hopeless questions explores it only
// once. That can only count too much room.
fn Batch.may_reach(edit self, candidates: [Id], needed: Size, swaps: Swaps) -> Bool {
  claim identical(@plan, old @plan)

  var reach = copy (@dead_ends.get(swaps) else Reach {}), queue = Deque<Id>()
  for item in candidates {
    if reach.add(item, @plan.room(item)) { queue.push_back(item) }
    if reach.room >= needed { return true }
  }

  // Counting takes none of the question's steps.
  var steps = Steps { limit: Size.largest() }
  while queue.pop_front() is some(released) {
    decreases queue.size + @plan.limits.size - reach.items.count()

    var walk = Walk(@plan, released, swaps)
    while @next_swap(edit walk, reach.items, edit steps) is some(swap) {
      decreases (walk.holders.size, walk.unoffered())

      if reach.add(swap.taken, @plan.room(swap.taken)) { queue.push_back(swap.taken) }
      if reach.room >= needed { return true }
    }
  }

  @dead_ends[swaps] = reach
  false
}

// Returns whether the item is new.
fn Reach.add(edit self, item: Id, room: Size) -> Bool {
  if not @items.add(item) { return false }
  @room += room
  true
}
