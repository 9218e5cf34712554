// Moves positions between a bird's chain and the tree of those that are withdrawn.
part of flight_store

// Takes positions out of use, and returns how many weren't withdrawn already.
pub fn Store.withdraw(edit self, name: Str, positions: [Position]) -> Size {
  if positions.is_empty() { return 0 }

  bird = @roster.find(name) else fail leaf.Missing { time: positions[0].time }
  leaving = sorted_except(positions, @withdrawn.among(@pages, bird, positions))
  removed = @shorten_chain(bird, leaving)
  @withdrawn.update(edit @pages, :insert, bird, leaving)
  removed
}

// Puts withdrawn positions back in use, and returns how many weren't in use already.
pub fn Store.restore(edit self, name: Str, positions: [Position]) -> Size {
  if positions.is_empty() { return 0 }

  bird = @roster.find(name) else fail leaf.Missing { time: positions[0].time }
  found = @withdrawn.among(@pages, bird, positions)
  @require_in_use(bird, sorted_except(positions, found))

  var returning = found.keys()
  returning.sort_by_int(position => position.time.micros())
  @withdrawn.update(edit @pages, :remove, bird, returning)
  @put_in_chain(bird, returning, :same_parent)
}

fn Store.require_in_use(self, bird: BirdId, sorted: [Position]) {
  var done = 0
  while done < sorted.size { done += @holder_of(bird, sorted[done..]).count }
}

// Says whether any of the bird's positions is in use. Only a withdrawal can leave it with none.
pub fn Store.has_chain(self, bird: BirdId) -> Bool {
  @withdrawn.is_empty() or @directory.find(@pages, bird, region.latest) is not none
}

fn sorted_except(take positions: List<Position>, skipped: Set<Position>) -> List<Position> {
  if not skipped.is_empty() { positions.retain(position => not skipped.has(position)) }
  positions.sort_by_int(position => position.time.micros())
  positions
}

// Takes the positions out of the bird's leaves, and returns how many different ones there were.
fn Store.shorten_chain(edit self, bird: BirdId, sorted: [Position]) -> Size {
  var removed = 0, done = 0
  while done < sorted.size {
    holder = @holder_of(bird, sorted[done..])
    done += holder.count
    removed += holder.leaf.positions.size - holder.others.size
    if holder.others.is_empty() {
      @drop_leaf(holder.page, holder.leaf, holder.following)
    } else {
      @shrink_leaf(holder.page, holder.leaf, holder.others, holder.following)
    }
  }

  removed
}

// A leaf that has the first `count` of some positions, and `others` besides. `following` is the
// next leaf's first position.
data Holder { page: PageId, leaf: Leaf, following: Position?, count: Size, others: List<Position> }

// Finds the leaf for the first of the positions, and fails unless it has all that belong there.
fn Store.holder_of(self, bird: BirdId, sorted: [Position]) -> Holder {
  require sorted.size > 0

  if not @has_chain(bird) { fail leaf.Missing { time: sorted[0].time } }

  (page, target) = @leaf_for(bird, sorted[0].time)
  following = @position_after(target)
  count = count_belonging(sorted, page, target, following)
  others = leaf.without(target.positions, sorted[..count])
  Holder { page, leaf: target, following, count, others }
}

// A leaf isn't merged with another, however few positions it keeps, so it has room to restore them.
fn Store.shrink_leaf(edit self, page: PageId, was: Leaf, kept: [Position], following: Position?) {
  shrunk = Leaf { ..was, positions: kept }
  @save_part(Part { page, leaf: shrunk }, following, :same_parent)

  // Its key and the flight from the leaf before both depend on its first position.
  if was.previous is some(previous) and kept[0] != was.positions[0] {
    @change_key(page, was, shrunk)
    @link_forward(previous, page, kept[0])
  }
}

// Frees a leaf, and links its neighbors to each other.
fn Store.drop_leaf(edit self, page: PageId, gone: Leaf, following: Position?) {
  @directory.remove(edit @pages, entry_for(page, gone))
  @spatial.remove(edit @pages, page, gone.parent)
  @pages.free(page)

  if gone.previous is some(previous) { @link_forward(previous, gone.next, following) }

  next = gone.next else return
  if gone.previous is none {
    head = @pages.load<Leaf>(next)
    @change_key(next, head, Leaf { ..head, previous: none })
  }

  link_back(edit @pages, next, gone.previous)
}

// Gives the leaf at `page` a new last flight, which ends at `following`, in the leaf at `next`.
fn Store.link_forward(edit self, page: PageId, next: PageId?, following: Position?) {
  @save_part(Part { page, leaf: Leaf { ..@pages.load<Leaf>(page), next } }, following, :same_parent)
}

fn Store.change_key(edit self, page: PageId, was: Leaf, now: Leaf) {
  @directory.remove(edit @pages, entry_for(page, was))
  @directory.insert(edit @pages, entry_for(page, now))
}

fn entry_for(page: PageId, listed: Leaf) -> directory.Entry {
  since = if listed.previous is none { head_time } else { listed.positions[0].time }
  directory.Entry { bird: listed.bird, since, page }
}
