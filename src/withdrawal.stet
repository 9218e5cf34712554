// Moves positions between a bird's chain and the tree of those that are withdrawn.
part of flight_store

// Takes positions out of use, and returns how many weren't withdrawn already.
pub fn Store.withdraw(edit self, name: Str, positions: [Position]) -> Size {
  // The rows that weren't withdrawn yet, and no others, both leave the chain and enter the tree.
  claim if succeeds and not positions.is_empty() {
    @roster.find(name) is some(id)
      and last Withdrawn.among(_, _, id, positions) returned repeats
      and last Store.shorten_chain(_, whose, moved) returned _
      and whose == id
      and Withdrawn.update(_, _, Update.insert, id, moved) returned _
      and every position: Position {
        moved.has(position) == (positions.has(position) and not repeats.has(position))
      }
  }

  if positions.is_empty() { return 0 }

  bird = @roster.find(name) else fail leaf.Missing { time: positions[0].time }
  leaving = sorted_except(positions, @withdrawn.among(@pages, bird, positions))
  removed = @shorten_chain(bird, leaving)
  @withdrawn.update(edit @pages, :insert, bird, leaving)
  removed
}

// Puts withdrawn positions back in use, and returns how many weren't in use already.
pub fn Store.restore(edit self, name: Str, positions: [Position]) -> Size {
  // The rows that were withdrawn, and no others, both leave the tree and enter the chain.
  claim if succeeds and not positions.is_empty() {
    @roster.find(name) is some(id)
      and last Withdrawn.among(_, _, id, positions) returned listed
      and last Store.put_in_chain(_, whose, moved, _) returned _
      and whose == id
      and Withdrawn.update(_, _, Update.remove, id, moved) returned _
      and every position: Position { moved.has(position) == listed.has(position) }
  }

  if positions.is_empty() { return 0 }

  bird = @roster.find(name) else fail leaf.Missing { time: positions[0].time }
  found = @withdrawn.among(@pages, bird, positions)
  @require_in_use(bird, sorted_except(positions, found))

  var returning = found.keys()
  returning.sort_by_int(position => position.time.micros())
  @withdrawn.update(edit @pages, :remove, bird, returning)
  @put_in_chain(bird, returning, :same_parent)
}

fn Store.require_in_use(self, bird: BirdId, sorted: [Position]) {
  var done = 0
  while done < sorted.size { done += @holder_of(bird, sorted[done..]).count }
}

// Takes the positions out of the bird's leaves, and returns how many different ones there were.
fn Store.shorten_chain(edit self, bird: BirdId, sorted: [Position]) -> Size {
  claim if succeeds {
    every position in sorted { is_taken_out(bird, position) }
  }

  // A leaf gains nothing, and loses no position but these.
  claim before Store.drop_leaf(_, gone, following) {
    is_as_read(gone, following) and every position in gone.leaf.positions { sorted.has(position) }
  }

  claim before Store.shrink_leaf(_, was, kept, following) {
    is_as_read(was, following)
      and every position in was.leaf.positions { kept.has(position) or sorted.has(position) }
      and every position in kept { was.leaf.positions.has(position) }
  }

  var removed = 0, done = 0
  while done < sorted.size {
    // Each round deals with one leaf's share of the positions.
    invariant every i in 0..done { is_taken_out(bird, sorted[i]) }

    holder = @holder_of(bird, sorted[done..])
    done += holder.count
    removed += holder.target.leaf.positions.size - holder.others.size
    if holder.others.is_empty() {
      @drop_leaf(holder.target, holder.following)
    } else {
      @shrink_leaf(holder.target, holder.others, holder.following)
    }
  }

  removed
}

// Says whether the position was in one of the bird's leaves, which has been freed or saved without
// it.
spec fn is_taken_out(bird: BirdId, position: Position) -> Bool {
  any Store.drop_leaf(_, gone, _) returned _ {
    gone.leaf.bird == bird and gone.leaf.positions.has(position)
  }
    or any Store.shrink_leaf(_, was, kept, _) returned _ {
      was.leaf.bird == bird and was.leaf.positions.has(position) and not kept.has(position)
    }
}

spec fn is_as_read(target: PagedLeaf, following: Position?) -> Bool {
  last Store.holder_of returned holder and (holder.target, holder.following) == (target, following)
}

// A leaf that has the first `count` of some positions, and `others` besides. `following` is the
// next leaf's first position.
data Holder { target: PagedLeaf, following: Position?, count: Size, others: List<Position> }

// Finds the leaf for the first of the positions, and fails unless it has all that belong there.
fn Store.holder_of(self, bird: BirdId, sorted: [Position]) -> Holder {
  require sorted.size > 0
  claim if succeeds {
    last Store.leaf_for returned found
      and found == result.target
      and last Store.position_after(current: found.leaf) returned next
      and next == result.following
  }

  claim if succeeds {
    result.target.leaf.bird == bird
      and 0 < result.count <= sorted.size
      and every i in 0..result.count {
        result.target.leaf.positions.has(sorted[i]) and not result.others.has(sorted[i])
      }
      and every position in result.target.leaf.positions {
        result.others.has(position) or sorted.has(position)
      }
      and every position in result.others { result.target.leaf.positions.has(position) }
  }

  if not @has_chain(bird) { fail leaf.Missing { time: sorted[0].time } }

  target = @leaf_for(bird, sorted[0].time)
  following = @position_after(target.leaf)
  count = count_belonging(sorted, target, following)
  others = leaf.without(target.leaf.positions, sorted[..count])
  Holder { target, following, count, others }
}

// A leaf isn't merged with another, however few positions it keeps, so it has room to restore them.
fn Store.shrink_leaf(edit self, was: PagedLeaf, kept: [Position], following: Position?) {
  // The leaf is saved with its links, and the one before it is told of a new first position.
  claim if succeeds {
    any Store.save_leaf(_, saved, end, _) returned _ {
      saved.page == was.page
        and saved.leaf == Leaf { ..was.leaf, positions: kept }
        and end == following
    }
  }

  claim if succeeds and was.leaf.previous is some(previous) and kept[0] != was.leaf.positions[0] {
    Store.link_forward(_, previous, some(was.page), some(kept[0])) returned _
  }

  // allow(slow-guard): checking the order costs less than storing the leaf.
  shrunk = PagedLeaf { page: was.page, leaf: Leaf { ..was.leaf, positions: kept } }
  @save_leaf(shrunk, following, :same_parent)

  // Its key and the flight from the leaf before both depend on its first position.
  if was.leaf.previous is some(previous) and kept[0] != was.leaf.positions[0] {
    @change_key(was, shrunk)
    @link_forward(previous, was.page, kept[0])
  }
}

// Frees a leaf, and links its neighbors to each other.
fn Store.drop_leaf(edit self, gone: PagedLeaf, following: Position?) {
  claim if succeeds and gone.leaf.previous is some(previous) {
    Store.link_forward(_, previous, gone.leaf.next, following) returned _
  }

  claim if succeeds and gone.leaf.next is some(next) {
    link_back(_, next, gone.leaf.previous) returned _
  }

  @directory.remove(edit @pages, gone.entry())
  @spatial.remove(edit @pages, gone.page, gone.leaf.parent)
  @pages.free(gone.page)

  if gone.leaf.previous is some(previous) { @link_forward(previous, gone.leaf.next, following) }

  next = gone.leaf.next else return
  if gone.leaf.previous is none {
    head = PagedLeaf { page: next, leaf: @pages.load<Leaf>(next) }
    @change_key(head, PagedLeaf { page: next, leaf: Leaf { ..head.leaf, previous: none } })
  }

  link_back(edit @pages, next, gone.leaf.previous)
}

// Gives the leaf at `page` a new last flight, which ends at `following`, in the leaf at `next`.
fn Store.link_forward(edit self, page: PageId, next: PageId?, following: Position?) {
  // The link is all that changes in the leaf.
  claim if succeeds {
    last Store.save_leaf(_, saved, end, _) returned _
      and saved.page == page
      and end == following
      and any Pager.load<Leaf>(_, loaded) returned was {
        loaded == page and saved.leaf == Leaf { ..was, next }
      }
  }

  linked = PagedLeaf { page, leaf: Leaf { ..@pages.load<Leaf>(page), next } }
  @save_leaf(linked, following, :same_parent)
}

fn Store.change_key(edit self, was: PagedLeaf, now: PagedLeaf) {
  @directory.remove(edit @pages, was.entry())
  @directory.insert(edit @pages, now.entry())
}
