// A leaf: a page of one bird's consecutive positions, linked to the pages before and after it. It
// holds the segments that start at those positions, so the last one may end in the next leaf.
import bytes { Bytes }
import ./bounds { Bounds }
import ./pager { PageId }
import ./position { Position, Segment }
import ./roster { BirdId }

// The most positions that are sure to fit in a page.
pub const max_capacity = 212

pub type Capacity = Int where 2 <= it <= max_capacity

pub data Leaf {
  bird: BirdId,
  positions: List<Position>,
  previous: PageId? = none,
  next: PageId? = none,
  parent: PageId? = none,  // The node of the spatial tree that has this leaf's bounds.
} where positions.size > 0 and is_in_time_order(positions)

pub Leaf is Bytes

// A bird can't be in two places at this time.
pub data Conflict { time: Moment }

// The bird doesn't have a position that was named, which has this time.
pub data Missing { time: Moment }

// Each time is later than the one before, so none is repeated.
pub fn is_in_time_order(positions: [Position]) -> Bool {
  every i in 1..positions.size { positions[i - 1].time < positions[i].time }
}

pub proof fn all_pairs_are_in_order(positions: [Position]) {
  require is_in_time_order(positions)
  claim every j in 0..positions.size {
    every i in 0..j { positions[i].time < positions[j].time }
  }
}

// A merge that's no longer than what was stored has nothing new in it.
pub proof fn same_size_adds_nothing(stored: [Position], merged: [Position]) {
  require is_in_time_order(stored), every position in stored { merged.has(position) }
  claim if merged.size == stored.size {
    every position in merged { stored.has(position) }
  }

  pigeonhole(stored, position => position, merged)
}

pub fn Leaf.can_precede(self, other: Leaf) -> Bool {
  @bird == other.bird and @positions[@positions.size - 1].time < other.positions[0].time
}

// Returns the segment that starts at `index`. `following` is the next leaf's first position.
pub fn Leaf.segment(self, index: Size, following: Position?, max_silence: Duration) -> Segment {
  // It runs to the bird's next position, in this leaf or the next, unless that's too much later.
  spec start = @positions[index]
  spec next = if index + 1 < @positions.size { some(@positions[index + 1]) } else { following }
  claim result.start == start
  claim result.end
    == if next is some(end) and position.are_joined(start, end, max_silence) { end } else { start }

  Segment(@positions[index], @positions.get(index + 1) else following, max_silence)
}

pub fn Leaf.bounds(self, following: Position?, max_silence: Duration) -> Bounds {
  // A search that could meet one of the leaf's segments never skips the leaf.
  claim every index in 0..@positions.size {
    result.contains(Bounds.around(@segment(index, following, max_silence)))
  }

  // The flight to the next leaf is covered too.
  claim result.contains(
    Bounds.around(Segment(@positions[@positions.size - 1], following, max_silence))
  )

  var bounds = Bounds.around(@segment(0, following, max_silence))
  for index in 1..@positions.size {
    bounds = bounds.union(Bounds.around(@segment(index, following, max_silence)))
  }

  bounds
}

// Puts each arriving position in its place among the stored ones. One that falls between two of
// them thereby replaces their segment with two.
pub fn merge(stored: [Position], arriving: [Position]) -> List<Position> {
  require is_in_time_order(stored)
  require every i in 1..arriving.size { arriving[i - 1].time <= arriving[i].time }

  // Nothing is repeated, out of order, lost or made up.
  claim if succeeds { is_in_time_order(result) }
  claim if succeeds {
    every position: Position {
      result.has(position) == (stored.has(position) or arriving.has(position))
    }
  }

  // It only refuses two different positions with the same time.
  claim if fails {
    any one: Position {
      any other: Position {
        (stored.has(one) or arriving.has(one))
          and (stored.has(other) or arriving.has(other))
          and one.time == other.time
          and one != other
      }
    }
  }

  var merged = List<Position>(), stored_done = 0, arriving_done = 0
  while stored_done < stored.size or arriving_done < arriving.size {
    // What has been merged is in order, and none of it is later than what remains.
    invariant is_in_time_order(merged)
    invariant if merged.last() is some(last) {
      (stored_done == stored.size or last.time <= stored[stored_done].time)
        and (arriving_done == arriving.size or last.time <= arriving[arriving_done].time)
    }

    invariant every position: Position {
      merged.has(position)
        == (stored[..stored_done].has(position) or arriving[..arriving_done].has(position))
    }

    is_stored_next = arriving_done == arriving.size
      or (stored_done < stored.size and stored[stored_done].time <= arriving[arriving_done].time)
    next = if is_stored_next { stored[stored_done] } else { arriving[arriving_done] }
    if is_stored_next { stored_done += 1 } else { arriving_done += 1 }

    if merged.last() is some(last) and last.time == next.time {
      if last != next { fail Conflict { time: next.time } }
    } else {
      merged.push(next)
    }
  }

  merged
}

// Takes positions out from among the stored ones, which replaces the two segments at each with one.
pub fn without(stored: [Position], leaving: [Position]) -> List<Position> {
  require is_in_time_order(stored)
  require every i in 1..leaving.size { leaving[i - 1].time <= leaving[i].time }

  // Just the named positions go, and it only refuses one that isn't stored.
  claim succeeds == every position in leaving { stored.has(position) }
  claim if succeeds { is_in_time_order(result) }
  claim if succeeds {
    every position: Position {
      result.has(position) == (stored.has(position) and not leaving.has(position))
    }
  }

  var kept = List<Position>(), done = 0
  for index, position in stored {
    // `done` stops for good at the first of `leaving` that isn't stored.
    invariant every i in 0..done { stored[..index].has(leaving[i]) }
    invariant done == leaving.size or not stored[..index].has(leaving[done])
    invariant every other: Position {
      kept.has(other) == (stored[..index].has(other) and not leaving[..done].has(other))
    }

    start = done
    while leaving.get(done) == position { done += 1 }

    if done == start { kept.push(position) }
  }

  if done < leaving.size { fail Missing { time: leaving[done].time } }
  kept
}

// `packed` fills each leaf but the last, which suits the end of a chain, where new positions come.
// `even` leaves room in all of them, so that a run of late positions doesn't split one each time.
pub type Filling = packed | even

// Cuts positions into as few leaves' worth as will hold them.
pub fn split(positions: [Position], capacity: Capacity, filling: Filling) -> List<List<Position>> {
  claim result.flat_map(bundle => bundle) == positions
  claim every bundle in result { 1 <= bundle.size <= capacity }

  var bundles = List<List<Position>>(), done = 0
  while done < positions.size {
    remaining = positions.size - done
    size = match filling {
      :packed => min(remaining, capacity)
      :even => remaining.ceil_div(remaining.ceil_div(capacity))
    }

    bundles.push(positions[done..done + size])
    done += size
  }

  bundles
}
