// Follows a bird's chain in either direction, with one leaf in memory at a time.
import ./chain { PagedLeaf }
import ./flight_store { Store }
import ./leaf { Leaf }
import ./pager { Damaged }
import ./position { Position }
import ./region { Period }
import ./roster { BirdId }
import ./search { Stay }
import ./silence { Suspect }

// A place in a chain.
pub type Cursor { pub readonly leaf: Leaf, index: Size } where index < leaf.positions.size

// Starts at the bird's last position at or before `time`, or if it has none, at its first.
pub fn Cursor.new(store: Store, bird: BirdId, time: Moment) -> Cursor {
  leaf = store.leaf_for(bird, time).leaf
  Cursor { index: index_at(leaf, time), leaf }
}

// Goes to a position that the bird is known to have. It reads no page if that's in its own leaf.
pub fn Cursor.move_to(edit self, store: Store, bird: BirdId, time: Moment) {
  claim if succeeds {
    @is_at(bird, time) and (@leaf == old @leaf or silence.was_read(@leaf))
  }

  @index = index_at(@leaf, time)
  if @is_at(bird, time) { return }

  PagedLeaf { page, leaf } = store.leaf_for(bird, time)
  self = Cursor { index: index_at(leaf, time), leaf }
  if not @is_at(bird, time) {
    fail Damaged { page, problem: "the directory leads to it for the wrong time" }
  }
}

pub fn Cursor.is_at(self, bird: BirdId, time: Moment) -> Bool {
  @leaf.bird == bird and @position().time == time
}

fn index_at(leaf: Leaf, time: Moment) -> Size {
  max(leaf.positions.partition_point(position => position.time <= time) - 1, 0)
}

pub fn Cursor.position(self) -> Position { @leaf.positions[@index] }

// Returns false, and stays where it is, at the end of the chain.
pub fn Cursor.step_forward(edit self, store: Store) -> Bool {
  if @index + 1 < @leaf.positions.size {
    @index += 1
  } else {
    leaf = store.leaf_after(@leaf) else return false
    self = Cursor { leaf, index: 0 }
  }

  true
}

fn Cursor.step_back(edit self, store: Store) -> Bool {
  if @index > 0 {
    @index -= 1
  } else {
    leaf = store.leaf_before(@leaf) else return false
    self = Cursor { index: leaf.positions.size - 1, leaf }
  }

  true
}

// Steps forward as far as `time`. Returns false if too long a silence or the chain's end comes
// first.
pub fn Cursor.fly_to(edit self, store: Store, time: Moment) -> Bool {
  // If it gets there, there was no long silence on the way.
  spec start = old self
  claim if succeeds and result {
    every suspect: Suspect {
      if suspect.is_longer_than(store.settings.max_silence)
          and suspect.is_within(start.leaf.bird, start.position().time, time) {
        suspect.is_broken_by(start.leaf) or suspect.is_ruled_out()
      }
    }
  }

  claim if succeeds { @leaf == start.leaf or silence.was_read(@leaf) }

  while @position().time < time {
    invariant @leaf.bird == start.leaf.bird and (@leaf == start.leaf or silence.was_read(@leaf))

    // No step is long enough to pass over a long silence without landing in it.
    invariant every suspect: Suspect {
      if suspect.is_longer_than(store.settings.max_silence)
          and suspect.overlaps(start.leaf.bird, start.position().time, @position().time) {
        suspect.is_broken_by(start.leaf) or suspect.is_ruled_out()
      }
    }

    earlier = @position()
    if not @step_forward(store) { return false }
    if not position.are_joined(earlier, @position(), store.settings.max_silence) { return false }
  }

  true
}

// Passes on the bird's positions in the period, each with the number of its journey. The first is
// 1, and the next begins after each silence that's too long.
pub fn track<E>(store: Store, bird: BirdId, period: Period, visit: fn(Int, Position) fails E) {
  // Two positions in a row have the same number exactly when the silence between them isn't too
  // long.
  claim before pass_on<Int>(number, later, _) {
    if last pass_on<Int>(last_number, earlier, _) returned _ {
      number
        == if position.are_joined(earlier, later, store.settings.max_silence) {
          last_number
        } else {
          last_number + 1
        }
    } else {
      number == 1
    }
  }

  var cursor = Cursor(store, bird, period.since), journey = 1, previous: Position? = none
  if cursor.position().time < period.since and not cursor.step_forward(store) { return }

  while cursor.position().time <= period.until {
    invariant match previous {
      some(earlier) => last pass_on<Int>(last_number, passed, _) returned _
        and last_number == journey
        and passed == earlier
      none => pass_on<Int> never called and journey == 1
    }

    current = cursor.position()
    if previous is some(earlier)
        and not position.are_joined(earlier, current, store.settings.max_silence) {
      journey += 1
    }

    pass_on(journey, current, visit)
    previous = current
    if not cursor.step_forward(store) { return }
  }
}

pub type Phase = before | inside | away | after

// Passes on the journey that a crossing's stays are part of, as far as `period` or a silence
// allows. Everything from the first stay's first segment to the last one's last is always included.
pub fn journey<E>(store: Store, stays: [Stay], period: Period, visit: fn(Phase, Position) fails E) {
  require stays.size > 0

  // It goes forward in time, and never through too long a silence.
  claim before pass_on<Phase>(_, later, _) {
    if last pass_on<Phase>(_, earlier, _) returned _ {
      0 < later.time.micros() - earlier.time.micros() <= store.settings.max_silence.micros()
    }
  }

  var cursor = Cursor(store, stays[0].bird, journey_start(store, stays[0], period.since))
  var stays_begun = 0, inside_to_come = 0
  until = max(period.until, stays[stays.size - 1].last_segment.end.time)
  loop {
    // The positions inside are counted off, since `left` is rounded up, and so could equal the time
    // of a position that's just outside.
    current = cursor.position()
    while stays.get(stays_begun) is some(stay) and stay.entered <= current.time {
      stays_begun += 1
      inside_to_come += stay.positions_inside
    }

    if stays_begun == 0 {
      pass_on(Phase.before, current, visit)
    } else if inside_to_come > 0 {
      inside_to_come -= 1
      pass_on(Phase.inside, current, visit)
    } else if stays_begun < stays.size {
      pass_on(Phase.away, current, visit)
    } else {
      pass_on(Phase.after, current, visit)
    }

    if not cursor.step_forward(store) or cursor.position().time > until { return }
    if not position.are_joined(current, cursor.position(), store.settings.max_silence) { return }
  }
}

fn journey_start(store: Store, stay: Stay, since: Moment) -> Moment {
  var first = stay.first_segment.start, cursor = Cursor(store, stay.bird, first.time)
  while cursor.step_back(store) and cursor.position().time >= since {
    if not position.are_joined(cursor.position(), first, store.settings.max_silence) { break }
    first = cursor.position()
  }

  first.time
}

// A claim can't name a parameter's calls, so each walk only calls `visit` through here.
fn pass_on<Label, E>(label: Label, position: Position, visit: fn(Label, Position) fails E) {
  visit(label, position)
}
