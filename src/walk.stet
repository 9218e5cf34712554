// Follows a bird's chain in either direction, with one leaf in memory at a time.
import ./flight_store { Store }
import ./leaf { Leaf }
import ./position { Position }
import ./region { Period }
import ./roster { BirdId }

// A place in a chain.
pub type Cursor { leaf: Leaf, index: Size } where index < leaf.positions.size

// Starts at the bird's last position at or before `time`, or if it has none, at its first.
pub fn Cursor.new(store: Store, bird: BirdId, time: Moment) -> Cursor {
  (_, leaf) = store.leaf_for(bird, time)
  index = max(leaf.positions.partition_point(position => position.time <= time) - 1, 0)
  Cursor { leaf, index }
}

pub fn Cursor.position(self) -> Position { @leaf.positions[@index] }

// Returns false, and stays where it is, at the end of the chain.
pub fn Cursor.step_forward(edit self, store: Store) -> Bool {
  if @index + 1 < @leaf.positions.size {
    @index += 1
  } else {
    leaf = store.leaf_after(@leaf) else return false
    self = Cursor { leaf, index: 0 }
  }

  true
}

// Passes on the bird's positions in the period, each with the number of its journey. The first is
// 1, and the next begins after each silence that's too long.
pub fn track<E>(store: Store, bird: BirdId, period: Period, visit: fn(Int, Position) fails E) {
  var cursor = Cursor(store, bird, period.since), journey = 1, previous: Position? = none
  if cursor.position().time < period.since and not cursor.step_forward(store) { return }

  while cursor.position().time <= period.until {
    current = cursor.position()
    if previous is some(earlier)
        and not position.are_joined(earlier, current, store.settings.max_silence) {
      journey += 1
    }

    visit(journey, current)
    previous = current
    if not cursor.step_forward(store) { return }
  }
}
