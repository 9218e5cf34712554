// Makes crossings of the stays that a search finds.
import ./flight_store { Store }
import ./roster { BirdId }
import ./search { Stay }
import ./walk { Cursor }

// One bird's stays in time order, with only a short trip between each and the next.
pub type Crossing { pub readonly stays: [Stay] } where stays.size > 0
  claim every stay in @stays { stay.bird == @stays[0].bird }

pub fn Crossing.bird(self) -> BirdId { @stays[0].bird }
pub fn Crossing.entered(self) -> Moment { @stays[0].entered }
pub fn Crossing.left(self) -> Moment { @stays[@stays.size - 1].left }
pub fn Crossing.positions_inside(self) -> Int { @stays.sum(stay => stay.positions_inside) }

// Returns the crossings in the order that they began, and for equal times, by the birds' names.
// Without `max_absence`, each stay is a crossing.
pub fn crossings_of(store: Store, stays: [Stay], max_absence: Duration?) -> List<Crossing> {
  var found = combine(store, stays, max_absence)
  found.sort_by(crossing => (crossing.entered(), store.roster.names[crossing.bird()][..]))
  found
}

// Each bird's stays have to come together, and in time order.
fn combine(store: Store, stays: [Stay], max_absence: Duration?) -> List<Crossing> {
  var crossings = List<Crossing>(), start = 0, cursor: Cursor? = none
  for index, stay in stays {
    comes_back = stays.get(index + 1) is some(next)
      and is_back_in_time(stay, next, max_absence)
      and flies_between(store, edit cursor, stay, next)
    if not comes_back {
      crossings.push(Crossing { stays: stays[start..=index] })
      start = index + 1
    }
  }

  crossings
}

fn is_back_in_time(earlier: Stay, later: Stay, max_absence: Duration?) -> Bool {
  earlier.bird == later.bird
    and max_absence is some(limit)
    and later.entered - earlier.left <= limit
}

// Says whether the trip between two stays is free of long silences. The search may have skipped its
// leaves, so this follows the chain. `cursor` is kept, since the next trip is often in the same
// leaf.
fn flies_between(store: Store, edit cursor: Cursor?, earlier: Stay, later: Stay) -> Bool {
  (since, until) = (earlier.last_segment.end.time, later.first_segment.start.time)
  if until - since <= store.settings.max_silence { return true }

  var walker = cursor.take() else Cursor(store, earlier.bird, since)
  walker.move_to(store, earlier.bird, since)
  is_unbroken = walker.fly_to(store, until)
  cursor = walker
  is_unbroken
}
