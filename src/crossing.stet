// Makes crossings of the stays that a search finds.
import ./flight_store { Store }
import ./roster { BirdId }
import ./search { Stay }
import ./silence { Suspect }
import ./walk { Cursor }

// One bird's stays in time order, with only a short trip between each and the next.
pub type Crossing { pub readonly stays: [Stay] } where stays.size > 0
  claim every stay in @stays { stay.bird == @stays[0].bird }

pub fn Crossing.bird(self) -> BirdId { @stays[0].bird }
pub fn Crossing.entered(self) -> Moment { @stays[0].entered }
pub fn Crossing.left(self) -> Moment { @last_stay().left }
pub fn Crossing.positions_inside(self) -> Int { @stays.sum(stay => stay.positions_inside) }

fn Crossing.last_stay(self) -> Stay { @stays[@stays.size - 1] }

pub spec fn Crossing.meets(self, suspect: Suspect) -> Bool {
  suspect.overlaps(@bird(), @entered(), @left())
}

// Returns the crossings in the order that they began, and for equal times, by the birds' names.
// Each bird's stays have to come together, in time order. Without `max_absence`, none is combined.
pub fn crossings_of(store: Store, stays: [Stay], max_absence: Duration?) -> List<Crossing> {
  // Ordering them loses and repeats none.
  claim if succeeds {
    last combine(_, stays, max_absence) returned combined and is_permutation(result, combined)
  }

  // Combining stays brings in no long silence that they didn't have.
  claim if succeeds and every stay in stays { stay.is_within_its_segments() } {
    every crossing in result {
      every suspect: Suspect {
        if suspect.is_longer_than(store.settings.max_silence) and crossing.meets(suspect) {
          suspect.is_ruled_out() or stays.any(stay => stay.meets(suspect))
        }
      }
    }
  }

  var found = combine(store, stays, max_absence)
  prove every crossing in found {
    every stay in crossing.stays { stays.has(stay) }
  }

  prove every crossing in found {
    every suspect: Suspect {
      if crossing.meets(suspect) and every stay in stays { stay.is_within_its_segments() } {
        is_in_stay_or_trip(suspect, crossing.stays)
      }
    }
  } by {
    stays_and_trips_cover(crossing.stays, suspect)
  }

  found.sort_by(crossing => (crossing.entered(), store.roster.names[crossing.bird()][..]))
  found
}

fn combine(store: Store, stays: [Stay], max_absence: Duration?) -> List<Crossing> {
  // Each stay is part of exactly one crossing.
  claim if succeeds { result.flat_map(crossing => crossing.stays) == stays }

  // A crossing has no absence that's too long, and no trip that wasn't found to be unbroken.
  claim if succeeds {
    every crossing in result {
      every i in 1..crossing.stays.size {
        are_linked(crossing.stays[i - 1], crossing.stays[i], max_absence)
      }
    }
  }

  // No stopover is counted twice, unless a silence was found in it.
  claim if succeeds {
    every i in 1..result.size {
      are_apart(result[i - 1].last_stay(), result[i].stays[0], max_absence)
    }
  }

  claim if succeeds {
    every crossing in result {
      has_no_silent_trip(crossing.stays, store.settings.max_silence)
    }
  }

  var crossings = List<Crossing>(), start = 0, cursor: Cursor? = none
  for index, stay in stays {
    // The stays from `start` on are waiting for the end of their crossing.
    invariant start <= index and (start < stays.size) == (index < stays.size)
    invariant crossings.flat_map(crossing => crossing.stays) == stays[..start]
    invariant every i in start + 1..min(index + 1, stays.size) {
      are_linked(stays[i - 1], stays[i], max_absence)
    }

    invariant if crossings.last() is some(last) and stays.get(start) is some(first) {
      are_apart(last.last_stay(), first, max_absence)
    }

    invariant if cursor is some(kept) { silence.was_read(kept.leaf) }
    invariant every crossing in crossings {
      has_no_silent_trip(crossing.stays, store.settings.max_silence)
    }

    invariant has_no_silent_trip(
      stays[start..min(index + 1, stays.size)],
      store.settings.max_silence,
    )

    comes_back = stays.get(index + 1) is some(next)
      and is_back_in_time(stay, next, max_absence)
      and flies_between(store, edit cursor, stay, next)
    if not comes_back {
      crossings.push(Crossing { stays: stays[start..=index] })
      start = index + 1
    }
  }

  crossings
}

// A silence that overlaps a crossing has to meet one of its stays, or fall within one of its trips.
proof fn stays_and_trips_cover(stays: [Stay], suspect: Suspect) {
  require stays.size > 0, every stay in stays { stay.bird == suspect.bird }
  require stays[0].first_segment.start.time < suspect.until
  require suspect.since < stays[stays.size - 1].last_segment.end.time
  claim is_in_stay_or_trip(suspect, stays)

  if stays.size > 1 and suspect.since < stays[stays.size - 2].last_segment.end.time {
    stays_and_trips_cover(stays[..stays.size - 1], suspect)
  }
}

spec fn is_in_stay_or_trip(suspect: Suspect, stays: [Stay]) -> Bool {
  any stay in stays { stay.meets(suspect) }
    or any i in 1..stays.size { is_on_trip(suspect, stays[i - 1], stays[i]) }
}

spec fn has_no_silent_trip(stays: [Stay], max_silence: Duration) -> Bool {
  every i in 1..stays.size {
    every suspect: Suspect {
      if suspect.is_longer_than(max_silence) and is_on_trip(suspect, stays[i - 1], stays[i]) {
        suspect.is_ruled_out()
      }
    }
  }
}

spec fn is_on_trip(suspect: Suspect, earlier: Stay, later: Stay) -> Bool {
  suspect.is_within(earlier.bird, earlier.last_segment.end.time, later.first_segment.start.time)
}

spec fn are_linked(earlier: Stay, later: Stay, max_absence: Duration?) -> Bool {
  is_back_in_time(earlier, later, max_absence) and flies_between(_, _, earlier, later) returned true
}

spec fn are_apart(earlier: Stay, later: Stay, max_absence: Duration?) -> Bool {
  not is_back_in_time(earlier, later, max_absence)
    or flies_between(_, _, earlier, later) returned false
}

fn is_back_in_time(earlier: Stay, later: Stay, max_absence: Duration?) -> Bool {
  spec absence = later.entered.micros() - earlier.left.micros()
  claim result
    == (earlier.bird == later.bird and max_absence is some(limit) and absence <= limit.micros())

  earlier.bird == later.bird
    and max_absence is some(limit)
    and later.entered - earlier.left <= limit
}

// Says whether the trip between two stays is free of long silences. The search may have skipped its
// leaves, so this follows the chain. `cursor` is kept, since the next trip is often in the same
// leaf.
fn flies_between(store: Store, edit cursor: Cursor?, earlier: Stay, later: Stay) -> Bool {
  claim if succeeds and result {
    every suspect: Suspect {
      if suspect.is_longer_than(store.settings.max_silence)
          and is_on_trip(suspect, earlier, later) {
        suspect.is_ruled_out() or (old cursor is some(kept) and suspect.is_broken_by(kept.leaf))
      }
    }
  }

  claim if succeeds and cursor is some(moved) {
    silence.was_read(moved.leaf) or (old cursor is some(kept) and kept.leaf == moved.leaf)
  }

  (since, until) = (earlier.last_segment.end.time, later.first_segment.start.time)
  if until - since <= store.settings.max_silence { return true }

  var walker = cursor.take() else Cursor(store, earlier.bird, since)
  walker.move_to(store, earlier.bird, since)
  is_unbroken = walker.fly_to(store, until)
  cursor = walker
  is_unbroken
}
