import system { FakeDisk }
import ./position { Degrees, Position }
import ./region { Area, Period, Region }
import ./samples { at, minute, pages_read, small_store }

with Fs, Disk, FileInfo, FileControl = FakeDisk.new()

const marsh = Area { west: 4, south: 4, east: 6, north: 6 }

// Returns how many stays each crossing of the marsh has.
fn stay_counts(store: Store, max_absence: Duration?) -> List<Int> {
  stays = search.find_stays(store, Region(marsh))
  crossings_of(store, stays, max_absence).map(crossing => crossing.stays.size)
}

test "a silence in the marsh ends a crossing" {
  var store = small_store(2m)
  _ = store.add("tern", [at(0, 5, 5), at(3, 5, 5)])
  expect stay_counts(store, 24h) == [1, 1]
}

test "a silence anywhere on a trip ends a crossing, even in a leaf that the search skips" {
  var store = small_store(1m)
  trip = List.filled_by(19, index => at(index + 1, 50, 50))
  _ = store.add("tern", trip + [at(0, 5, 5), at(20, 5, 5)])
  expect stay_counts(store, 24h) == [2]

  _ = store.apply(:withdraw, "tern", [trip[each(0..19)]])
  expect stay_counts(store, 24h) == [1, 1]
}

test "one bird's flight doesn't fill another's silence" {
  var store = small_store(1m)
  track = List.filled_by(5, time => if time % 4 == 0 { at(time, 5, 5) } else { at(time, 9, 9) })

  // The first two positions put all of the crane's trip in one leaf.
  _ = store.add("crane", track + [at(-2, 5, 5), at(-1, 5, 5)])
  _ = store.add("tern", track.filter(position => position.time != minute(2)))
  expect stay_counts(store, 24h) == [2, 1, 1]
}

test "an absence is measured between the rounded times" {
  var store = small_store(1m)
  just_outside = Position { time: minute(0) + 1us, lat: 5, lon: 6.1 }
  _ = store.add("tern", [
    at(0, 5, 5),
    just_outside,
    Position { ..at(0, 5, 5), time: minute(0) + 2us },
  ])
  expect stay_counts(store, 0s) == [1, 1]
  expect stay_counts(store, 1us) == [2]
}

test "a bird can leave and come back within one segment, and in no time" {
  var store = small_store(1m)
  _ = store.add("tern", [at(0, 5, 3), Position { time: minute(0) + 1us, lat: 5, lon: 7 }])
  stays = search.find_stays(store, Region(Area { ..marsh, west: 6, east: 4 }))
  expect crossings_of(store, stays, none).size == 2
  expect crossings_of(store, stays, 0s).size == 1
}

test "only a trip that's short enough, and could hide a silence, is read" {
  (max_silence, max_absence, is_read) = each((1m, 5m, false), (1h, 1h, false), (1m, 1h, true))
  var store = small_store(max_silence)
  _ = store.add("tern", List.filled_by(11, time => at(time, if time % 10 == 0 { 5 } else { 9 }, 5)))
  store.commit()

  store = flight_store.open("store", :reading)
  stays = search.find_stays(store, Region(marsh))
  reads = pages_read(() => { _ = crossings_of(store, stays, max_absence) })
  expect (reads > 0) == is_read
}

type Microseconds = Int where 1 <= it <= 4
type NearMarsh = Int where 2 <= it <= 8

// The model's times are never rounded. Here most are, often to the time of a position outside.
test "just the positions in the marsh are inside, however quick the flight" (
  hops: [(Microseconds, NearMarsh); 16],
) {
  var store = small_store(3us), track = List<Position>(), time = minute(0)
  for (wait, lon) in hops {
    time += 1us * wait
    track.push(Position { time, lat: 5, lon: Degrees(lon) })
  }

  _ = store.add("tern", track)
  stays = search.find_stays(store, Region(marsh))
  for max_absence in [0s, 2us, 1h] {
    var inside = List<Position>(), counted = 0
    for crossing in crossings_of(store, stays, max_absence) {
      walk.journey(store, crossing.stays, Period {}, (phase, position) => {
        if phase is :inside { inside.push(position) }
        if phase is :away {
          expect crossing.entered() <= position.time <= crossing.left()
        }
      })

      counted += crossing.positions_inside()
      expect counted == inside.size
    }

    expect inside == track.filter(position => 4 <= position.lon <= 6)
  }
}
