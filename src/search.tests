import system { FakeDisk }
import ./flight_store
import ./position { Degrees, Position }
import ./region { Area, Period }
import ./samples { at, minute, small_store }
import ./walk

with Fs, Disk, FileInfo, FileControl = FakeDisk.new()

const marsh = Area { west: 4, south: 4, east: 6, north: 6 }

fn marsh_crossings(store: Store) -> List<(Moment, Moment, Size)> {
  find_crossings(store, Region(marsh))
    .map(found => (found.entered, found.left, found.positions_inside))
}

test "a flight over the marsh is found, wherever it falls in or between leaves" {
  var store = small_store(10m)
  _ = store.add("tern", List.filled_by(each(1..8), index => at(-index, 0, 0)) + [at(10, 10, 10)])
  expect marsh_crossings(store) == [(minute(4), minute(6), 0)]
}

test "a silence crosses nothing, until a late position shortens it" {
  var store = small_store(10m)
  _ = store.add("tern", [at(-1, 0, 0), at(10, 10, 10)])
  expect marsh_crossings(store).is_empty()

  _ = store.add("tern", [at(0, 0, 0)])
  expect marsh_crossings(store) == [(minute(4), minute(6), 0)]
}

test "a late position can show that the bird went around" {
  var store = small_store(10m)
  _ = store.add("tern", [at(0, 0, 0), at(10, 10, 10)])
  _ = store.add("tern", [at(5, 10, 0)])
  expect marsh_crossings(store).is_empty()
}

test "a stay is one crossing across leaves, but two across a silence" {
  var store = small_store(10m)
  _ = store.add("tern", [0, 1, 2, 3, 4, 5, 6, 17].map(time => at(time, 5, 5)))
  expect marsh_crossings(store) == [(minute(0), minute(6), 7), (minute(17), minute(17), 1)]
}

// The model's globe is a coarse grid, whose columns are 60 degrees apart. No segment moves more
// than four cells, so a bird only meets a grid line at a multiple of 5 seconds. Looking at it twice
// as often therefore finds each entry and exit exactly.
type Row = Int where 0 <= it <= 4
type Column = Int where -3 <= it <= 3
type Minute = Int where 0 <= it <= 20
type Bird = crane | tern

const ticks_per_minute = 24
const tick_length = 2500ms
const silent_minutes = 3

data Sighting { bird: Bird, minute: Minute, row: Row, column: Column }
data Question { minutes: [Minute; 2], rows: [Row; 2], west: Column, east: Column }
data Stay { name: Text, entered: Moment, left: Moment, positions_inside: Size }

// The place is `row / scale` and `column / scale`.
fn Question.has_place(self, row: Int, column: Int, scale: Int) -> Bool {
  width = if @west <= @east { @east - @west } else { @east - @west + 6 }
  @rows[0] * scale <= row <= @rows[1] * scale
    and (column - @west * scale).floor_mod(6 * scale) <= width * scale
}

fn Question.has_bird(self, track: [Sighting], tick: Int) -> Bool {
  start = track.last_where(seen => seen.minute * ticks_per_minute <= tick) else return false
  end = track.first_where(seen => seen.minute * ticks_per_minute >= tick) else return false
  if start == end { return @has_place(start.row, start.column, 1) }
  if end.minute - start.minute > silent_minutes { return false }

  direct = end.column - start.column
  eastward = [direct, direct - 6, direct + 6].min_by(way => way.abs()) else never
  span = (end.minute - start.minute) * ticks_per_minute
  elapsed = tick - start.minute * ticks_per_minute
  @has_place(
    start.row * span + (end.row - start.row) * elapsed,
    start.column * span + eastward * elapsed,
    span,
  )
}

fn Question.stays(self, track: [Sighting]) -> List<Stay> {
  var stays = List<Stay>(), was_inside = false
  for tick in @minutes[0] * ticks_per_minute..=@minutes[1] * ticks_per_minute {
    is_inside = @has_bird(track, tick)
    if is_inside {
      now = minute(0) + tick_length * tick
      if not was_inside {
        stays.push(Stay { name: track[0].bird.name, entered: now, left: now, positions_inside: 0 })
      }

      edit stay = stays[stays.size - 1]
      stay.left = now
      stay.positions_inside += track.count(seen => seen.minute * ticks_per_minute == tick)
    }

    was_inside = is_inside
  }

  stays
}

fn Question.region(self) -> Region {
  Region(
    Area {
      west: Degrees(@west * 60),
      south: Degrees(@rows[0]),
      east: Degrees(@east * 60),
      north: Degrees(@rows[1]),
    },
    Period { since: minute(@minutes[0]), until: minute(@minutes[1]) },
  )
}

test "crossings match a model that watches each bird fly" (
  sightings: List<Sighting>,
  drawn: Question,
) {
  var question = copy drawn
  question.minutes.sort()
  question.rows.sort()

  var store = small_store(1m * silent_minutes), sent = Map<(Bird, Minute), Sighting>()
  for sighting in sightings {
    // A bird's second sighting in one minute is sent as a repeat of the first.
    seen = sent.get_or_insert((sighting.bird, sighting.minute), sighting)
    _ = store.add(seen.bird.name, [at(seen.minute, Degrees(seen.row), Degrees(seen.column * 60))])
  }

  in_order = sent.values().sorted_by(seen => seen.minute)
  expected = Bird.all.flat_map(bird => question.stays(in_order.filter(seen => seen.bird == bird)))
  found = find_crossings(store, question.region()).map(crossing => Stay {
    name: store.roster.names[crossing.bird],
    entered: crossing.entered,
    left: crossing.left,
    positions_inside: crossing.positions_inside,
  })

  expect found == expected.sorted_by(stay => stay.entered)
}

fn pages_read(work: fn()) -> Int {
  earlier = Disk.read_at.calls.size
  work()
  Disk.read_at.calls.size - earlier
}

test "a search and a track read few pages, whichever order the batches came in" {
  flight_store.create("store", flight_store.Settings {
    max_silence: 1h,
    leaf_capacity: 10,
    fanout: 8,
  })

  var store = flight_store.open("store", :writing)

  // Twenty birds fly north side by side. Each reports ten positions at a time.
  stride = each(1, 7, 19)
  for turn in 0..20 {
    hours = List.filled_by(10, index => turn * stride % 20 * 10 + index)
    for bird in 0..20 {
      _ = store.add(
        "bird {bird}",
        hours.map(hour => at(hour * 60, Degrees(hour).div(4, :down), Degrees(bird * 5))),
      )
    }
  }

  store.commit()
  store = flight_store.open("store", :reading)
  expect store.pages.page_count > 500
  expect 1 <= pages_read(() => expect marsh_crossings(store).size == 1) <= 25

  var positions = 0
  expect pages_read(() => walk.track(store, 3, Period {}, (_, _) => positions += 1)) <= 25
  expect positions == 200
}
