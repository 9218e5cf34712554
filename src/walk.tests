import system { FakeDisk }
import ./position { Degrees, Longitude }
import ./region { Area, Region }
import ./samples { at, minute, overwrite_page, small_store }

with Fs, Disk, FileInfo, FileControl = FakeDisk.new()

// The bird flies a degree east each minute. Its middle journey lasts from minute 10 to minute 20.
fn journey_over(west: Longitude, east: Longitude, period: Period) -> List<(Phase, Moment)> {
  var store = small_store(2m), rows = List<(Phase, Moment)>()
  times = List.filled_by(11, index => 10 + index) + [0, 1, 30, 31]
  _ = store.add("tern", times.map(time => at(time, 0, Degrees(time))))
  for stay in search.find_stays(store, Region(Area { west, south: 0, east, north: 0 })) {
    journey(store, [stay], period, (phase, position) => rows.push((phase, position.time)))
  }

  rows
}

fn rows_of(phase: Phase, first: Int, last: Int) -> List<(Phase, Moment)> {
  List.filled_by(last - first + 1, index => (phase, minute(first + index)))
}

test "a journey runs across leaves to the silence on either side" {
  west = each(10..20)
  expect journey_over(Degrees(west), Degrees(west + 1), Period {})
    == rows_of(:before, 10, west - 1)
      + rows_of(:inside, west, west + 1)
      + rows_of(:after, west + 2, 20)
}

test "a journey stops at the ends of its period" {
  expect journey_over(14.2, 14.8, Period { since: minute(12), until: minute(17) })
    == rows_of(:before, 12, 14) + rows_of(:after, 15, 17)
}

test "a journey always has the segments that cross the area" {
  expect journey_over(14.5, 15.5, Period { since: minute(15), until: minute(15) })
    == [(:before, minute(14)), (:inside, minute(15)), (:after, minute(16))]
}

test "a position that's outside by less than a microsecond's flight isn't called inside" {
  var store = small_store(2m), phases = List<Phase>()
  _ = store.add("tern", [at(0, 0, 0), Position { time: minute(0) + 1us, lat: 0, lon: 3 }])
  stay = search.find_stays(store, Region(Area { west: 1, south: 0, east: 2, north: 0 }))[0]
  journey(store, [stay], Period {}, (phase, _) => phases.push(phase))
  expect phases == [:before, :after]
}

test "a link that leads back in a circle is damage, and isn't followed" {
  var store = small_store(2m)
  _ = store.add("tern", List.filled_by(6, time => at(time, 0, 0)))
  PagedLeaf { page, leaf: second } = store.leaf_for(0, minute(3))
  store = overwrite_page(store, page, Leaf { ..second, previous: page })
  var cursor = Cursor(store, 0, minute(3))
  expect cursor.step_back(store) fails Damaged { problem: "it's out of order in its chain", .. }
}

test "a trip isn't followed from any position but the one where it begins" {
  var store = small_store(2m)
  _ = store.add("tern", [at(1, 0, 0), at(3, 0, 0)])
  var cursor = Cursor(store, 0, minute(1))
  cursor.move_to(store, 0, minute(3))
  expect cursor.position() == at(3, 0, 0)
  expect cursor.move_to(store, 0, minute(each(0, 2, 4))) fails Damaged { .. }
}
