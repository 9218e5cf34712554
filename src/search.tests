import system { FakeDisk }
import ./crossing { crossings_of }
import ./flight_store
import ./model { Question, Sighting }
import ./position { Degrees, Position }
import ./region { Area, Period }
import ./samples { at, minute, pages_read, small_store }
import ./walk

with Fs, Disk, FileInfo, FileControl = FakeDisk.new()

const marsh = Area { west: 4, south: 4, east: 6, north: 6 }

fn marsh_stays(store: Store) -> List<(Moment, Moment, Size)> {
  find_stays(store, Region(marsh)).map(stay => (stay.entered, stay.left, stay.positions_inside))
}

test "a flight over the marsh is found, wherever it falls in or between leaves" {
  var store = small_store(10m)
  _ = store.add("tern", List.filled_by(each(1..8), index => at(-index, 0, 0)) + [at(10, 10, 10)])
  expect marsh_stays(store) == [(minute(4), minute(6), 0)]
}

test "a silence crosses nothing, until a late position shortens it" {
  var store = small_store(10m)
  _ = store.add("tern", [at(-1, 0, 0), at(10, 10, 10)])
  expect marsh_stays(store).is_empty()

  _ = store.add("tern", [at(0, 0, 0)])
  expect marsh_stays(store) == [(minute(4), minute(6), 0)]
}

test "a late position can show that the bird went around" {
  var store = small_store(10m)
  _ = store.add("tern", [at(0, 0, 0), at(10, 10, 10)])
  _ = store.add("tern", [at(5, 10, 0)])
  expect marsh_stays(store).is_empty()
}

test "a stay is one crossing across leaves, but two across a silence" {
  var store = small_store(10m)
  _ = store.add("tern", [0, 1, 2, 3, 4, 5, 6, 17].map(time => at(time, 5, 5)))
  expect marsh_stays(store) == [(minute(0), minute(6), 7), (minute(17), minute(17), 1)]
}

test "crossings match a model that watches each bird fly" (
  sightings: List<Sighting>,
  drawn: Question,
) {
  (sent, question) = (model.without_conflicts(sightings), drawn.ordered())
  var store = small_store(1m * model.silent_minutes)
  for seen in sent {
    _ = store.add(seen.bird.name, [at(seen.minute, Degrees(seen.row), Degrees(seen.column * 60))])
  }

  stays = find_stays(store, question.region())
  for max_absence in [none, some(0s), some(30s), some(2m), some(5m), some(20m)] {
    found = crossings_of(store, stays, max_absence).map(crossing => model.Crossing {
      name: store.roster.names[crossing.bird()],
      entered: crossing.entered(),
      left: crossing.left(),
      positions_inside: crossing.positions_inside(),
    })

    expect found == question.crossings(sent, max_absence)
  }
}

test "a search and a track read few pages, whichever order the batches came in" {
  flight_store.create("store", flight_store.Settings {
    max_silence: 1h,
    leaf_capacity: 10,
    fanout: 8,
  })

  var store = flight_store.open("store", :writing)

  // Twenty birds fly north side by side. Each reports ten positions at a time.
  stride = each(1, 7, 19)
  for turn in 0..20 {
    hours = List.filled_by(10, index => turn * stride % 20 * 10 + index)
    for bird in 0..20 {
      _ = store.add(
        "bird {bird}",
        hours.map(hour => at(hour * 60, Degrees(hour).div(4, :down), Degrees(bird * 5))),
      )
    }
  }

  store.commit()
  store = flight_store.open("store", :reading)
  expect store.pages.page_count > 500
  expect 1 <= pages_read(() => expect marsh_stays(store).size == 1) <= 25

  var positions = 0
  expect pages_read(() => walk.track(store, 3, Period {}, (_, _) => positions += 1)) <= 25
  expect positions == 200
}
