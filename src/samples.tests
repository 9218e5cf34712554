// Short ways to write the values that tests need.
import bytes { Bytes }
import ./flight_store { Settings, Store }
import ./pager { Pager }
import ./position { Latitude, Longitude, Position, Segment }

pub fn minute(count: Int) -> Moment { Moment.epoch() + 1m * count }

pub fn at(minutes: Int, lat: Latitude, lon: Longitude) -> Position {
  Position { time: minute(minutes), lat, lon }
}

pub fn flight(start: Position, end: Position) -> Segment { Segment(start, end, 24h) }

data Blank is Bytes {}

pub fn blank_pages() -> Pager {
  pager.create("store", Blank {})
  pager.open("store", :writing)
}

// Its leaves and nodes are tiny, so that a few positions make long chains and deep trees.
pub fn small_store(max_silence: Duration) -> Store {
  flight_store.create("store", Settings { max_silence, leaf_capacity: 3, fanout: 3 })
  flight_store.open("store", :writing)
}
