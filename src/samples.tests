// Short ways to write the values that tests need, and to make, damage and watch a store.
import bytes { Anywhere, Bytes }
import system { Disk }
import ./flight_store { Settings, Store }
import ./home { Access }
import ./pager { PageId, Pager }
import ./position { Latitude, Longitude, Position, Segment }

pub fn minute(count: Int) -> Moment { Moment.epoch() + 1m * count }

pub fn at(minutes: Int, lat: Latitude, lon: Longitude) -> Position {
  Position { time: minute(minutes), lat, lon }
}

pub fn flight(start: Position, end: Position) -> Segment { Segment(start, end, 24h) }

data Blank is Bytes {}

pub fn blank_pages() -> Pager {
  pager.create("store", Blank {})
  pager.open("store", :writing)
}

// Its leaves and nodes are tiny, so that a few positions make long chains and deep trees.
pub fn small_store(max_silence: Duration) -> Store {
  flight_store.create("store", Settings { max_silence, leaf_capacity: 3, fanout: 3 })
  flight_store.open("store", :writing)
}

// Commits the store, changes a page behind the engine's back, and returns the store opened again.
// The page's checksum stays valid. If `page` is none, the value goes in a new one.
pub fn overwrite_page<T: Bytes<Anywhere>>(
  take store: Store,
  page: PageId?,
  value: T,
  access: Access = :reading,
) -> Store {
  store.commit()

  var pages = pager.open("store", :writing)
  target = page else pages.allocate()
  pages.store(target, value)
  pages.commit()

  flight_store.open("store", access)
}

pub fn pages_read(work: fn()) -> Int {
  earlier = Disk.read_at.calls.size
  work()
  Disk.read_at.calls.size - earlier
}
