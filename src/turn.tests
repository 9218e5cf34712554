import sim
import system { FakeDisk }
import tasks
import ./notes { create_old_notes, new_notes, read_notes, write_notes }
import ./pager { open }

with Fs, Disk, FileInfo, FileControl = FakeDisk.new()

// Opens the file again and again until `end`, and keeps it open for `hold` each time.
fn keep_opening(access: Access, hold: Duration, end: MonotonicTime) {
  while Clock.monotonic() < end {
    _pager = open("store", access)
    _ = tasks.sleep(hold)
  }
}

fn time_to_open(access: Access) -> Duration {
  start = Clock.monotonic()
  _pager = open("store", access)
  Clock.monotonic() - start
}

fn write_after(delay: Duration) {
  _ = tasks.sleep(delay)
  write_notes("new")
}

fn time_lost_by_readers(end: MonotonicTime) -> Duration {
  var lost = 0s
  while Clock.monotonic() < end {
    _ = tasks.sleep(500ms)
    lost += time_to_open(:reading)
  }

  lost
}

type Millis = Int where 20 <= it <= 500
type Seconds = Int where 1 <= it <= 25

test "a writer gets its turn between readers that overlap" {
  create_old_notes()
  end = Clock.monotonic() + 5s
  _ = tasks.all(
    () => {
      _ = tasks.sleep(50ms)
      expect time_to_open(:writing) < 1s
    },
    () => keep_opening(:reading, 200ms, end),
    () => keep_opening(:reading, 330ms, end),
  )
}

test "whoever comes waits only for the readers that were there first" (
  holds: [Millis; 4],
  arrival: Millis,
  access: Access,
) {
  create_old_notes()
  end = Clock.monotonic() + 2s
  longest = 1ms * (holds.max() else never)
  _ = tasks.all(
    () => {
      _ = tasks.sleep(1ms * arrival)
      expect time_to_open(access) <= longest + 20ms
    },
    () => tasks.map(holds, hold => keep_opening(:reading, 1ms * hold, end)),
  )
}

test "a reader that needs another reader isn't stuck behind a waiting writer" {
  sim.set_max_delay(0ms)
  create_old_notes()
  _ = tasks.all(
    () => {
      _outer = open("store", :reading)
      _ = tasks.sleep(1s)
      expect time_to_open(:reading) <= right_of_way
      expect time_to_open(:reading) == 0s
    },
    () => {
      _ = tasks.sleep(10ms)
      write_notes("new")
    },
  )

  expect read_notes() == new_notes
}

test "eight waiting writers hold a reader back no longer than one does" {
  sim.set_max_delay(0ms)
  create_old_notes()
  _ = tasks.all(
    () => {
      _unread = open("store", :reading)
      _ = tasks.sleep(1s)
      expect time_to_open(:reading) <= 10s
      _ = tasks.sleep(1s)
      expect time_to_open(:reading) == 0s
    },
    () => tasks.map(List.filled(8, 10ms), delay => write_after(delay)),
  )
}

test "whenever writers come, readers lose about 10 seconds in all until one has its turn" (
  arrivals: [Seconds?; 4],
) {
  sim.set_max_delay(0ms)
  create_old_notes()
  delays = arrivals.filter_map(arrival => arrival.map(seconds => 1s * seconds))
  _ = tasks.all(
    () => {
      _unread = open("store", :reading)
      expect time_lost_by_readers(Clock.monotonic() + 40s) <= 10.2s
    },
    () => tasks.map(delays, delay => write_after(delay)),
  )

  expect read_notes().size == 2 + delays.size
}

test "whenever writers come, each gets its turn between readers that overlap" (
  holds: [Millis; 3],
  arrivals: [Millis; 3],
) {
  create_old_notes()
  end = Clock.monotonic() + 4s
  _ = tasks.all(
    () => tasks.map(arrivals, arrival => {
      _ = tasks.sleep(1ms * arrival)
      expect time_to_open(:writing) < 2s
    }),
    () => tasks.map(holds, hold => keep_opening(:reading, 1ms * hold, end)),
  )
}

test "writers get their turn between readers that overlap, once a long one has left" {
  create_old_notes()
  start = Clock.monotonic()
  _ = tasks.all(
    () => keep_opening(:reading, 15s, start + 1s),
    () => tasks.map([1009ms, 1430ms], hold => keep_opening(:reading, hold, start + 30s)),
    () => {
      _ = tasks.map([1s, 16s], delay => write_after(delay))
      expect Clock.monotonic() - start < 20s
    },
  )
}

test "long readers that overlap give a writer only one more try, of 2 seconds" {
  sim.set_max_delay(0ms)
  create_old_notes()
  end = Clock.monotonic() + 45s
  _ = tasks.all(
    () => tasks.map([15s, 23s], hold => keep_opening(:reading, hold, end)),
    () => tasks.map([1s, 2s], delay => write_after(delay)),
    () => expect 11s < time_lost_by_readers(end) <= 12.2s,
  )
}
