import random
import system { FakeDisk }
import ./audit
import ./position { Degrees }
import ./region { Period }
import ./samples { at, minute, overwrite_page, small_store }
import ./walk

with Fs, Disk, FileInfo, FileControl = FakeDisk.new()

fn Store.track(self, name: Str, period: Period = Period {}) -> List<(Int, Position)> {
  var rows = List<(Int, Position)>()
  bird = @roster.find(name) else return rows
  if not @has_chain(bird) { return rows }
  walk.track(self, bird, period, (journey, position) => rows.push((journey, position)))
  rows
}

fn Store.leaf_sizes(self) -> List<Size> {
  @directory.contents(@pages).entries.map(entry => @pages.load<Leaf>(entry.page).positions.size)
}

type Bird = tern | stork | crane

fn place_of(bird: Bird, minutes: Int) -> Position {
  at(minutes, Degrees(Int(bird)), Degrees(minutes % 7))
}

fn tern_at(minutes: [Int]) -> List<Position> { minutes.map(time => place_of(:tern, time)) }

test "each chain holds its positions once and in order, however they arrive" (
  batches: List<(Bird, List<u8>, Bool)>,
) {
  var store = small_store(10m), sent = Set<(Bird, u8)>()
  for (bird, times, reopens) in batches {
    known = sent.size
    for time in times { sent.add((bird, time)) }
    expect store.add(bird.name, times.map(time => place_of(bird, time))).changed
      == sent.size - known

    if reopens {
      store.commit()
      store = open("store", :writing)
    }
  }

  expect audit.check(store).positions == sent.size
  for bird in Bird.all {
    times = sent.keys().filter(key => key.0 == bird).map(key => key.1).sorted()
    expect store.track(bird.name).map(row => row.1) == times.map(time => place_of(bird, time))
  }
}

test "positions that come in order fill their leaves, and a late one splits its leaf" {
  var store = small_store(10m)
  for time in 0..70 by 10 { _ = store.add("tern", tern_at([time])) }
  expect store.leaf_sizes() == [3, 3, 1]

  _ = store.add("tern", tern_at([35]))
  expect store.leaf_sizes() == [3, 2, 2, 1]
}

test "a late position in a silence can join two journeys" {
  var store = small_store(10m)
  _ = store.add("tern", tern_at([0, 10, 20, 40, 51]))
  expect store.track("tern").map(row => row.0) == [1, 1, 1, 2, 3]

  _ = store.add("tern", tern_at([30]))
  expect store.track("tern").map(row => row.0) == [1, 1, 1, 1, 1, 2]
}

test "a track has just the positions in its period" {
  var store = small_store(10m)
  times = [2, 4, 6, 8, 10]
  _ = store.add("tern", tern_at(times))
  since = each(0..12)
  until = each(since..12)
  expect store.track("tern", Period { since: minute(since), until: minute(until) })
      .map(row => row.1)
    == tern_at(times.filter(time => since <= time <= until))
}

test "positions that are already stored change no page" {
  var store = small_store(10m)
  _ = store.add("tern", tern_at([1, 2, 3, 4]))
  store.commit()

  store = open("store", :writing)
  expect store.add("tern", tern_at([4, 1])) == Tally {} and not store.pages.has_changes()
}

test "a conflict is noticed wherever it is in a leaf" {
  var store = small_store(10m)
  _ = store.add("tern", tern_at([0, 1, 2, 3, 4, 5, 6]))
  expect store.add("tern", [at(each(0..7), 50, 50)]) fails leaf.Conflict { .. }
}

test "a directory that leads to the wrong leaf is damage, and not a loop or a misplaced position" {
  var store = small_store(10m)
  _ = store.add("tern", tern_at([0, 10, 20, 30, 40]))
  var PagedLeaf { page, leaf: second } = store.leaf_for(0, minute(30))

  // The second leaf no longer starts at minute 30, where the directory has it.
  (start, late) = each((25, 27), (35, 33))
  second.positions[0].time = minute(start)
  store = overwrite_page(store, page, second, :writing)
  expect store.add("tern", tern_at([late])) fails Damaged {
    problem: "the directory leads to it for the wrong time",
    ..,
  }
}

test "any run of positions can be withdrawn, from a part of a leaf to the whole chain" {
  var store = small_store(10m)
  times = List.filled_by(12, time => time)
  _ = store.add("tern", tern_at(times))
  start = each(0..12)
  end = each(start + 1..13)
  expect store.withdraw("tern", tern_at(times[start..end])) == end - start
  expect store.track("tern").map(row => row.1) == tern_at(times[..start] + times[end..])

  summary = audit.check(store)
  expect summary.positions == 12 - (end - start) and summary.birds == min(summary.positions, 1)
}

test "a withdrawn position's neighbors are joined only if they're close enough in time" {
  var store = small_store(10m)
  _ = store.add("tern", tern_at([0, 5, 10, 15, 21]))
  _ = store.withdraw("tern", tern_at([15, 5]))
  expect store.track("tern").map(row => row.0) == [1, 1, 2]
}

test "a position that was never added is refused, wherever it would be in a chain" {
  var store = small_store(10m)
  stored = tern_at([2, 4, 6, 8, 10])
  _ = store.add("tern", stored)
  unknown = at(each(0..12), 50, 50)
  var reported: Moment? = none
  _ = store.withdraw("tern", stored + [unknown]) catch leaf.Missing(missing) {
    reported = missing.time
  }

  expect reported == unknown.time
}

test "a withdrawn position of no bird is damage, and so is a bird with no position at all" {
  var store = small_store(10m)
  for name in ["tern", "crane"] {
    _ = store.add(name, tern_at([0]))
    _ = store.withdraw(name, tern_at([0]))
  }

  if each(false, true) {
    store.withdrawn.update(edit store.pages, :insert, 2, tern_at([0]))
    expect audit.check(store) fails Damaged {
      problem: "a withdrawn position belongs to no bird",
      ..,
    }
  } else {
    store.withdrawn.update(edit store.pages, :remove, 1, tern_at([0]))
    expect audit.check(store) fails Damaged { problem: "a bird has no chain", .. }
  }
}

test "each position is in use or withdrawn, exactly once, as runs of them come and go" (
  steps: List<(Action, Bird, u8, u8, Bool)>,
) {
  var store = small_store(10m), is_in_use = Map<(Bird, Int), Bool>()
  for (action, bird, start, length, reopens) in steps {
    times = List
      .filled_by(length % 16, index => Int(start % 24) + index)
      .filter(time => action is :add or is_in_use.has((bird, time)))
    _ = store.apply(action, bird.name, times.map(time => place_of(bird, time)))
    for time in times {
      is_in_use[(bird, time)] = if action is :add {
        is_in_use.get((bird, time)) else true
      } else {
        action is :restore
      }
    }

    if reopens {
      store.commit()
      store = open("store", :writing)
    }

    expect audit.check(store).positions == is_in_use.count((_, is_used) => is_used)
  }

  for bird in Bird.all {
    id = store.roster.find(bird.name) else continue
    var found = store.track(bird.name).map(row => (row.1, true))
    store.withdrawn.list(store.pages, id, position => found.push((position, false)))
    expected = is_in_use.keys()
      .filter(key => key.0 == bird)
      .map(key => (place_of(bird, key.1), is_in_use[key]))
    expect found.sorted_by(row => row.0.time) == expected.sorted_by(row => row.0.time)
  }
}

data RootBeforeWithdrawals is Bytes {
  settings: Settings,
  last_roster_page: PageId?,
  directory: Directory,
  spatial: SpatialTree,
}

test "a store from before withdrawals takes them" {
  var store = small_store(10m)
  _ = store.add("tern", tern_at([0, 1, 2, 3]))
  root = RootBeforeWithdrawals {
    settings: store.settings,
    last_roster_page: store.roster.pages.last(),
    directory: store.directory,
    spatial: store.spatial,
  }

  store = overwrite_page(store, pager.root_page, root, :writing)
  expect store.withdraw("tern", tern_at([2, 3])) == 2
  expect store.restore("tern", tern_at([3])) == 1
  expect audit.check(store).positions == 3
}

test "the roster can grow while earlier pages are free" {
  var store = small_store(10m)
  positions = tern_at(List.filled_by(30, time => time))
  _ = store.add("tern", positions)
  _ = store.withdraw("tern", positions)
  _ = store.add("a".repeat(20 * pager.page_size), tern_at([0]))
  _ = store.restore("tern", positions)
  _ = store.withdraw("tern", positions)
  expect store.pages.count_free() > 1

  _ = store.add("b".repeat(2 * pager.page_size), tern_at([0]))
  store.commit()
  expect audit.check(open("store", :reading)).birds == 2
}

type Pattern = scattered | start | middle | end | everything

test "withdrawing and restoring the same positions soon stops growing the store" {
  var store = small_store(10m), rng = random.new(1), chosen = Map<Text, List<Position>>()
  pattern = each(Pattern.all)
  for bird in Bird.all {
    positions = List.filled_by(60, time => at(time, Degrees(rng.below(90)), Degrees(rng.below(90))))
    _ = store.add(bird.name, positions)
    chosen[bird.name] = match pattern {
      :scattered => positions.filter(position => position.lat > 60)
      :start => copy positions[..20]
      :middle => copy positions[20..40]
      :end => copy positions[40..]
      :everything => positions
    }
  }

  var sizes = List<Size>()
  for _ in 0..12 {
    for name, positions in chosen { expect store.withdraw(name, positions) == positions.size }
    for name, positions in chosen { expect store.restore(name, positions) == positions.size }
    sizes.push(store.pages.page_count)
  }

  expect sizes[4..] == List.filled(8, audit.check(store).pages)
}
