import system { FakeDisk }
import ./ledger
import ./samples { at, minute, overwrite_page, small_store }

with Fs, Disk, FileInfo, FileControl = FakeDisk.new()

// Each is a change to a chain's middle leaf that leaves its checksum valid.
table Fault           | problem: Str {
  moved_position      | "the spatial tree has it filed wrongly"
  lost_parent         | "the spatial tree has it filed wrongly"
  repeated_position   | "it's out of order in its chain"
  other_bird          | "it's out of order in its chain"
  circle              | "it's out of order in its chain"
  lost_back_link      | "it links back to the wrong leaf"
  early_position      | "the directory doesn't lead to it"
  lost_first_position | "its directory doesn't match the chains"
  cut_chain           | "its directory doesn't match the chains"
  stray_page          | "it doesn't lead to every page"
}

test "each kind of inconsistency is noticed" {
  var store = small_store(1h)
  _ = store.add("tern", List.filled_by(9, time => at(time, 0, 0)))
  summary = check(store)
  expect (summary.birds, summary.positions, summary.leaves) == (1, 9, 3)

  var PagedLeaf { page, leaf } = store.leaf_for(0, minute(4))
  fault = each(Fault.all)
  match fault {
    :moved_position => leaf.positions[1].lat = 1
    :lost_parent => leaf.parent = none
    :repeated_position => leaf.positions.insert(0, at(2, 0, 0))
    :other_bird => leaf.bird = 1
    :circle => leaf.next = leaf.previous
    :lost_back_link => leaf.previous = none
    :early_position => leaf.positions[0].time -= 1s
    :lost_first_position => _ = leaf.positions.remove(0)
    :cut_chain => leaf.next = none
    :stray_page => {}
  }

  store = overwrite_page(store, if fault is :stray_page { none } else { page }, leaf)

  var problem = ""
  _ = check(store) catch Damaged(damage) { problem = damage.problem }
  expect problem == fault.problem
}

test "a store that has outgrown the ledger's first sheet is sound, before and after its commit" {
  var store = small_store(1h)
  _ = store.add("tern", List.filled_by(800, time => at(time, 0, 0)))
  uncommitted = check(store).pages
  expect uncommitted > ledger.max_sheet_size

  store.commit()
  expect check(flight_store.open("store", :reading)).pages == uncommitted + 1
}

test "a position that's both in use and withdrawn is noticed" {
  var store = small_store(1h)
  _ = store.add("tern", List.filled_by(9, time => at(time, 0, 0)))
  _ = store.withdraw("tern", [at(4, 0, 0)])
  var PagedLeaf { page, leaf } = store.leaf_for(0, minute(4))
  leaf.positions.insert(1, at(4, 0, 0))
  store = overwrite_page(store, page, leaf)
  expect check(store) fails Damaged {
    problem: "it has a position that's both in use and withdrawn",
    ..,
  }
}
