import system { FakeDisk }
import ./notes { Note, create_old_notes, new_notes, old_notes, read_notes, write_notes }

with Fs, Disk, FileInfo, FileControl = FakeDisk.new()

test "a change is seen at once by its writer, and by others only if it's committed" {
  create_old_notes()
  var pager = open("store", :writing)
  pager.store(root_page, Note { text: "dropped" })
  expect pager.load<Note>(root_page).text == "dropped"

  _ = take pager
  expect read_notes() == old_notes
}

test "creating never replaces pages" {
  create_old_notes()
  expect create("store", Note { text: "" }) fails io.Error { reason: :exists, .. }
  expect read_notes() == old_notes
}

test "a flipped bit is noticed in any part of any page" {
  create_old_notes()
  damaged = each(0..3)
  var image = io.read("store/pages")
  image[damaged * page_size + each(0, 5, 2000, page_size - 1)] ^= 1
  io.save("store/pages", image)
  expect read_notes() fails Damaged { problem: "its checksum is wrong", .. }
}

test "a page in the wrong place is noticed" {
  create_old_notes()
  image = io.read("store/pages")
  io.save("store/pages", image[..2 * page_size] + image[page_size..2 * page_size])
  expect read_notes() fails Damaged { page: 2, .. }
}

fn put_back(page: PageId, older_file: [u8]) {
  io.open_to_write("store/pages")
    .write_at(page * page_size, older_file[page * page_size..(page + 1) * page_size])
}

test "an out-of-date page is noticed, even if it's the header or one of the ledger's" {
  create_old_notes()
  var pager = open("store", :writing), last_note = 0
  for _ in 0..ledger.max_sheet_size {
    last_note = pager.allocate()
    pager.store(last_note, Note { text: "old" })
  }

  pager.commit()
  older_file = io.read("store/pages")
  pager = open("store", :writing)
  pager.store(last_note, Note { text: "new" })
  pager.commit()
  expect open("store", :reading).load<Note>(last_note).text == "new"

  sheet = last_note + 1
  (stale, blamed) = each((last_note, last_note), (sheet, sheet), (header_page, sheet))
  put_back(stale, older_file)
  var damage: Damaged? = none
  _ = open("store", :reading).load<Note>(last_note) catch Damaged(found) { damage = found }
  expect damage == Damaged { page: blamed, problem: "it or the header is out of date" }
}

test "another store's page is noticed, even before the first commit" {
  create("store", Note { text: "mine" })
  create("other", Note { text: "theirs" })
  put_back(root_page, io.read("other/pages"))
  expect read_notes() fails Damaged { page: 1, .. }
}

data HeaderWithoutLedger is Bytes { page_count: Size }

test "a file from before the ledger is read, and its pages are covered as they change" {
  create_old_notes()
  put_back(header_page, encode(header_page, HeaderWithoutLedger { page_count: 3 }))
  older_file = io.read("store/pages")
  expect read_notes() == old_notes

  write_notes("new")
  expect read_notes() == new_notes

  put_back(root_page, older_file)
  expect read_notes() fails Damaged { page: 1, problem: "it or the header is out of date" }
}

test "the largest header fits in a page" {
  link = Link { page: 1 << 56, checksum: u32.max_value() }
  first_sheet = Sheet {
    checksums: List.filled_by(ledger.max_sheet_size, _ => some(u32.max_value())),
    children: Map.of_pairs(List.filled_by(ledger.fanout, index => (Size((1 << 56) - index), link))),
  }

  header = Header { page_count: 1 << 56, first_sheet, stamp: u32.max_value(), first_free: 1 << 56 }
  expect decode<Header>(header_page, encode(header_page, header), none) == header
}

test "a file that has lost its end can't be opened" {
  create_old_notes()
  io.open_to_write("store/pages").resize(3 * page_size - 1)
  expect open("store", each(Access.all)) fails Damaged { page: 2, .. }
}

test "a page isn't read as another kind" {
  create_old_notes()
  expect open("store", :reading).load<Header>(root_page) fails Damaged { page: 1, .. }
}

test "a commit is all or nothing, wherever the power fails in it and in its recovery" {
  create_old_notes()
  Disk.garbles_torn_writes = true
  Disk.power_loss_after = each(0..16)
  var is_acknowledged = true
  write_notes("new") catch _ { is_acknowledged = false }
  losses = each(0..6)
  Disk.restart(losses)

  survivor = read_notes()
  expect survivor == new_notes or (survivor == old_notes and not is_acknowledged)

  Disk.power_loss_after = each(0..10)
  _ = open("store", :writing) catch _ {}
  Disk.restart(losses + 1)
  expect read_notes() == survivor

  _ = open("store", :writing)
  expect read_notes() == survivor and not io.exists("store/journal")
}

test "a commit that's cut short after its folder was replaced harms neither store" {
  create_old_notes()
  var pager = open("store", :writing)
  for page in [root_page, pager.allocate()] { pager.store(page, Note { text: "new" }) }

  // It's replaced just after the commit has looked.
  io.rename("store", "aside")
  create("store", Note { text: "restored" })
  pager.store_header()
  Disk.power_loss_after = each(0..16)
  pager.write_changes(3) catch _ {}
  _ = take pager
  Disk.restart(each(0..6))
  expect read_notes() == ["restored"]

  io.remove_tree("store")
  io.rename("aside", "store")
  expect read_notes() == old_notes or read_notes() == new_notes
}

test "a commit whose write fails puts the file back at once" {
  create_old_notes()
  original = io.read("store/pages")
  var pager = open("store", :writing)
  pager.store(root_page, Note { text: "new" })
  for _ in 0..20 {
    added = pager.allocate()
    pager.store(added, Note { text: "new" })
  }

  Fs.free_bytes = 10 * page_size
  expect pager.commit() fails io.Error { reason: :full, .. }
  expect io.read("store/pages") == original and not io.exists("store/journal")
}

test "a damaged journal is neither used nor ignored" {
  create_old_notes()
  save_journal(io.Folder.open_to_edit("store"), Journal { page_count: 3, originals: Map() })
  saved = io.read("store/journal")
  io.save("store/journal", saved[..each(0..saved.size)])
  expect open("store", each(Access.all)) fails DamagedJournal {}
}

test "a flipped bit in a journal is noticed before anything is rolled back" {
  create_old_notes()
  original = io.read("store/pages")
  var journal = Journal { page_count: 3, originals: Map() }
  journal.originals[root_page] = encode(root_page, Note { text: "old" })
  save_journal(io.Folder.open_to_edit("store"), journal)

  var saved = io.read("store/journal")
  saved[each(0, 10, 2000, saved.size - 1)] ^= 1
  io.save("store/journal", saved)
  expect open("store", each(Access.all)) fails DamagedJournal {}
  expect io.read("store/pages") == original
}

test "new pages don't adopt a journal that's lying around" {
  io.make_folders("store")
  save_journal(io.Folder.open_to_edit("store"), Journal { page_count: 3, originals: Map() })
  expect create("store", Note { text: "" }) fails io.Error { reason: :exists, .. }
}

// Cuts the power later and later in a commit, until that leaves a journal behind, and returns it.
fn journal_of_interrupted(text: Str) -> List<u8> {
  _ = open("store", :writing)
  var changes = 0
  while not io.exists("store/journal") {
    Disk.power_loss_after = changes
    write_notes(text) catch _ {}
    Disk.restart(0)
    changes += 1
  }

  io.read("store/journal")
}

// That's what a backup holds, if it was first taken after a crash and has since been refreshed.
test "a journal from before some later commits doesn't undo them" {
  create_old_notes()
  journal = journal_of_interrupted("new")
  write_notes("new")
  if each(false, true) { write_notes("newer") }
  latest = io.read("store/pages")

  io.save("store/journal", journal)
  expect open("store", each(Access.all)) fails ForeignJournal {}
  expect io.read("store/pages") == latest
}

// Generated draws are often equal, which two real stamps are only once in four billion tries.
shared type DistinctDraws { count: Size = 0 }

DistinctDraws is Random {
  fn below(edit self, n: Int) -> Int {
    @count += 1
    @count % max(n, 1)
  }

  fn bytes(edit self, n: Int) -> List<u8> { List.filled_by(n, _ => u8(@below(256))) }
}

type Word = yes | no
data Attempt { text: Word, is_interrupted: Bool }

// There are only two texts, so that an interrupted commit is often sent again just as it was.
test "no interrupted commit's journal changes what any finished version holds" (
  attempts: [Attempt; 5],
  access: Access,
) with Random = DistinctDraws {} {
  create_old_notes()
  var versions: List<(List<u8>, List<Text>)> = [(io.read("store/pages"), read_notes())]
  var journals = List<List<u8>>()
  for attempt in attempts {
    if attempt.is_interrupted {
      journals.push(journal_of_interrupted(attempt.text.name))
    } else {
      write_notes(attempt.text.name)
      versions.push((io.read("store/pages"), read_notes()))
    }
  }

  for (pages, notes) in versions {
    for journal in journals {
      io.save("store/pages", pages)
      io.save("store/journal", journal)
      var is_refused = false
      _ = open("store", access) catch ForeignJournal(_) { is_refused = true }
      if is_refused { io.remove("store/journal") }

      expect read_notes() == notes
      expect io.read("store/pages") == pages
    }
  }
}

test "a journal is used whether the header is old, new or torn" {
  create_old_notes()
  original = io.read("store/pages")

  // The commit writes everything, but its journal stays.
  var pager = open("store", :writing)
  pager.store(root_page, Note { text: "new" })
  FileControl.remove_in.answer_next(:failed(:denied))
  expect pager.commit() fails io.Error { .. }

  written = io.read("store/pages")
  cut = each(0, 512, page_size)
  io.save("store/pages", original[..cut] + written[cut..])
  expect read_notes() == old_notes

  _ = open("store", :writing)
  expect io.read("store/pages") == original
}

data JournalWithoutHeader is Bytes { page_count: Size, originals: Map<PageId, List<u8>> }

test "an earlier build's journal is still rolled back" {
  create_old_notes()
  original = io.read("store/pages")
  write_notes("new")
  var originals = Map<PageId, List<u8>>()
  originals[header_page] = original[..page_size]
  originals[root_page] = original[page_size..2 * page_size]
  contents = bytes.encode(JournalWithoutHeader { page_count: 3, originals })
  io.save("store/journal", concat([crc.crc32c(0, contents).le_bytes(), contents]))
  expect read_notes() == old_notes

  _ = open("store", :writing)
  expect io.read("store/pages") == original
}

test "freed pages are used again before the file grows, even after a commit" {
  create_old_notes()
  write_notes("old")
  var pager = open("store", :writing)
  pager.free(2)
  pager.free(3)
  if each(false, true) {
    pager.commit()
    pager = open("store", :writing)
  }

  expect pager.count_free() == 2
  expect [pager.append(), pager.allocate(), pager.allocate(), pager.allocate()] == [4, 3, 2, 5]
  expect pager.count_free() == 0

  pager.free(3)
  expect pager.allocate() == 3
}

test "a page that's listed as free twice is only given out once" {
  create_old_notes()
  var pager = open("store", :writing)
  pager.free(2)
  pager.free(2)
  expect pager.count_free() fails Damaged { page: 2, .. }
  expect pager.allocate() == 2
  expect pager.allocate() fails Damaged { page: 2, .. }
}

test "a page that's listed as free but holds something isn't given out" {
  create_old_notes()
  var pager = open("store", :writing)
  pager.free(2)
  pager.store(2, Note { text: "in use" })
  expect pager.count_free() fails Damaged { page: 2, .. }
  expect pager.allocate() fails Damaged { page: 2, .. }
}
