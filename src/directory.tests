import system { FakeDisk }
import ./region
import ./samples { blank_pages, minute }

with Fs, Disk, FileInfo, FileControl = FakeDisk.new()

type FewBirds = Int where 0 <= it <= 3

test "lookups match a scan of the entries" (keys: List<(FewBirds, u8)>, bird: FewBirds, time: u8) {
  var pages = blank_pages(), directory = Directory(3), entries = List<Entry>()
  for (owner, minutes) in Set.of(keys) {
    entry = Entry { bird: owner, since: minute(minutes), page: 1000 + entries.size }
    directory.insert(edit pages, entry)
    entries.push(entry)
  }

  started = entries.filter(entry => entry.bird == bird and entry.since <= minute(time))
  expect directory.find(pages, bird, minute(time)) == started.max_by(entry => entry.since)?.page
  for entry in entries {
    expect directory.find(pages, entry.bird, entry.since) == entry.page
  }

  expect directory.contents(pages).entries == entries.sorted_by(entry => (entry.bird, entry.since))
}

test "lookups match a scan as entries are removed, and no page is lost" (
  keys: List<(FewBirds, u8)>,
  stride: u8,
) {
  var pages = blank_pages(), directory = Directory(3), entries = List<Entry>()
  for (bird, minutes) in Set.of(keys) {
    entries.push(Entry { bird, since: minute(minutes), page: 1000 + entries.size })
  }

  for entry in entries { directory.insert(edit pages, entry) }
  entries.sort_by(entry => (entry.bird, entry.since))
  while not entries.is_empty() {
    gone = entries.remove(stride % entries.size)
    expect directory.remove(edit pages, Entry { ..gone, page: 0 }) fails Damaged { .. }
    directory.remove(edit pages, gone)
    expect directory.remove(edit pages, gone) fails Damaged { .. }

    expect directory.contents(pages).entries == entries
    expect directory.find(pages, gone.bird, gone.since)
      == entries.last_where(entry => entry.bird == gone.bird and entry.since < gone.since)?.page
  }

  expect pages.count_free() == pages.page_count - 2
}

test "the largest node fits in a page" {
  var pages = blank_pages()
  largest = Entry { bird: 1 << 56, since: region.earliest, page: 1 << 56 }
  node = Node { level: 1 << 56, entries: List.filled(max_fanout, largest) }
  pages.store(pager.root_page, node)
  expect pages.load<Node>(pager.root_page) == node
}
