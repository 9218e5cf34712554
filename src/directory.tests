import system { FakeDisk }
import ./region
import ./samples { blank_pages, minute }

with Fs, Disk, FileInfo, FileControl = FakeDisk.new()

type FewBirds = Int where 0 <= it <= 3

test "lookups match a scan of the entries" (keys: List<(FewBirds, u8)>, bird: FewBirds, time: u8) {
  var pages = blank_pages(), directory = Directory(3), entries = List<Entry>()
  for (owner, minutes) in Set.of(keys) {
    entry = Entry { bird: owner, since: minute(minutes), page: 1000 + entries.size }
    directory.insert(edit pages, entry)
    entries.push(entry)
  }

  started = entries.filter(entry => entry.bird == bird and entry.since <= minute(time))
  expect directory.find(pages, bird, minute(time)) == started.max_by(entry => entry.since)?.page
  for entry in entries {
    expect directory.find(pages, entry.bird, entry.since) == entry.page
  }

  expect directory.contents(pages).entries == entries.sorted_by(entry => (entry.bird, entry.since))
}

test "the largest node fits in a page" {
  var pages = blank_pages()
  largest = Entry { bird: 1 << 56, since: region.earliest, page: 1 << 56 }
  node = Node { level: 1 << 56, entries: List.filled(max_fanout, largest) }
  pages.store(pager.root_page, node)
  expect pages.load<Node>(pager.root_page) == node
}
