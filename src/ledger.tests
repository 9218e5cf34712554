// Stands in for the pager. Each write gets a new checksum, as each change to a real sheet does.
type Shelf { sheets: Map<PageId, (u32, Sheet)> = Map(), writes: u32 = 0 }

fn Shelf.store(edit self, old_page: PageId?, sheet: Sheet) -> Link {
  page = old_page else @sheets.size
  @writes += 1
  @sheets[page] = (@writes, sheet)
  Link { page, checksum: @writes }
}

fn Shelf.save_and_reload(edit self, take ledger: Ledger, changed: [PageId]) -> Ledger {
  first = ledger.save(changed, (old_page, sheet) => @store(old_page, sheet))
  var reloaded = Ledger(first, ledger.sheet_size)
  reloaded.load_sheets(link => {
    (checksum, sheet) = @sheets[link.page]
    expect checksum == link.checksum
    sheet
  })

  reloaded
}

test "each page's latest checksum is kept from one commit to the next" (
  commits: List<List<(u8, u32)>>,
) {
  var ledger = Ledger(sheet_size: 3), shelf = Shelf {}, latest = Map<PageId, u32>()
  for changes in commits {
    for (page, checksum) in changes {
      ledger.record(page, checksum)
      latest[page] = checksum
    }

    ledger = shelf.save_and_reload(ledger, changes.map(change => PageId(change.0)))
  }

  for page in 0..300 { expect ledger.checksum_of(page) == latest.get(page) }
  expect ledger.page_count() == shelf.sheets.size
}

test "a change rewrites only its own sheet and those above it" {
  var ledger = Ledger(sheet_size: 1), shelf = Shelf {}
  ledger.record(300, 1)
  ledger = shelf.save_and_reload(ledger, [300])
  expect shelf.writes == 300

  ledger.record(299, 2)
  ledger = shelf.save_and_reload(ledger, [299])
  expect shelf.writes == 303
  expect ledger.checksum_of(299) == 2 and ledger.checksum_of(300) == 1
}
