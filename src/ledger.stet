// The checksum that each page was last stored with. A page that has gone back to an older version
// still agrees with its own checksum, so only a record that's kept elsewhere can show it up.
//
// The ledger is cut into sheets, which form a tree. The first is saved in the file's header, and
// each other has a page whose checksum is in its parent, so the sheets are covered too.
import bytes { Bytes }
import ./pager { PageId }

// The most checksums that are sure to fit in a page, beside the links to a sheet's children.
pub const max_sheet_size = 640
pub const fanout = 16

pub type SheetSize = Int where 1 <= it <= max_sheet_size

// Where a sheet is saved.
pub data Link { page: PageId, checksum: u32 }

// The children are listed by their numbers, and a sheet's parent is its number divided by `fanout`.
pub data Sheet { checksums: List<u32?> = [], children: Map<Size, Link> = Map() }
pub Sheet is Bytes

pub type Ledger { sheet_size: SheetSize, sheets: List<Sheet> } where sheets.size > 0

// Tests make `sheet_size` small, to get a deep tree from a few pages.
pub fn Ledger.new(take first: Sheet = Sheet {}, sheet_size: SheetSize = max_sheet_size) -> Ledger {
  Ledger { sheet_size, sheets: [first] }
}

// Reads the sheets that the first one leads to.
pub fn Ledger.load_sheets<E>(edit self, read_sheet: fn(Link) -> Sheet fails E) {
  while @link_to(@sheets.size) is some(link) { @sheets.push(read_sheet(link)) }
}

// This is none for the header, for the sheets, and for a page that was last stored by a build that
// kept no ledger.
pub fn Ledger.checksum_of(self, page: PageId) -> u32? {
  sheet = try @sheets.get(page / @sheet_size)
  try sheet.checksums.get(page % @sheet_size)
}

pub fn Ledger.record(edit self, page: PageId, checksum: u32) {
  claim @checksum_of(page) == checksum
  claim every other: PageId {
    other == page or @checksum_of(other) == (old self).checksum_of(other)
  }

  (number, line) = (page / @sheet_size, page % @sheet_size)
  @sheets.grow_to(number + 1, Sheet {})
  edit checksums = @sheets[number].checksums
  checksums.grow_to(line + 1, none)
  checksums[line] = checksum
}

// Stores the sheets that are new or that the changed pages affect, and returns the first sheet.
// `store_sheet` is given the sheet's page, if it has one yet.
pub fn Ledger.save(edit self, changed: [PageId], store_sheet: fn(PageId?, Sheet) -> Link) -> Sheet {
  var affected = Set.of(changed.map(page => page / @sheet_size))
  for number in reverse 1..@sheets.size {
    page = @link_to(number)?.page
    if page is not none and not affected.has(number) { continue }

    link = store_sheet(page, @sheets[number])
    @sheets[number / fanout].children[number] = link
    affected.add(number / fanout)
  }

  @sheets[0]
}

// Returns how many pages the sheets take up. A new sheet has none until it's saved.
pub fn Ledger.page_count(self) -> Size { @sheets.sum(sheet => sheet.children.size) }

fn Ledger.link_to(self, number: Size) -> Link? { @sheets[number / fanout].children.get(number) }
