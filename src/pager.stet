// A file of checksummed pages, each of which holds one value. Changes stay in memory until they're
// committed. A page is only used if its checksum is also the one that the ledger has for it.
//
// A commit first saves a journal of the pages that it will overwrite, and takes effect when it
// removes that journal again. If one is left behind, the next writer puts those pages back. Until
// then readers use them in place of the file's, so a reader never has to write.
import bytes { Anywhere, Bytes }
import crc
import io
import system
import ./home { Access, Home, journal_name, pages_name }
import ./ledger { Ledger, Link, Sheet }
import ./turn { Turn, wait_for_turn }

pub const page_size = 4096

// A page has its value, then zeros, and then a checksum in its last four bytes.
const max_value_size = page_size - 4

pub type PageId = Size

const header_page = 0

// This page has the value that was given to `create`.
pub const root_page = 1

// The count is saved so that a file that has lost its end is noticed. The stamp is drawn at random,
// so that two tries at the same commit don't write the same header.
data Header is Bytes {
  page_count: Size,
  first_sheet: Sheet = Sheet {},
  stamp: u32 = 0,
  first_free: PageId? = none,
}

// What a page holds while it waits to be used again.
data Free is Bytes { next_free: PageId? }

// What the file held before a commit began, and the checksum of the header that the commit writes.
// Earlier builds didn't save that.
data Journal is Bytes {
  page_count: Size,
  originals: Map<PageId, List<u8>>,
  new_header: u32? = none,
}

pub data DamagedJournal {}

// The pages have been replaced since this journal was saved, as by a copy from a backup.
pub data ForeignJournal {}

pub data Damaged { page: PageId, problem: Text }

pub type Pager {
  home: Home,
  file: io.File,
  turn: Turn,
  pub readonly page_count: Size = 0,
  pub readonly ledger: Ledger = Ledger(),
  changed: Map<PageId, List<u8>> = Map(),  // These pages take the place of the file's.
  first_free: PageId? = none,
  pub readonly allocated: Set<PageId> = Set(),  // What `allocate` has returned, unless it's freed.
}

// Fails with :exists if the folder already has pages or a journal.
pub fn create<T: Bytes<Anywhere>>(path: Path, root: T) {
  folder = io.Folder.open_or_create(path)
  _lock = folder.lock()

  // Another file's journal would be rolled back into this one.
  if folder.exists(journal_name) { fail folder.error(journal_name, :exists) }

  root_image = encode(root_page, root)
  first_sheet = Sheet { checksums: [none, stored_checksum(root_image)] }
  header = Header { page_count: root_page + 1, first_sheet }
  folder.save_new(pages_name, encode(header_page, header) + root_image)
}

// Waits for its turn: there can be many readers or one writer.
pub fn open(path: Path, access: Access) -> Pager {
  // It takes the lock first, and a writer shares that with nobody.
  claim before read_journal(_) { io.Folder.lock(shared: access is :reading) returned _ }

  // No page is used until a journal has been looked for, and a writer has rolled back any it found.
  claim before read_image(_, _) { read_journal returned _ }
  claim before Pager.load_version(_, _, _) {
    last read_journal returned found
      and (access is :reading
        or found is not some(journal)
        or any Pager.roll_back(_, undone) returned _ { identical(undone, journal) })
  }

  // A journal is only rolled back, or read in place of the file, if it fits the file's header.
  claim before Pager.roll_back(_, undone) { is_matched(undone) }
  claim if succeeds {
    last read_journal returned found and (found is not some(journal) or is_matched(journal))
  }

  // A writer first makes the journal's presence or absence durable.
  claim before read_journal(_) { access is :reading or io.Folder.sync(_, "") returned _ }

  // A reader changes nothing, and sees the journal's pages in place of the file's.
  claim if access is :reading { Pager.roll_back never called }
  claim never uses files except [
    files.read,
    io.Folder.open_to_edit,
    io.Folder.lock,
    system.Disk.lock,
    io.Folder.open_to_write,
    io.Folder.sync,
    Pager.roll_back,
  ]
  claim if succeeds and access is :reading {
    last read_journal returned found
      and (found is not some(journal) or identical(result.changed, journal.originals))
  }

  home = Home(path, access)
  turn = wait_for_turn(home, access)

  // A killed writer may have saved or removed its journal without making that durable. A power cut
  // mustn't reverse it once this writer has relied on it.
  if access is :writing { home.folder.sync() }

  // The pages are opened last, so that a store that's being removed doesn't just lack its journal.
  leftover = read_journal(home.folder)
  var pager = Pager { file: home.open_pages(access), home, turn }
  if leftover is some(journal) {
    if not journal.fits(read_image(pager.file, header_page)) { fail ForeignJournal {} }
    match access {
      :reading => pager.changed = journal.originals
      :writing => pager.roll_back(journal) catch failure { pager.home.fail_as_replaced_or(failure) }
    }
  }

  header = pager.load<Header>(header_page)
  pager.page_count = header.page_count
  pager.first_free = header.first_free
  if pager.file.size() / page_size < pager.page_count {
    fail Damaged { page: pager.page_count - 1, problem: "the file ends too soon" }
  }

  var saved = Ledger(header.first_sheet)
  saved.load_sheets(link => pager.load_version<Sheet>(link.page, link.checksum))
  pager.ledger = saved
  pager
}

pub fn Pager.load<T: Bytes<Anywhere> + Owned>(self, page: PageId) -> T {
  // Each page is compared with the ledger as it's read.
  claim before decode(_, _, expected) { expected == @ledger.checksum_of(page) }

  @load_version<T>(page, @ledger.checksum_of(page))
}

fn Pager.load_version<T: Bytes<Anywhere> + Owned>(self, page: PageId, expected: u32?) -> T {
  if @changed.get(page) is some(image) { return decode<T>(page, image, expected) }
  decode<T>(page, read_image(@file, page), expected)
}

pub fn Pager.store<T: Bytes<Anywhere>>(edit self, page: PageId, value: T) {
  require page < @page_count
  claim @changed.get(page) is some(stored) and @ledger.checksum_of(page) == stored_checksum(stored)

  image = encode(page, value)
  @ledger.record(page, stored_checksum(image))
  @changed[page] = image
}

// Returns a page that's not in use, in which the caller has to store something.
pub fn Pager.allocate(edit self) -> PageId {
  // The page is new or was marked as free, and nobody else has been given it.
  claim if succeeds {
    result == old @page_count or Pager.load<Free>(page: result) returned _
  }

  claim if succeeds { not (old @allocated).has(result) }
  claim if succeeds {
    every page: PageId {
      @allocated.has(page) == (page == result or (old @allocated).has(page))
    }
  }

  page = @first_free else @append()
  if @first_free is not none { @first_free = @load<Free>(page).next_free }
  if not @allocated.add(page) { fail Damaged { page, problem: freed_twice } }
  page
}

// Like `allocate`, but the page comes after all others.
pub fn Pager.append(edit self) -> PageId {
  @page_count += 1
  @page_count - 1
}

// Lets `allocate` use a page again. Nothing may lead to it any more.
pub fn Pager.free(edit self, page: PageId) {
  @store(page, Free { next_free: @first_free })
  @first_free = page
  @allocated.swap_remove(page)
}

// Reads each free page, and returns how many there are.
pub fn Pager.count_free(self) -> Size {
  var seen = Set<PageId>(), next = @first_free
  while next is some(page) {
    if not seen.add(page) { fail Damaged { page, problem: freed_twice } }
    next = @load<Free>(page).next_free
  }

  seen.size
}

const freed_twice = "it's listed as free twice"

pub fn Pager.has_changes(self) -> Bool { not @changed.is_empty() }

// Fails with `Replaced` unless the path that was opened still names these pages.
pub fn Pager.confirm(self) { @home.confirm(@file) }

// If this fails with `Replaced`, the pages that were set aside have all of the changes or none.
pub fn Pager.commit(take self) {
  // No page is written until the journal is saved, and it's only removed after a successful sync.
  claim before io.File.write_at(_, _, _) { io.Folder.save returned _ }
  claim before io.Folder.remove(_, _, _) { last io.File.sync returned _ }

  claim if succeeds { Pager.write_changes returned _ }

  saved_count = @load<Header>(header_page).page_count
  @store_header()
  @confirm()
  @write_changes(saved_count) catch io.Error(failure) { @home.fail_as_replaced_or(failure) }
  @confirm()
}

// `saved_count` is how many pages the file has so far.
fn Pager.write_changes(self, saved_count: Size) {
  // The journal is durable, and has what was read from each page that will be overwritten.
  claim before io.Folder.save(_, _, _, _, is_durable) { is_durable }
  claim before save_journal(_, saved) {
    saved.page_count == saved_count and every page, _ in @changed {
      page >= saved_count
        or (saved.originals.get(page) is some(original) and read_image(_, page) returned original)
    }
  }

  // The journal stays until a sync, and unless it's rolling back, that follows every change.
  claim before io.Folder.remove(_, _, _) { last io.File.sync returned _ }
  claim before io.Folder.remove(_, _, _) {
    write_images failed _ or (are_written(@changed) and is_synced())
  }

  // It only succeeds if nothing was rolled back, and the journal is gone for good.
  claim if succeeds { write_images never failed and Pager.roll_back never called }
  claim if succeeds { io.Folder.remove(durable: true) returned _ }

  new_header = stored_checksum(@changed[header_page])
  var journal = Journal { page_count: saved_count, originals: Map(), new_header }
  for page, _ in @changed {
    if page < saved_count { journal.originals[page] = read_image(@file, page) }
  }

  save_journal(@home.folder, journal)
  write_images(@file, @changed) catch failure {
    // This gives a full disk its space back. If it fails too, the journal stays for the next
    // writer.
    @roll_back(journal) catch _ {}
    fail failure
  }

  @home.folder.remove(journal_name)
}

// Stores the header and the ledger's sheets, which the ledger doesn't list.
fn Pager.store_header(edit self) {
  first_sheet = @ledger.save(@changed.keys(), (old_page, sheet) => {
    page = old_page else replace(edit @page_count, @page_count + 1)
    @changed[page] = encode(page, sheet)
    Link { page, checksum: stored_checksum(@changed[page]) }
  })

  stamp = u32(Random.below(1 << 32))
  header = Header { page_count: @page_count, first_sheet, stamp, first_free: @first_free }
  @changed[header_page] = encode(header_page, header)
}

fn Pager.roll_back(self, journal: Journal) {
  // Only the journal's pages are written, each to its own place.
  claim before io.File.write_at(_, at, image) {
    any page, original in journal.originals { at == page * page_size and image == original }
  }

  // The journal stays until the file has its old size and all of those pages, and has been synced.
  claim before io.Folder.remove(_, _, is_durable) {
    is_durable
      and last io.File.resize(size: journal.page_count * page_size) returned _
      and are_written(journal.originals)
      and is_synced()
  }

  claim before io.Folder.remove(_, _, _) {
    after io.File.resize(_, _) returned _ { io.File.sync returned _ }
  }

  claim if succeeds { io.Folder.remove returned _ }

  @file.resize(journal.page_count * page_size)
  write_images(@file, journal.originals)
  @home.folder.remove(journal_name)
}

fn save_journal(folder: io.Folder, journal: Journal) {
  contents = bytes.encode(journal)
  folder.save(journal_name, concat([crc.crc32c(0, contents).le_bytes(), contents]))
}

// A journal appears whole or not at all, so one that's unreadable wasn't just cut short by a kill.
fn read_journal(folder: io.Folder) -> Journal? {
  saved = folder.read(journal_name) catch io.Error { reason: :missing, .. } { return none }
  expected = saved.le32(0) else fail DamagedJournal {}
  if crc.crc32c(0, saved[4..]) != expected { fail DamagedJournal {} }

  journal = bytes.try_decode<Journal>(saved[4..]) else fail DamagedJournal {}
  journal
}

// A commit or its rollback leaves the header as it was, as the commit wrote it, or torn. Any other
// header belongs to a version of the file that this journal knows nothing about.
fn Journal.fits(self, header: [u8]) -> Bool {
  new_header = @new_header else return true
  found = stored_checksum(header)
  is_torn = found != checksum(header_page, header[..max_value_size])
  is_torn or found == new_header or found == stored_checksum(@originals[header_page])
}

spec fn is_matched(journal: Journal) -> Bool {
  any Journal.fits(tried, header) returned true {
    identical(tried, journal) and read_image(page: header_page) returned header
  }
}

spec fn are_written(images: Map<PageId, List<u8>>) -> Bool {
  every page, image in images { io.File.write_at(_, page * page_size, image) returned _ }
}

// Says whether a sync has succeeded since each write.
spec fn is_synced() -> Bool {
  after io.File.write_at(_, _, _) returned _ { io.File.sync returned _ }
}

fn write_images(file: io.File, images: Map<PageId, List<u8>>) {
  claim if succeeds { are_written(images) and is_synced() }

  for page, image in images { file.write_at(page * page_size, image) }
  file.sync()
}

fn read_image(file: io.File, page: PageId) -> List<u8> {
  file.read_exact(page * page_size, page_size)
    else fail Damaged { page, problem: "the file ends too soon" }
}

// The page's number is included, so that a page that lands in the wrong place is noticed.
fn checksum(page: PageId, contents: [u8]) -> u32 {
  crc.crc32c(crc.crc32c(0, u64(page).le_bytes()), contents)
}

fn stored_checksum(image: [u8]) -> u32 {
  image.le32(max_value_size) else panic("an image is a whole page")
}

fn encode<T: Bytes<Anywhere>>(page: PageId, value: T) -> List<u8> {
  var image = List<u8>()
  image.reserve(page_size)
  bytes.encode_to(value, edit image)
  if image.size > max_value_size {
    panic("every kind of node is split before it outgrows a page")
  }

  image.grow_to(max_value_size, 0)
  image.put_le32(checksum(page, image))
  image
}

fn decode<T: Bytes<Anywhere> + Owned>(page: PageId, image: [u8], expected: u32?) -> T {
  // Nothing is read from a page unless its contents have its own checksum and the expected one.
  claim if succeeds {
    checksum(page, image[..max_value_size]) == stored_checksum(image)
  }

  claim if succeeds { expected is none or expected == stored_checksum(image) }

  contents = image[..max_value_size]
  if stored_checksum(image) != checksum(page, contents) {
    fail Damaged { page, problem: "its checksum is wrong" }
  }

  if expected is not none and expected != stored_checksum(image) {
    fail Damaged { page, problem: "it or the header is out of date" }
  }

  var at = 0
  bytes.try_decode_at<T>(contents, edit at)
    else fail Damaged { page, problem: "it's not the kind of page that was expected" }
}
