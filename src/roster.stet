// The birds' names. They're saved as one text with a line for each, which runs across as many pages
// as it needs.
import bytes { Bytes }
import ./pager { Damaged, PageId, Pager }

pub type BirdName = Text where is_bird_name(it)

// A bird's place in the roster.
pub type BirdId = Size

const piece_size = pager.page_size - 64

// Each piece has a later page than the one before, so that a circle is noticed. That rules out
// using a freed page.
data Piece is Bytes { previous: PageId?, text: List<u8> }

pub type Roster {
  pub readonly names: List<Text> = [],
  pub readonly pages: List<PageId> = [],
  ids: Map<Text, BirdId> = Map(),
}

pub fn is_bird_name(name: Str) -> Bool {
  not name.is_empty() and not name.chars.any(char => char == '\n' or char.is_unsafe_to_print())
}

pub fn load(pages: Pager, last_page: PageId?) -> Roster {
  var roster = Roster {}, pieces = List<List<u8>>(), next = last_page
  while next is some(page) {
    piece = pages.load<Piece>(page)
    if piece.previous is some(previous) and previous >= page {
      fail Damaged { page, problem: "the roster's pages are out of order" }
    }

    next = piece.previous
    roster.pages.push(page)
    pieces.push(piece.text)
  }

  roster.pages.reverse()
  pieces.reverse()
  text = pieces.join([]).into_text()
    else fail Damaged { page: roster.pages[0], problem: "the roster isn't text" }
  for name in text.lines() { _ = roster.remember(name) }
  roster
}

pub fn Roster.find(self, name: Str) -> BirdId? { @ids.get(name) }

// Returns the bird's id, and adds the bird if it's new.
pub fn Roster.enroll(edit self, edit pages: Pager, name: BirdName) -> BirdId {
  if @find(name) is some(known) { return known }

  var piece = Piece { previous: none, text: [] }
  if @pages.last() is some(last) {
    piece = pages.load<Piece>(last)
  } else {
    @pages.push(pages.append())
  }

  var page = @pages[@pages.size - 1]
  piece.text.extend("{name}\n")
  while piece.text.size > piece_size {
    overflow = piece.text.split_off(piece_size)
    pages.store(page, piece)
    piece = Piece { previous: page, text: overflow }
    page = pages.append()
    @pages.push(page)
  }

  pages.store(page, piece)
  @remember(name)
}

fn Roster.remember(edit self, name: Str) -> BirdId {
  @ids[name] = @names.size
  @names.push(name)
  @names.size - 1
}
