// A file of pages that each hold a note, for the tests of pager, home and turn.
import bytes { Bytes }
import ./pager { root_page }

pub data Note { text: Text }
pub Note is Bytes

// Overwrites the first note and adds another, in one commit.
pub fn write_notes(text: Str) {
  var pages = pager.open("store", :writing)
  pages.store(root_page, Note { text })
  added = pages.allocate()
  pages.store(added, Note { text })
  pages.commit()
}

pub fn read_notes() -> List<Text> {
  pages = pager.open("store", :reading)
  List.filled_by(pages.page_count - 1, index => pages.load<Note>(root_page + index).text)
}

pub fn create_old_notes() {
  pager.create("store", Note { text: "" })
  write_notes("old")
}

// What's read after `create_old_notes()`, and then after `write_notes("new")`.
pub const old_notes: List<Text> = ["old", "old"]
pub const new_notes: List<Text> = ["new", "old", "new"]
