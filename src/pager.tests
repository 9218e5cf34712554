import system { FakeDisk }

with Fs, Disk, FileInfo, FileControl = FakeDisk.new()

data Note is Bytes { text: Text }

fn write_notes(text: Str) {
  var pager = open("store", :writing)
  pager.store(root_page, Note { text })
  added = pager.allocate()
  pager.store(added, Note { text })
  pager.commit()
}

fn read_notes() -> List<Text> {
  pager = open("store", :reading)
  List.filled_by(pager.page_count - 1, index => pager.load<Note>(root_page + index).text)
}

fn create_old_notes() {
  create("store", Note { text: "" })
  write_notes("old")
}

test "a change is seen at once by its writer, and by others only if it's committed" {
  create_old_notes()
  var pager = open("store", :writing)
  pager.store(root_page, Note { text: "dropped" })
  expect pager.load<Note>(root_page).text == "dropped"

  _ = take pager
  expect read_notes() == ["old", "old"]
}

test "creating never replaces pages" {
  create_old_notes()
  expect create("store", Note { text: "" }) fails io.Error { reason: :exists, .. }
  expect read_notes() == ["old", "old"]
}

test "a flipped bit is noticed in any part of any page" {
  create_old_notes()
  damaged = each(0..3)
  var image = io.read("store/pages")
  image[damaged * page_size + each(0, 5, 2000, page_size - 1)] ^= 1
  io.save("store/pages", image)
  expect read_notes() fails Damaged { problem: "its checksum is wrong", .. }
}

test "a page in the wrong place is noticed" {
  create_old_notes()
  image = io.read("store/pages")
  io.save("store/pages", image[..2 * page_size] + image[page_size..2 * page_size])
  expect read_notes() fails Damaged { page: 2, .. }
}

test "a file that has lost its end can't be opened" {
  create_old_notes()
  io.open_to_write("store/pages").resize(3 * page_size - 1)
  expect open("store", each(Access.all)) fails Damaged { page: 2, .. }
}

test "a page isn't read as another kind" {
  create_old_notes()
  expect open("store", :reading).load<Header>(root_page) fails Damaged { page: 1, .. }
}
