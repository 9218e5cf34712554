import system { FakeDisk }
import ./samples { blank_pages }

with Fs, Disk, FileInfo, FileControl = FakeDisk.new()

test "names read back with their ids, wherever a page ends" {
  var pages = blank_pages(), roster = load(pages, none)
  long_name = "a".repeat(each(piece_size - 4..piece_size + 2))
  names: List<Text> = [long_name, "Ägir, \"the bold\"", "é".repeat(3 * piece_size), "z"]
  for id, name in names { expect roster.enroll(edit pages, name) == id }
  for id, name in names { expect roster.enroll(edit pages, name) == id }

  expect roster.names == names
  expect load(pages, roster.pages.last()) == roster
}

test "a name can't be empty, or hold a control character" {
  expect not is_bird_name(each("", "a\nb", "a\r", "\u{1b}[2J"))
}
