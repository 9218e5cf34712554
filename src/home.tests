import system { FakeDisk }
import ./notes { Note, create_old_notes, new_notes, old_notes, read_notes, write_notes }
import ./pager { open, root_page }

with Fs, Disk, FileInfo, FileControl = FakeDisk.new()

test "pages that are swapped within their folder count as replaced" {
  create_old_notes()
  var pager = open("store", :writing)
  pager.store(root_page, Note { text: "new" })
  io.save("store/pages", io.read("store/pages"))
  expect pager.commit() fails Replaced {}
  expect read_notes() == old_notes
}

test "a path that has come to name no folder counts as replaced" {
  create_old_notes()
  pager = open("store", :writing)
  io.rename("store", "aside")
  expect pager.confirm() fails Replaced {}

  targets: List<Path> = ["nowhere", "aside/pages", "store"]
  for target in targets {
    file_details.make_symlink(target, "store")
    expect pager.confirm() fails Replaced {}
    io.remove("store")
  }

  file_details.make_symlink("aside", "store")
  pager.confirm()
}

test "the pages may be a link to a file in their folder" {
  create_old_notes()
  io.rename("store/pages", "store/spring")
  file_details.make_symlink_below(io.Folder.open_to_edit("store"), "pages", "spring")
  write_notes("new")
  expect read_notes() == new_notes
}
