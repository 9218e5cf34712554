// The folder that a store lives in. It's opened once, and its files are only reached through that
// handle, so that a command keeps to one store whatever happens to the path meanwhile.
import file_details
import io
import system

// The files in the folder.
pub const pages_name = "pages"
pub const journal_name = "journal"

// The name is spelled out, since a Path treats one that's filled in as outside data.
fn pages_path(folder: Path) -> Path { "{folder}/pages" }

pub type Access = reading | writing

// The path is private, and is only used to see whether it still leads to the folder.
pub type Home { path: Path, pub readonly folder: io.Folder }

// The path no longer names the store that was opened.
pub data Replaced {}

pub fn Home.new(path: Path, access: Access) -> Home {
  folder = {
    match access {
      :reading => io.Folder.open_to_read(path)
      :writing => io.Folder.open_to_edit(path)
    }
  } catch failure {
    // This names the pages, so that a missing folder and an empty one get the same message.
    fail io.error(pages_path(path), failure.reason)
  }

  Home { path, folder }
}

pub fn Home.open_pages(self, access: Access) -> io.File {
  claim never uses files except [
    io.Folder.stat,
    file_details.link_target_in,
    io.Folder.open,
    io.Folder.open_to_write,
    io.stat,
  ]

  // A Folder follows no link by itself.
  name: Text = if @folder.stat(pages_name)?.kind is some(:link) {
    system.decode_file_name(file_details.link_target_in(@folder, pages_name)).trim_prefix("./")
  } else {
    pages_name
  }

  {
    match access {
      :reading => @folder.open(name)
      :writing => @folder.open_to_write(name, create: false)
    }
  } catch failure {
    @fail_as_replaced_or(failure)
  }
}

// A store that's replaced may be removed too, which makes its file operations fail. So this fails
// with `Replaced` if the path has left the folder, and otherwise with the operation's own failure.
pub fn Home.fail_as_replaced_or(self, failure: io.Error) -> never {
  if not leads_to(@path, @folder.stat()) { fail Replaced {} }
  fail failure
}

// Fails unless a command that started now would open this folder and these pages.
pub fn Home.confirm(self, pages: io.File) {
  if not leads_to(@path, @folder.stat()) or not leads_to(pages_path(@path), pages.stat()) {
    fail Replaced {}
  }
}

fn leads_to(path: Path, opened: io.Stat?) -> Bool {
  named = io.stat(path) catch io.Error { reason: :invalid, .. } { none }  // Its links form a loop.
  named is some(found) and opened is some(wanted) and found.is_same_file(wanted)
}
