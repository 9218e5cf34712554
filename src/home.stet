// The folder that a store lives in. It's opened once, and its files are only reached through that
// handle, so that a command keeps to one store whatever happens to the path meanwhile.
import file_details
import io
import system

pub type Access = reading | writing

// The path is private, and is only used to see whether it still leads to the folder.
pub type Home { path: Path, pub readonly folder: io.Folder }

// The path no longer names the store that was opened.
pub data Replaced {}

pub fn Home.new(path: Path, access: Access) -> Home {
  folder = {
    match access {
      :reading => io.Folder.open_to_read(path)
      :writing => io.Folder.open_to_edit(path)
    }
  } catch failure {
    fail io.error("{path}/pages", failure.reason)
  }

  Home { path, folder }
}

pub fn Home.open_pages(self, access: Access) -> io.File {
  claim never uses files except [
    io.Folder.stat,
    file_details.link_target_in,
    io.Folder.open,
    io.Folder.open_to_write,
    io.stat,
  ]

  // A Folder follows no link by itself.
  name: Text = if @folder.stat("pages")?.kind is some(:link) {
    system.decode_file_name(file_details.link_target_in(@folder, "pages")).trim_prefix("./")
  } else {
    "pages"
  }

  {
    match access {
      :reading => @folder.open(name)
      :writing => @folder.open_to_write(name, create: false)
    }
  } catch failure {
    @explain(failure)
  }
}

// Passes a failure on, unless the store has been replaced. It may then have been removed too.
pub fn Home.explain(self, failure: io.Error) -> never {
  if not leads_to(@path, @folder.stat()) { fail Replaced {} }
  fail failure
}

// Fails unless a command that started now would open this folder and these pages.
pub fn Home.confirm(self, pages: io.File) {
  if not leads_to(@path, @folder.stat()) or not leads_to("{@path}/pages", pages.stat()) {
    fail Replaced {}
  }
}

fn leads_to(path: Path, opened: io.Stat?) -> Bool {
  named = io.stat(path) catch io.Error { reason: :invalid, .. } { none }  // Its links form a loop.
  named is some(found) and opened is some(wanted) and found.is_same_file(wanted)
}
