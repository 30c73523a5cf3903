// Lists the stackups in a design folder, for the sweeper and the watcher. Files are named by their
// path below the folder's top, and no link is followed.
import io
import ./stackup_file

pub const ignored_folder = ".git"

// Hidden files are left out, since editors name their locks and drafts like .#board.stackup.
pub fn is_stackup(path: Str) -> Bool {
  path.ends_with(stackup_file.suffix) and not file_name(path).starts_with(".")
}

fn file_name(path: Str) -> Str { path.cut_last('/').1 else path }

// The stackups in one folder, and the folders there that may hold more.
pub data Listing { stackups: List<Text> = [], folders: List<Text> = [] }

// `folder` is empty for the top. One that's no longer there has nothing in it.
pub fn list(top: Path, folder: Str) -> Listing {
  entries = io.Folder.open_to_read(top).list(folder) catch e {
    if e.reason is :missing | :not_folder | :link { return Listing {} }
    fail e
  }

  var listing = Listing {}
  for entry in entries {
    path: Text = if folder.is_empty() { entry.name } else { "{folder}/{entry.name}" }
    if entry.stat.kind is :folder {
      if entry.name != ignored_folder { listing.folders.push(path) }
    } else if is_stackup(path) {
      listing.stackups.push(path)
    }
  }

  listing
}
