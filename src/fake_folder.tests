// Helpers for tests that refresh design/a.stackup themselves, on a fake disk and with no watcher.
import io
import system { FakeDisk, FakeLog }
import ./refresh

with Fs, Disk, FileInfo, FileControl = FakeDisk.new(), Log = FakeLog.new()

pub const widths_path = "design/a.widths.csv"
pub const classes_path = "design/a.classes.csv"

pub fn widths() -> Text { io.read_text(widths_path) }
pub fn classes() -> Text { io.read_text(classes_path) }

// Saves a stackup and refreshes its tables. The log then has only what that refresh wrote.
pub fn save(stackup: Str, name: Str = "a.stackup") {
  io.make_folders("design")
  io.save("design/{name}", stackup)
  Log.lines.clear()
  expect refresh.run("design", name) == :finished
}

// Also checks that nothing went wrong, and that the log ends with these counts.
pub fn save_expecting(stackup: Str, counts: Str) {
  save(stackup)
  expect Log.lines.last() == "info: the table is up to date {counts} file=\"a.stackup\""
  expect lines_with("up to date").size == 1 and not logged("error")
}

pub fn lines_with(words: Str) -> List<Text> { Log.lines.filter(line => line.contains(words)) }

pub fn logged(words: Str) -> Bool { not lines_with(words).is_empty() }
