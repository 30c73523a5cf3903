// Helpers for tests that run the real main on a simulated machine, where it watches design/.
import file_details
import server/scenarios { HostProcess, main_host, read_file, start_command, wait, write_file }

pub fn start_watcher() -> HostProcess {
  process = start_command("design")
  wait(1s)
  process
}

// Gives a watcher the time to handle the save.
pub fn save_and_wait(path: Str, text: Str) {
  write_file(path, text)
  wait(1s)
}

pub fn set_mode(path: Path, mode: Int) {
  main_host().run_function(() => file_details.chmod(path, mode))
}

// These return the tables of design/NAME.stackup.
pub fn widths_of(name: Str) -> Text { read_file("design/{name}.widths.csv") else "no table" }
pub fn classes_of(name: Str) -> Text { read_file("design/{name}.classes.csv") else "no table" }

pub fn tables_of(name: Str) -> (Text, Text) { (widths_of(name), classes_of(name)) }

// Returns the lines that the log gains while `f` runs.
pub fn logged_during(process: HostProcess, f: fn()) -> List<Text> {
  before = process.stderr().size
  f()
  process.stderr()[before..].lines().map(line => "{line}")
}
