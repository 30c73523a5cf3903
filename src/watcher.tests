// Changes that the system doesn't report. These tests run the real main on a simulated machine.
import file_details
import io
import server/scenarios { HostProcess, main_host, read_file, wait, write_file }
import ./main
import ./samples { example, limited, split_example }
import ./scenes { classes_of, logged_during, set_mode, start_watcher, tables_of, widths_of }
import ./stackup_file
import ./table_plan { Plan }

const top_after_split = "\nTOP,1179,50,ok,50,35,,20,3.5,PWR,635,4.247\n"

// Runs a scene that has the board at a.stackup in this folder of the design.
fn with_board_in(folder: Str, scene: fn()) {
  path = "design/{folder}/a.stackup"
  scenarios.run(main.main, autostart: false, files: [(path, example)], scene)
}

// Writes over the file itself, so that all of its names get the text.
fn overwrite(path: Path, text: Str) {
  file = io.open_to_write(path)
  file.resize(0)
  file.write_at(0, text)
}

fn save_in_place(path: Path, text: Str) { main_host().run_function(() => overwrite(path, text)) }

fn link(from: Path, at: Path) {
  main_host().run_function(() => file_details.make_hard_link(from, at))
}

test "a save in place reaches the tables of both copies that cp -al makes" with scenarios {
  with_board_in("rev1", () => {
    process = start_watcher()
    main_host().run_function(() => io.make_folders("design/rev2"))
    for name in ["a.stackup", "a.widths.csv", "a.classes.csv"] {
      link("design/rev1/{name}", "design/rev2/{name}")
    }

    wait(1s)
    log = logged_during(process, () => {
      save_in_place("design/rev2/a.stackup", split_example)
      wait(20s)
    })

    for folder in ["rev1", "rev2"] {
      expect widths_of("{folder}/a").contains(top_after_split)
      expect classes_of("{folder}/a").contains("\nTOP,usb,rf,394,")
      own = log.filter(line => line.ends_with("file=\"{folder}/a.stackup\""))
      expect own.size == 5 and own[4].contains("solved=4 kept=6")
      expect own[..4].all(line => line.contains("passing over GND1, split in rf"))
    }
  })
}

// The simulated disk reports a write under the file's first name, so that's the one outside.
fn start_with_outside_link() -> HostProcess {
  write_file("outside", example)
  scenarios.remove_file("design/rev1/a.stackup")
  link("outside", "design/rev1/a.stackup")
  start_watcher()
}

test "a save through a link outside the folder is noticed, even if it keeps the file's size"
    with scenarios {
  with_board_in("rev1", () => {
    process = start_with_outside_link()
    save_in_place("outside", split_example)
    wait(20s)
    expect widths_of("rev1/a").contains(top_after_split)

    save_in_place("outside", split_example.replace("target_ohm=55", "target_ohm=50"))
    wait(20s)
    expect process.stderr().contains("solved=1 kept=9")
  })
}

test "a new link isn't a save, but a save through it is, even if the text is the same"
    with scenarios {
  with_board_in("rev1", () => {
    process = start_with_outside_link()
    before = widths_of("rev1/a")
    write_file("design/rev1/a.widths.csv", "")
    link("outside", "another")
    expect logged_during(process, () => wait(40s)).is_empty() and widths_of("rev1/a") == ""

    save_in_place("outside", example)
    wait(20s)
    expect widths_of("rev1/a") == before
  })
}

test "a mistake that's saved through a link is logged once" with scenarios {
  with_board_in("rev1", () => {
    process = start_with_outside_link()
    save_in_place("outside", "fabricator")
    wait(60s)
    expect process.stderr().count("the stackup has a mistake") == 1
  })
}

// Acts as someone whom file modes don't apply to. The watcher is stopped meanwhile, since it would
// share those rights.
fn with_more_rights(watcher: HostProcess, f: fn()) {
  watcher.signal(:stop)
  main_host().edit_disk(disk => { disk.ignores_modes = true })
  main_host().run_function(f)
  main_host().edit_disk(disk => { disk.ignores_modes = false })
  watcher.signal(:cont)
}

test "folders that were renamed or made in a closed one catch up and are watched once it opens"
    with scenarios {
  with_board_in("team/rev1", () => {
    process = start_watcher()
    set_mode("design/team", 0)
    with_more_rights(process, () => {
      io.rename("design/team/rev1", "design/team/rev2")
      io.make_folders("design/team/rev3")
      io.save("design/team/rev3/a.stackup", example)
    })

    wait(each(1s, 40s))
    set_mode("design/team", 0o755)
    wait(20s)
    expect process.stderr().contains(`solved=10 kept=0 file="team/rev3/a.stackup"`)
    expect tables_of("team/rev3/a") == tables_of("team/rev2/a")

    for folder in ["team/rev2", "team/rev3"] {
      write_file("design/{folder}/a.stackup", split_example)
      wait(200ms)
      expect widths_of("{folder}/a").contains(top_after_split)
    }
  })
}

test "a folder that stays closed adds nothing to the log, and a table that's put back stays"
    with scenarios {
  with_board_in("rev1", () => {
    write_file("design/closed/a.stackup", example)
    set_mode("design/closed", 0)
    process = start_watcher()
    earlier = widths_of("rev1/a")
    write_file("design/rev1/a.stackup", limited(split_example, "TOP", "300"))
    wait(1s)
    expect process.stderr().count("can't look in a folder") == 1
    expect process.stderr().count("above the layer's width limit") == 3
    write_file("design/rev1/a.widths.csv", earlier)
    expect logged_during(process, () => wait(40s)).is_empty()

    // Nor does it concern this board when the other folder opens.
    set_mode("design/closed", 0o755)
    wait(20s)
    expect widths_of("closed/a") == earlier
    expect widths_of("rev1/a") == earlier and earlier.contains("\nTOP,153,")
  })
}

test "a linked copy that takes a folder's name in a closed one gets its own tables at once"
    with scenarios {
  with_board_in("team/rev1", () => {
    process = start_watcher()
    set_mode("design/team", 0)
    with_more_rights(process, () => {
      io.rename("design/team/rev1", "aside")
      io.make_folders("design/team/rev1")
      file_details.make_hard_link("aside/a.stackup", "design/team/rev1/a.stackup")
    })

    wait(1s)
    set_mode("design/team", 0o755)
    wait(1s)
    expect widths_of("team/rev1/a") == read_file("aside/a.widths.csv")
  })
}

test "closing a watched folder, and opening it again, logs nothing" with scenarios {
  with_board_in("team/rev1", () => {
    process = start_watcher()
    log = logged_during(process, () => {
      set_mode("design/team", 0)
      wait(40s)
      set_mode("design/team", 0o755)
      wait(40s)
    })

    expect log.is_empty()
  })
}

test "a refused read is logged at each retry, and no more often" with scenarios {
  with_board_in("rev1", () => {
    set_mode("design/rev1/a.stackup", 0)
    process = start_watcher()
    wait(50s)
    expect process.stderr().count("can't update the table") == 4
  })
}

// Starts the watcher on a disk where this many calls work, and the next fails with an I/O error.
fn start_with_error_after(calls: Int) -> HostProcess {
  main_host().edit_disk(disk => { disk.failing_calls = [calls] })
  start_watcher()
}

// Kills watchers, with the error one call later each time, until it falls on that folder's listing.
fn start_with_failed_listing(folder: Str) -> HostProcess {
  for calls in 0..100 {
    process = start_with_error_after(calls)
    if process.stderr().contains("can't look in a folder folder=\"{folder}\"") { return process }
    process.signal(:kill)
  }

  panic("no call was a listing of {folder}")
}

test "a folder whose listing failed at the start is tried again" with scenarios {
  with_board_in("rev1", () => {
    start_watcher().signal(:kill)
    write_file("design/rev1/a.stackup", split_example)
    process = start_with_failed_listing("rev1")
    expect widths_of("rev1/a").contains("\nTOP,153,")
    wait(19s)
    expect widths_of("rev1/a").contains(top_after_split)
    expect process.stderr().count("warn") == 1 and process.stderr().count("up to date") == 1
  })
}

// The folders that a stackup may be in.
type Place = team | rev1 | rev2 | below_rev1 | rev3 | outside

table folder_at(place: Place) -> Path {
  :team       => "design/team"
  :rev1       => "design/team/rev1"
  :rev2       => "design/team/rev2"
  :below_rev1 => "design/team/rev1/old"
  :rev3       => "design/rev3"
  :outside    => "outside"
}

fn stackup_at(place: Place) -> Path { "{folder_at(place)}/a.stackup" }

type Way = in_place | in_place_with_old_time | by_rename

// The last two leave a folder open for just one of listing and entering.
table Mode     | bits: Int {
  open         | 0o755
  closed       | 0
  only_listed  | 0o444
  only_entered | 0o111
}

type Step =
  | save(Place, Way)
  | link(from: Place, to: Place)
  | remove(Place)
  | move_folder(from: Place, to: Place)
  | set_mode(Place, Mode)

// Each step is followed by a pause, in tenths of a second.
type Steps = List<(Step, u8)> where it.size <= 8

// A step that has nothing to work on does nothing.
fn Step.apply(self, text: Str) {
  match self {
    :save(place, way) => {
      io.make_folders(folder_at(place))
      path = stackup_at(place)
      before = file_details.metadata(path, follow: false)
      if way is :by_rename { io.save(path, text) } else { overwrite(path, text) }
      if way is :in_place_with_old_time and before is some(was) {
        file_details.set_times(path, was.modified, was.accessed)
      }
    }
    :link(from, to) => if from != to and io.exists(stackup_at(from)) {
      io.make_folders(folder_at(to))
      io.remove(stackup_at(to))
      file_details.make_hard_link(stackup_at(from), stackup_at(to))
    }
    :remove(place) => io.remove(stackup_at(place))
    :move_folder(from, to) => io.rename(folder_at(from), folder_at(to)) catch e {
      expect e.reason is :missing | :not_empty | :invalid
    }
    :set_mode(place, mode) => if io.exists(folder_at(place)) {
      file_details.chmod(folder_at(place), mode.bits)
    }
  }
}

// Every board of this family has the same size, and its own TOP row.
fn numbered_board(number: Int) -> Text {
  samples.with_classes("class usb target_ohm=90 gap_um=150 layers=TOP")
    .replace("thickness_um=100", "thickness_um={100 + number}")
}

const design: Path = "design"

fn design_entries() -> List<Path> {
  io.Folder.open_to_read(design)
    .walk(enter: _ => true)
    .filter_map(entry => design.inside(entry.name))
}

// This leaves an open folder alone, since a change of mode would draw the watcher's attention to
// it.
fn open_closed_folders() {
  for path in design_entries() {
    found = file_details.metadata(path, follow: false) else panic("it was just listed")
    if found.kind is :folder and found.mode != Mode.open.bits {
      file_details.chmod(path, Mode.open.bits)
    }
  }
}

// Every stackup in the design has the tables that it would get from a fresh start.
fn expect_fresh_tables() {
  folder = io.Folder.open_to_read(design)
  for entry in folder.walk(enter: _ => true) {
    name = entry.name.strip_suffix(".stackup") else continue
    board = stackup_file.parse(folder.read(entry.name))
    expect folder.read_text("{name}.widths.csv") == Plan(board, :widths, []).text
    expect folder.read_text("{name}.classes.csv") == Plan(board, :classes, []).text
  }
}

// With every folder open, the tables catch up, the log falls quiet, and a save anywhere is prompt.
fn expect_recovery(watcher: HostProcess) {
  wait(20s)
  main_host().run_function(() => expect_fresh_tables())
  expect logged_during(watcher, () => wait(20s)).is_empty()

  main_host().run_function(() => {
    for path in design_entries() {
      if path.display().ends_with(".stackup") { io.save(path, numbered_board(99)) }
    }
  })

  wait(200ms)
  main_host().run_function(() => expect_fresh_tables())
}

test "after any steps, the tables catch up in 20 s, the log is quiet and saves are prompt" (
  team_mode: Mode,
  steps: Steps,
) with scenarios {
  set_time_limit(120s)
  scenarios.run(main.main, autostart: false, () => {
    main_host().run_function(() => {
      Step.save(:outside, :by_rename).apply(numbered_board(0))
      Step.link(:outside, :rev1).apply("")
    })

    process = start_watcher()
    set_mode("design/team", team_mode.bits)
    for at, (step, pause) in steps {
      with_more_rights(process, () => step.apply(numbered_board(at + 1)))
      wait(100ms * Int(pause))
    }

    with_more_rights(process, () => open_closed_folders())
    expect_recovery(process)
  })
}

test "whichever call fails at the start, the program refuses to start or else recovers"
    with scenarios {
  set_time_limit(120s)
  calls = each(0..=160)
  with_board_in("team/rev1", () => {
    start_watcher().signal(:kill)
    write_file("design/team/rev1/a.stackup", split_example)
    write_file("design/a.stackup", example)
    process = start_with_error_after(calls)

    // The last choice shows that there are enough of them.
    is_unspent = main_host().edit_disk(disk => not replace(edit disk.failing_calls, []).is_empty())
    expect is_unspent or calls < 160
    if process.stderr().contains("watching") {
      expect_recovery(process)
    } else {
      expect process.exit_code() == 1
    }
  })
}

test "wherever a watch is refused, the program exits with 1 and names the limit" with scenarios {
  // The design ends up with six folders: two at the start, two made in the open and two in a closed
  // one.
  limit = each(0..=6)
  with_board_in("team", () => {
    main_host().edit_disk(disk => { disk.max_watches = limit })
    process = start_watcher()
    expect (process.exit_code() is not none) == (limit < 2)
    main_host().run_function(() => io.make_folders("design/rev1/old"))
    wait(1s)
    expect (process.exit_code() is not none) == (limit < 4)
    set_mode("design/team", 0)
    with_more_rights(process, () => io.make_folders("design/team/rev2/old"))
    wait(1s)
    set_mode("design/team", 0o755)
    wait(20s)
    if limit < 6 {
      expect process.exit_code() == 1 and process.stderr().contains("fs.inotify.max_user_watches")
    } else {
      expect process.exit_code() is none
    }
  })
}
