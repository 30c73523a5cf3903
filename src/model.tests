// Edits a board and its table at random, and compares the files and the log with a plain model.
// The model takes only widths and statuses from the program, and shares no code with it.
import io
import system { FakeDisk, FakeLog }
import ./design_folder

with Fs, Disk, FileInfo, FileControl = FakeDisk.new(), Log = FakeLog.new()

// There are few choices, so that an edit often leaves a layer as it was.
type Choice = Int where 0 <= it <= 2
type Position = Int where 0 <= it <= 7

// A copper layer and the sheet above it. A signal is routed in `region`, and a plane is split
// there.
data Copper {
  is_plane: Bool,
  region: Choice,
  weight: Choice,
  target: Choice,
  sheet: Choice,
  er: Choice,
}

data Board { minimum: Int = 60, coppers: List<(Text, Copper)> = [] }

fn Copper.copper_um(self) -> Int { [18, 35, 70][@weight] }
fn Copper.target_ohm(self) -> Int { [40, 50, 75][@target] }
fn Copper.sheet_um(self) -> Int { [100, 200, 300][@sheet] }
fn Copper.er_tenths(self) -> Int { [33, 40, 47][@er] }

fn Board.text(self) -> Text {
  var text = "fabricator min_width_um={@minimum}\nregions R0 R1 R2\n"
  for (name, it) in @coppers {
    text.add("dielectric thickness_um={it.sheet_um()} er={F64(it.er_tenths()) / 10.0}\n")
    text.add(
      if it.is_plane {
        "plane {name} copper_um={it.copper_um()} split=R{it.region}\n"
      } else {
        "signal {name} copper_um={it.copper_um()} target_ohm={it.target_ohm()} region=R{it.region}\n"
      }
    )
  }

  text + "end\n"
}

data View { plane: Text, spacing: Int, er: F64, note: Text }

// Walks away from the trace a layer at a time, with `step` -1 for up and 1 for down.
fn Board.view(self, from: Int, step: Int) -> View {
  region = @coppers[from].1.region
  common = 33 * 40 * 47
  var plane = "", passed = List<Text>(), sheets = 0, air = 0, copper = 0, at = from
  while plane.is_empty() {
    (_, crossed) = @coppers.get(max(at, at + step)) else break
    sheets += crossed.sheet_um()
    air += crossed.sheet_um() * common / crossed.er_tenths()
    at += step
    (name, it) = @coppers.get(at) else break
    if it.is_plane and it.region != region {
      plane = name
    } else {
      copper += it.copper_um()
      if it.is_plane {
        passed.insert(if step < 0 { 0 } else { passed.size }, name)
      }
    }
  }

  View {
    spacing: if plane.is_empty() { sheets } else { sheets + copper },
    er: if air == 0 { 1.0 } else { F64((200 * sheets * common + air) / (2 * air)) / 1000.0 },
    note: if passed.is_empty() {
      ""
    } else {
      " (passing over {passed.join(" and ")}, split in R{region})"
    },
    plane,
  }
}

fn or_word(cell: Str, word: Str) -> Text {
  if cell.is_empty() { word } else { cell }
}

fn cells_of(line: Str) -> List<Str> { line.trim_end().split(',').list() }

// What the log should say of a layer, given the cells of its old row. It's empty if that's kept.
fn Board.reason(self, at: Int, was: [Str]) -> Text {
  var changes = List<Text>()
  for (side, view, cell) in [("above", @view(at, -1), 6), ("below", @view(at, 1), 9)] {
    (from, to) = (or_word(was[cell], "none"), or_word(view.plane, "none"))
    place = "{side} to {or_word(view.plane, "the surface")}"
    if from != to {
      changes.push("plane {side} changed from {from} to {to}{view.note}")
    }

    if was[cell + 1] != "{view.spacing}" {
      changes.push("spacing {place} changed from {was[cell + 1]} to {view.spacing} um")
    }

    if was[cell + 2] != "{view.er}" {
      changes.push("er {place} changed from {was[cell + 2]} to {view.er}")
    }
  }

  (target, copper) = ("{@coppers[at].1.target_ohm()}", "{@coppers[at].1.copper_um()}")
  if was[4] != target { changes.push("target changed from {was[4]} to {target} ohm") }
  if was[5] != copper { changes.push("copper changed from {was[5]} to {copper} um") }
  if was[1].to_int() is some(width)
      and (width < @minimum or (width > @minimum and was[3] == "at_minimum")) {
    changes.push("fabricator's minimum is now {@minimum} um, and the width was {width} um")
  }

  changes.join("; ")
}

fn Board.first_reason(self, at: Int) -> Text {
  (above, below) = (@view(at, -1), @view(at, 1))
  "no earlier row; plane above is {or_word(above.plane, "none")}{above.note}; "
    + "plane below is {or_word(below.plane, "none")}{below.note}"
}

// Saves the board over a table of these lines, checks all that follows, and returns the new lines.
fn save_and_check(board: Board, old_lines: [Text]) -> List<Text> {
  io.save("design/a.widths.csv", old_lines.join(""))
  io.save("design/a.stackup", board.text())
  Log.lines.clear()
  expect design_folder.refresh("design", "a.stackup") == :finished

  text = io.read_text("design/a.widths.csv")
  lines: List<Text> = text.trim_suffix("\n").split('\n').map(line => "{line}\n")
  var next = 1, expected_log = List<Text>()
  for at, (name, it) in board.coppers {
    if it.is_plane { continue }

    cells = cells_of(lines[next])
    (above, below) = (board.view(at, -1), board.view(at, 1))
    expect cells[0] == name
    expect cells[4..].join(",")
      == "{it.target_ohm()},{it.copper_um()},"
        + "{above.plane},{above.spacing},{above.er},{below.plane},{below.spacing},{below.er}"

    old_line = old_lines.first_where(line => line.starts_with("{name},"))
    reason = if old_line is some(line) {
      board.reason(at, cells_of(line))
    } else {
      board.first_reason(at)
    }

    if reason.is_empty() {
      expect old_line == lines[next]
    } else {
      width = or_word(cells[1], "none")
      expected_log.push("info: solved layer=\"{name}\" width_um={width} because=\"{reason}\"")
    }

    if above.plane.is_empty() and below.plane.is_empty() {
      expect cells[1..4].join(",") == ",,no_reference"
      expected_log.push("warn: there's no unbroken plane on either side layer=\"{name}\"")
    } else {
      expect cells[1].parse_digits(10) is some(width) and width >= board.minimum
    }

    next += 1
  }

  expect lines.size == next
  expect Log.lines
      .filter(line => line.starts_with("info: solved") or line.contains("no unbroken plane"))
      .map(line => copy line.trim_suffix(` file="a.stackup"`))
    == expected_log
  lines
}

type Edit =
  | insert(Position, Copper)
  | remove(Position)
  | change(Position, Copper)
  | change_sheet(Position, Choice)
  | change_region(Position, Choice)
  | rename(Position)
  | minimum(Choice)
  | switch_ending(Position)
  | delete_row(Position)
  | move_row(Position)

type Edits = List<Edit> where it.size <= 20

test "after any edits, the table and the log are the model's" (start: [Copper; 6], edits: Edits) {
  set_time_limit(120s)
  io.make_folders("design")
  var board = Board {}
  for at, copper in start { board.coppers.push(("L{at}", copper)) }

  var lines = save_and_check(board, [])
  for count, change in edits {
    size = board.coppers.size
    match change {
      :insert(at, copper) => board.coppers.insert(min(at, size), ("N{count}", copper))
      :remove(at) => if size > 1 { board.coppers.remove(at % size) }
      :change(at, copper) => board.coppers[at % size].1 = copper
      :change_sheet(at, sheet) => board.coppers[at % size].1.sheet = sheet
      :change_region(at, region) => board.coppers[at % size].1.region = region
      :rename(at) => board.coppers[at % size].0 = "N{count}"
      :minimum(choice) => board.minimum = [60, 120, 250][choice]
      :switch_ending(at) => {
        edit line = lines[at % lines.size]
        line = "{line.trim_end()}{if line.ends_with("\r\n") { "\n" } else { "\r\n" }}"
      }
      :delete_row(at) => if 0 < at < lines.size { lines.remove(at) }
      :move_row(at) => if 0 < at < lines.size { lines.swap(1, at) }
    }

    lines = save_and_check(board, lines)
  }
}
