// Edits a board and its tables at random, and compares the files and the log with a plain model.
// The model takes only widths and statuses from the program, and shares no code with it.
import io
import system { FakeDisk, FakeLog }
import ./refresh

with Fs, Disk, FileInfo, FileControl = FakeDisk.new(), Log = FakeLog.new()

// There are few choices, so that an edit often leaves a layer as it was.
type Choice = Int where 0 <= it <= 2
type Position = Int where 0 <= it <= 7

// A copper layer and the sheet above it. A signal is routed in `region`, and a plane is split
// there.
data Copper {
  is_plane: Bool,
  region: Choice,
  weight: Choice,
  target: Choice,
  limit: Choice,
  sheet: Choice,
  er: Choice,
}

// A class runs on the signal layers, apart from every third copper layer from `skipped` on.
data Class { target: Choice, gap: Choice, skipped: Choice, regions: Choice }

data Board {
  minimum: Int = 60,
  coppers: List<(Text, Copper)> = [],
  classes: List<(Text, Class)> = [],
}

fn Copper.copper_um(self) -> Int { [18, 35, 70][@weight] }
fn Copper.target_ohm(self) -> Int { [40, 50, 75][@target] }
fn Copper.limit_um(self) -> Int? { [none, some(250), some(400)][@limit] }
fn Copper.sheet_um(self) -> Int { [100, 200, 300][@sheet] }
fn Copper.er_tenths(self) -> Int { [33, 40, 47][@er] }

fn Class.target_ohm(self) -> Int { [50, 90, 100][@target] }
fn Class.gap_um(self) -> Str { ["", "100", "250"][@gap] }
fn Class.listed_regions(self) -> Str { ["", "R2,R0", "R0,R1,R2"][@regions] }

fn Class.runs_on(self, at: Int, copper: Copper) -> Bool {
  not copper.is_plane and at % 3 != @skipped
}

fn Board.text(self) -> Text {
  var text = "fabricator min_width_um={@minimum}\nregions R0 R1 R2\n"
  for (name, class) in @classes {
    var layers = List<Text>()
    for at, (layer, it) in reverse @coppers {
      if class.runs_on(at, it) { layers.push(layer) }
    }

    if layers.is_empty() { continue }
    text.add("class {name} target_ohm={class.target_ohm()} layers={layers.join(",")}")
    if class.gap > 0 { text.add(" gap_um={class.gap_um()}") }
    if class.regions > 0 { text.add(" regions={class.listed_regions()}") }
    text.add("\n")
  }

  for (name, it) in @coppers {
    text.add("dielectric thickness_um={it.sheet_um()} er={F64(it.er_tenths()) / 10.0}\n")
    text.add(
      if it.is_plane {
        "plane {name} copper_um={it.copper_um()} split=R{it.region}\n"
      } else {
        limit = it.limit_um().map(um => " max_width_um={um}.5") else ""
        "signal {name} copper_um={it.copper_um()} target_ohm={it.target_ohm()} region=R{it.region}{limit}\n"
      }
    )
  }

  text + "end\n"
}

// A row that a table should have. `names` is its first cells, and `fields` is how the log names it.
data Wanted { names: Text, fields: Text, at: Int, region: Text, target: Int, gap: Text }

fn Board.layer_rows(self) -> List<Wanted> {
  var rows = List<Wanted>()
  for at, (name, it) in @coppers {
    if it.is_plane { continue }
    rows.push(Wanted {
      names: name,
      fields: "layer=\"{name}\"",
      at,
      region: "R{it.region}",
      target: it.target_ohm(),
      gap: "",
    })
  }

  rows
}

fn Board.class_rows(self) -> List<Wanted> {
  var rows = List<Wanted>()
  for layer in @layer_rows() {
    for (name, class) in @classes {
      if not class.runs_on(layer.at, @coppers[layer.at].1) { continue }
      regions = or_word(class.listed_regions(), layer.region)
      for region in regions.split(',') {
        rows.push(Wanted {
          names: "{layer.names},{name},{region}",
          fields: "{layer.fields} class=\"{name}\" region=\"{region}\"",
          at: layer.at,
          region,
          target: class.target_ohm(),
          gap: class.gap_um(),
        })
      }
    }
  }

  rows
}

data View { plane: Text, spacing: Int, er: F64, note: Text }

// Walks away from the trace a layer at a time, with `step` -1 for up and 1 for down.
fn Board.view(self, row: Wanted, step: Int) -> View {
  common = 33 * 40 * 47
  var plane = "", passed = List<Text>(), sheets = 0, air = 0, copper = 0, at = row.at
  while plane.is_empty() {
    (_, crossed) = @coppers.get(max(at, at + step)) else break
    sheets += crossed.sheet_um()
    air += crossed.sheet_um() * common / crossed.er_tenths()
    at += step
    (name, it) = @coppers.get(at) else break
    if it.is_plane and "R{it.region}" != row.region {
      plane = name
    } else {
      copper += it.copper_um()
      if it.is_plane {
        passed.insert(if step < 0 { 0 } else { passed.size }, name)
      }
    }
  }

  View {
    spacing: if plane.is_empty() { sheets } else { sheets + copper },
    er: if air == 0 { 1.0 } else { F64((200 * sheets * common + air) / (2 * air)) / 1000.0 },
    note: if passed.is_empty() {
      ""
    } else {
      " (passing over {passed.join(" and ")}, split in {row.region})"
    },
    plane,
  }
}

fn or_word(cell: Str, word: Str) -> Text {
  if cell.is_empty() { word } else { cell }
}

// Returns either table's cells in the width table's order, and then the gap.
fn cells_of(line: Str) -> List<Text> {
  cells: List<Text> = line.trim_end().split(',').map(cell => copy cell)
  order: List<Int> = [0, 3, 5, 6, 7, 8, 9, 10, 11, 12, 13, 14, 4]
  if cells.size == 12 { cells + [""] } else { order.map(at => cells[at]) }
}

// What the log should say of a row, given its old cells. It's empty if the row is kept.
fn Board.reason(self, row: Wanted, was: [Text]) -> Text {
  var changes = List<Text>()
  for (side, view, cell) in [("above", @view(row, -1), 6), ("below", @view(row, 1), 9)] {
    (from, to) = (or_word(was[cell], "none"), or_word(view.plane, "none"))
    place = "{side} to {or_word(view.plane, "the surface")}"
    if from != to {
      changes.push("plane {side} changed from {from} to {to}{view.note}")
    }

    if was[cell + 1] != "{view.spacing}" {
      changes.push("spacing {place} changed from {was[cell + 1]} to {view.spacing} um")
    }

    if was[cell + 2] != "{view.er}" {
      changes.push("er {place} changed from {was[cell + 2]} to {view.er}")
    }
  }

  (target, copper) = ("{row.target}", "{@coppers[row.at].1.copper_um()}")
  if was[4] != target { changes.push("target changed from {was[4]} to {target} ohm") }
  if was[12] != row.gap {
    changes.push(
      if row.gap.is_empty() {
        "gap changed from {was[12]} um to none"
      } else {
        "gap changed from {or_word(was[12], "none")} to {row.gap} um"
      }
    )
  }

  if was[5] != copper { changes.push("copper changed from {was[5]} to {copper} um") }
  if was[1].to_int() is some(width)
      and (width < @minimum or (width > @minimum and was[3] == "at_minimum")) {
    changes.push("fabricator's minimum is now {@minimum} um, and the width was {width} um")
  }

  limit = @coppers[row.at].1.limit_um()
  if was[1].to_int() is some(width) {
    if limit is some(um) and (width > um or (width < um and was[3] == "at_maximum")) {
      changes.push("width limit is now {um} um, and the width was {width} um")
    } else if limit is none and was[3] == "at_maximum" {
      changes.push("width limit is now none, and the width was {width} um")
    }
  }

  changes.join("; ")
}

fn Board.first_reason(self, row: Wanted) -> Text {
  (above, below) = (@view(row, -1), @view(row, 1))
  "no earlier row; plane above is {or_word(above.plane, "none")}{above.note}; "
    + "plane below is {or_word(below.plane, "none")}{below.note}"
}

const table_paths: List<Text> = ["a.widths.csv", "a.classes.csv"]

// Saves the board over two tables of these lines, checks all that follows, and returns the new
// lines.
fn save_and_check(board: Board, old_tables: [List<Text>]) -> List<List<Text>> {
  free = tables_without_limits(board)
  for at, name in table_paths { io.save("design/{name}", old_tables[at].join("")) }
  io.save("design/a.stackup", board.text())
  Log.lines.clear()
  expect refresh.run("design", "a.stackup") == :finished

  tables = table_paths.map(name => lines_in("design/{name}"))
  (layer_rows, class_rows) = (board.layer_rows(), board.class_rows())
  var expected_log = check_table(board, layer_rows, old_tables[0], tables[0], free[0])
  if class_rows.is_empty() {
    expect tables[1] == old_tables[1].first_items(1)
  } else {
    expected_log.append(check_table(board, class_rows, old_tables[1], tables[1], free[1]))
  }

  solved = expected_log.count(line => line.starts_with("info: solved"))
  kept = layer_rows.size + class_rows.size - solved
  expected_log.push("info: the table is up to date solved={solved} kept={kept}")
  expect Log.lines
      .filter(
        line => line.contains("solved")
          or line.contains("no unbroken plane")
          or line.contains("layer's width limit")
      )
      .map(line => copy line.trim_suffix(` file="a.stackup"`))
    == expected_log
  tables
}

// Returns the lines that the board's tables would have from a fresh start, if no layer had a limit.
fn tables_without_limits(take board: Board) -> List<List<Text>> {
  for edit entry in board.coppers { entry.1.limit = 0 }
  for name in table_paths { io.save("free/{name}", "") }
  io.save("free/a.stackup", board.text())
  expect refresh.run("free", "a.stackup") == :finished
  table_paths.map(name => lines_in("free/{name}"))
}

fn lines_in(path: Path) -> List<Text> {
  text = io.read_text(path)
  if text.is_empty() { [] } else { text.trim_suffix("\n").split('\n').map(line => "{line}\n") }
}

// Checks one table's new lines, and returns what the log should have said of them.
fn check_table(
  board: Board,
  rows: [Wanted],
  old_lines: [Text],
  lines: [Text],
  free_lines: [Text],
) -> List<Text> {
  expect lines.size == rows.size + 1
  var expected_log = List<Text>()
  for at, row in rows {
    new_line = lines[at + 1]
    cells = cells_of(new_line)
    (above, below) = (board.view(row, -1), board.view(row, 1))
    expect new_line.starts_with("{row.names},")
    expect cells[4..].join(",")
      == "{row.target},{board.coppers[row.at].1.copper_um()},"
        + "{above.plane},{above.spacing},{above.er},{below.plane},{below.spacing},{below.er},{row.gap}"

    old_line = old_lines.first_where(line => line.starts_with("{row.names},"))
    reason = if old_line is some(line) {
      board.reason(row, cells_of(line))
    } else {
      board.first_reason(row)
    }

    if reason.is_empty() {
      expect old_line == new_line
    } else {
      width = or_word(cells[1], "none")
      expected_log.push("info: solved {row.fields} width_um={width} because=\"{reason}\"")
    }

    if above.plane.is_empty() and below.plane.is_empty() {
      expect cells[1..4].join(",") == ",,no_reference"
      expected_log.push("warn: there's no unbroken plane on either side {row.fields}")
    } else {
      expect cells[1].parse_digits(10) is some(width) and width >= board.minimum
    }

    free = cells_of(free_lines[at + 1])
    if board.coppers[row.at].1.limit_um() is some(limit)
        and free[1].to_int() is some(width)
        and width > limit {
      expect cells[1] == "{limit}" and cells[3] == "at_maximum"
      expected_log.push(
        "warn: the target needs a trace above the layer's width limit {row.fields} impedance_ohm=\"{cells[2]}\""
      )
    } else {
      expect cells == free
    }
  }

  expected_log
}

type TableIndex = Int where 0 <= it <= 1

type Edit =
  | insert(Position, Copper)
  | remove(Position)
  | change(Position, Copper)
  | change_sheet(Position, Choice)
  | change_region(Position, Choice)
  | change_limit(Position, Choice)
  | rename(Position)
  | minimum(Choice)
  | add_class(Class)
  | remove_class(Position)
  | change_class(Position, Class)
  | change_gap(Position, Choice)
  | reverse_classes
  | switch_ending(TableIndex, Position)
  | delete_row(TableIndex, Position)
  | move_row(TableIndex, Position)

type Edits = List<Edit> where it.size <= 20

test "after any edits, the tables and the log are the model's" (
  start: [Copper; 6],
  classes: [Class?; 2],
  edits: Edits,
) {
  set_time_limit(120s)
  io.make_folders("design")
  io.make_folders("free")
  var board = Board {}
  for at, copper in start { board.coppers.push(("L{at}", copper)) }
  for at, drawn in classes {
    if drawn is some(class) { board.classes.push(("C{at}", class)) }
  }

  var tables = save_and_check(board, [[], []])
  for count, change in edits {
    (size, class_count) = (board.coppers.size, board.classes.size)
    match change {
      :insert(at, copper) => board.coppers.insert(min(at, size), ("N{count}", copper))
      :remove(at) => if size > 1 { board.coppers.remove(at % size) }
      :change(at, copper) => board.coppers[at % size].1 = copper
      :change_sheet(at, sheet) => board.coppers[at % size].1.sheet = sheet
      :change_region(at, region) => board.coppers[at % size].1.region = region
      :change_limit(at, limit) => board.coppers[at % size].1.limit = limit
      :rename(at) => board.coppers[at % size].0 = "N{count}"
      :minimum(choice) => board.minimum = [60, 120, 250][choice]
      :add_class(class) => board.classes.push(("D{count}", class))
      :remove_class(at) => if class_count > 0 { board.classes.remove(at % class_count) }
      :change_class(at, class) => if class_count > 0 { board.classes[at % class_count].1 = class }
      :change_gap(at, gap) => if class_count > 0 { board.classes[at % class_count].1.gap = gap }
      :reverse_classes => board.classes.reverse()
      :switch_ending(which, at) => {
        edit lines = tables[which]
        if lines.is_empty() { continue }
        edit line = lines[at % lines.size]
        line = "{line.trim_end()}{if line.ends_with("\r\n") { "\n" } else { "\r\n" }}"
      }
      :delete_row(which, at) => if 0 < at < tables[which].size { tables[which].remove(at) }
      :move_row(which, at) => if 0 < at < tables[which].size { tables[which].swap(1, at) }
    }

    tables = save_and_check(board, tables)
  }
}
