// The width table, a CSV file with a row for each signal layer. A row also holds all that its width
// was solved from, so the table is the only state that the program keeps.
import ./references { Side }
import ./solver { Solution, Trace }
import ./stackup { Micrometers, Ohms, Permittivity, Thousandths, Width, as_text }
import ./text_lines { is_one_line, lines_of, without_ending }

pub const header = "layer,width_um,impedance_ohm,status,target_ohm,copper_um,"
  + "plane_above,spacing_above_um,er_above,plane_below,spacing_below_um,er_below"

pub data Inputs { target: Ohms, copper: Micrometers, above: Side, below: Side }
pub data Entry { layer: Text, inputs: Inputs, solution: Solution }

// Whether the status is `no_reference` exactly when neither side has a plane.
pub spec fn status_fits_planes(entry: Entry) -> Bool {
  (entry.solution is :no_reference)
    == (entry.inputs.above.plane is none and entry.inputs.below.plane is none)
}

// A row keeps the text that it was read from, so that it can be written back byte for byte. That
// includes its line ending, if it had one. A new row has none.
pub type Row { pub readonly line: Text, pub readonly entry: Entry }
  claim is_one_line(@line) and parse_entry(without_ending(@line)) == @entry
  claim status_fits_planes(@entry)

pub fn Row.new(entry: Entry) -> Row {
  proved require status_fits_planes(entry)
  claim result.entry == entry

  row = Row.parse(format_entry(entry)) else panic("a row can be read back")
  if row.entry != entry { panic("a row reads back as it was written") }
  row
}

pub fn Row.parse(line: [u8]) -> Row? {
  claim if result is some(row) { row.line == line }

  text = try line.utf8()
  content = without_ending(text)
  if content.has('\n') { return none }
  Row { line: text, entry: try parse_entry(content) }
}

const byte_order_mark = "\u{feff}"

// The Bools record how the file was laid out. `uses_crlf` goes by the header's line.
pub data Table {
  rows: List<Row> = [],
  has_byte_order_mark: Bool = false,
  uses_crlf: Bool = false,
  lacks_last_ending: Bool = false,
}

// The file has someone else's data, which mustn't be overwritten.
pub data NotAWidthTable {}

// Also returns the numbers of the lines that aren't rows, such as the marks of a merge conflict.
// It takes bytes, so that a line that isn't UTF-8 costs only that line.
pub fn Table.parse(text: [u8]) -> (Table, List<Int>) {
  spec file = lines_after_mark(text)
  claim fails == (file.size > 0 and not is_header(file[0]))

  // The rows are all the lines after the header that can be read as rows, in order.
  claim if succeeds {
    result.0.rows == file[min(file.size, 1)..].filter_map(line => Row.parse(line))
  }

  lines = lines_after_mark(text)
  first = lines.first() else return (Table {}, [])
  if not is_header(first) { fail NotAWidthTable {} }

  var rows = List<Row>(), unreadable = List<Int>()
  for index, line in lines[1..] {
    if Row.parse(line) is some(row) {
      rows.push(row)
    } else if not line.trim().is_empty() {
      unreadable.push(index + 2)
    }
  }

  table = Table {
    has_byte_order_mark: text.starts_with(byte_order_mark),
    uses_crlf: first.ends_with("\r\n"),
    lacks_last_ending: rows.last() is some(row) and not row.line.ends_with("\n"),
    rows,
  }

  (table, unreadable)
}

fn is_header(line: [u8]) -> Bool {
  claim result == (line == header or line == header + "\n" or line == header + "\r\n")

  line.utf8() is some(text) and without_ending(text) == header
}

pub fn lines_after_mark(text: [u8]) -> List<[u8]> {
  claim result == lines_of(if text.starts_with(byte_order_mark) { text[3..] } else { text })

  text_lines.split(text.strip_prefix(byte_order_mark) else text)
}

// Whether the file's lines are the header and then each row's own text. A row that has no ending
// is given the header's, unless it's the last line of a file that had none there.
pub spec fn is_written_as(table: Table, text: [u8]) -> Bool {
  lines = lines_of(text)
  ending = if table.uses_crlf { "\r\n" } else { "\n" }
  lines.size == table.rows.size + 1
    and lines[0] == (if table.has_byte_order_mark { byte_order_mark } else { "" }) + header + ending
    and every at, row in table.rows {
      if row.line.ends_with("\n") or (table.lacks_last_ending and at == table.rows.size - 1) {
        lines[at + 1] == row.line
      } else {
        lines[at + 1] == row.line + ending
      }
    }
}

pub fn Table.text(self) -> Text {
  claim is_written_as(self, result)

  ending = if @uses_crlf { "\r\n" } else { "\n" }
  var text = "{if @has_byte_order_mark { byte_order_mark } else { "" }}{header}{ending}"
  spec first = text
  for at, row in @rows {
    invariant at == @rows.size or text.ends_with("\n")
    invariant lines_of(text).size == at + 1 and lines_of(text)[0] == first

    is_finished = row.line.ends_with("\n") or (@lacks_last_ending and at == @rows.size - 1)
    line = if is_finished { row.line } else { row.line + ending }
    proof text_lines.one_more_line(text, line)
    text.add(line)
  }

  text
}

fn format_entry(entry: Entry) -> Text {
  inputs = entry.inputs
  "{entry.layer},{format_solution(entry.solution)},{as_text(inputs.target)},"
    + "{as_text(inputs.copper)},{format_side(inputs.above)},{format_side(inputs.below)}"
}

fn format_solution(solution: Solution) -> Text {
  match solution {
    :on_target(trace) => "{trace.width},{as_text(trace.ohms)},ok"
    :at_minimum(trace) => "{trace.width},{as_text(trace.ohms)},at_minimum"
    :too_wide => ",,too_wide"
    :no_reference => ",,no_reference"
  }
}

fn format_side(side: Side) -> Text {
  "{side.plane else ""},{as_text(side.spacing)},{as_text(side.er)}"
}

// Whether each cell says what the entry does, in the header's order.
spec fn spells_entry(cells: [Str], entry: Entry) -> Bool {
  cells.size == 12
    and cells[0] == entry.layer
    and spells_solution(cells[1], cells[2], cells[3], entry.solution)
    and spells_number(cells[4], entry.inputs.target)
    and spells_number(cells[5], entry.inputs.copper)
    and spells_side(cells[6], cells[7], cells[8], entry.inputs.above)
    and spells_side(cells[9], cells[10], cells[11], entry.inputs.below)
}

// A width is nothing but digits, so it's a whole number.
spec fn spells_solution(width: Str, ohms: Str, status: Str, solution: Solution) -> Bool {
  match solution {
    :on_target(trace) | :at_minimum(trace) => width.parse_digits(10) == trace.width
      and spells_number(ohms, trace.ohms)
      and status == if solution is :on_target(_) { "ok" } else { "at_minimum" }
    :too_wide => width == "" and ohms == "" and status == "too_wide"
    :no_reference => width == "" and ohms == "" and status == "no_reference"
  }
}

spec fn spells_side(plane: Str, spacing: Str, er: Str, side: Side) -> Bool {
  (if side.plane is some(name) { plane == name and plane != "" } else { plane == "" })
    and spells_number(spacing, side.spacing)
    and spells_number(er, side.er)
}

spec fn spells_number(cell: Str, number: Thousandths) -> Bool { Thousandths.read(cell) == number }

fn parse_entry(line: Str) -> Entry? {
  claim if result is some(entry) { spells_entry(line.split(',').list(), entry) }

  cells = line.split(',').list()
  if cells.size != 12 { return none }

  inputs = Inputs {
    target: try Ohms.of(try Thousandths.read(cells[4])),
    copper: try Micrometers.of(try Thousandths.read(cells[5])),
    above: try parse_side(cells[6], cells[7], cells[8]),
    below: try parse_side(cells[9], cells[10], cells[11]),
  }

  // A line that contradicts itself would hide a missing plane, or report one that's there as
  // missing.
  solution = try parse_solution(cells[1], cells[2], cells[3])
  has_plane = inputs.above.plane is not none or inputs.below.plane is not none
  if has_plane == (solution is :no_reference) { return none }
  Entry { layer: cells[0], inputs, solution }
}

fn parse_solution(width: Str, ohms: Str, status: Str) -> Solution? {
  match (width, ohms, status) {
    (_, _, "ok") => :on_target(try parse_trace(width, ohms))
    (_, _, "at_minimum") => :at_minimum(try parse_trace(width, ohms))
    ("", "", "too_wide") => :too_wide
    ("", "", "no_reference") => :no_reference
    else => none
  }
}

fn parse_trace(width: Str, ohms: Str) -> Trace? {
  Trace { width: try Width.of(try width.parse_digits(10)), ohms: try Thousandths.read(ohms) }
}

fn parse_side(plane: Str, spacing: Str, er: Str) -> Side? {
  Side {
    plane: if plane.is_empty() { none } else { plane },
    spacing: try Thousandths.read(spacing),
    er: try Permittivity.of(try Thousandths.read(er)),
  }
}
