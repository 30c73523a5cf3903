// A row of either table, and its cells. The width table has a row for each signal layer, and the
// class table for each layer, class and region. A row also holds all that its width was solved
// from, so the tables are the only state that the program keeps.
import ./references { Side }
import ./solver { Solution, Trace }
import ./stackup { Micrometers, Ohms, Permittivity, Thousandths, Width, as_text }
import ./text_lines { is_one_line, without_ending }

pub type Kind = widths | classes

// Both tables end with these.
const shared_columns = "impedance_ohm,status,target_ohm,copper_um,"
  + "plane_above,spacing_above_um,er_above,plane_below,spacing_below_um,er_below"

const shared_count = shared_columns.count(",") + 1

const widths_header = "layer,width_um," + shared_columns
const classes_header = "layer,class,region,width_um,gap_um," + shared_columns

pub table header(kind: Kind) -> Str {
  :widths  => widths_header
  :classes => classes_header
}

// The names that a row is known by. Only the class table's rows have a route.
pub data Key { layer: Text, route: Route? = none }
pub data Route { class: Text, region: Text }

pub fn Key.kind(self) -> Kind {
  if @route is none { :widths } else { :classes }
}

pub data Inputs {
  target: Ohms,
  gap: Micrometers? = none,
  copper: Micrometers,
  above: Side,
  below: Side,
}

pub data Entry { key: Key, inputs: Inputs, solution: Solution }

// Whether the status is `no_reference` exactly when neither side has a plane.
pub spec fn status_fits_planes(entry: Entry) -> Bool {
  (entry.solution is :no_reference)
    == (entry.inputs.above.plane is none and entry.inputs.below.plane is none)
}

// A row keeps the text that it was read from, so that it can be written back byte for byte. That
// includes its line ending, if it had one. A new row has none.
pub type Row { pub readonly line: Text, pub readonly entry: Entry }
  claim is_one_line(@line) and parse_entry(without_ending(@line)) == @entry
  claim status_fits_planes(@entry)

pub fn Row.new(entry: Entry) -> Row {
  proved require status_fits_planes(entry)
  claim result.entry == entry

  row = Row.parse(format_entry(entry), entry.key.kind()) else panic("a row can be read back")
  if row.entry != entry { panic("a row reads back as it was written") }
  row
}

pub fn Row.parse(line: [u8], kind: Kind) -> Row? {
  claim if result is some(row) { row.line == line and row.entry.key.kind() == kind }

  text = try line.utf8()
  content = without_ending(text)
  if content.has('\n') { return none }
  entry = try parse_entry(content)
  if entry.key.kind() != kind { return none }
  Row { line: text, entry }
}

fn format_entry(entry: Entry) -> Text {
  inputs = entry.inputs
  (width, ohms, status) = format_solution(entry.solution)
  gap = inputs.gap.map(length => as_text(length)) else ""
  start = match entry.key.route {
    some(route) => "{entry.key.layer},{route.class},{route.region},{width},{gap}"
    none => "{entry.key.layer},{width}"
  }

  "{start},{ohms},{status},{as_text(inputs.target)},"
    + "{as_text(inputs.copper)},{format_side(inputs.above)},{format_side(inputs.below)}"
}

fn format_solution(solution: Solution) -> (Text, Text, Text) {
  match solution {
    :on_target(trace) => ("{trace.width}", as_text(trace.ohms), "ok")
    :at_minimum(trace) => ("{trace.width}", as_text(trace.ohms), "at_minimum")
    :at_maximum(trace) => ("{trace.width}", as_text(trace.ohms), "at_maximum")
    :too_wide => ("", "", "too_wide")
    :no_reference => ("", "", "no_reference")
  }
}

fn format_side(side: Side) -> Text {
  "{side.plane else ""},{as_text(side.spacing)},{as_text(side.er)}"
}

// Whether each cell says what the entry does, in the header's order.
spec fn spells_entry(cells: [Str], entry: Entry) -> Bool {
  match entry.key.route {
    none => cells.size == 12
      and cells[0] == entry.key.layer
      and spells_values(cells[1], "", cells[2..], entry)
    some(route) => cells.size == 15
      and cells[0] == entry.key.layer
      and cells[1] == route.class
      and cells[2] == route.region
      and spells_values(cells[3], cells[4], cells[5..], entry)
  }
}

spec fn spells_values(width: Str, gap: Str, shared: [Str], entry: Entry) -> Bool {
  shared.size == 10
    and (if entry.inputs.gap is some(length) { spells_number(gap, length) } else { gap == "" })
    and spells_solution(width, shared[0], shared[1], entry.solution)
    and spells_number(shared[2], entry.inputs.target)
    and spells_number(shared[3], entry.inputs.copper)
    and spells_side(shared[4], shared[5], shared[6], entry.inputs.above)
    and spells_side(shared[7], shared[8], shared[9], entry.inputs.below)
}

spec fn spells_solution(width: Str, ohms: Str, status: Str, solution: Solution) -> Bool {
  match solution {
    :on_target(trace) => spells_trace(width, ohms, trace) and status == "ok"
    :at_minimum(trace) => spells_trace(width, ohms, trace) and status == "at_minimum"
    :at_maximum(trace) => spells_trace(width, ohms, trace) and status == "at_maximum"
    :too_wide => width == "" and ohms == "" and status == "too_wide"
    :no_reference => width == "" and ohms == "" and status == "no_reference"
  }
}

// A width is nothing but digits, so it's a whole number.
spec fn spells_trace(width: Str, ohms: Str, trace: Trace) -> Bool {
  width.parse_digits(10) == trace.width and spells_number(ohms, trace.ohms)
}

spec fn spells_side(plane: Str, spacing: Str, er: Str, side: Side) -> Bool {
  (if side.plane is some(name) { plane == name and plane != "" } else { plane == "" })
    and spells_number(spacing, side.spacing)
    and spells_number(er, side.er)
}

spec fn spells_number(cell: Str, number: Thousandths) -> Bool { Thousandths.read(cell) == number }

fn parse_entry(line: Str) -> Entry? {
  claim if result is some(entry) { spells_entry(line.split(',').list(), entry) }

  cells = line.split(',').list()
  shared = cells.last_items(shared_count)
  match cells[..cells.size - shared.size] {
    [layer, width] => parse_values(Key { layer }, width, "", shared)
    [layer, class, region, width, gap] =>
      parse_values(Key { layer, route: Route { class, region } }, width, gap, shared)
    else => none
  }
}

fn parse_values(take key: Key, width: Str, gap: Str, shared: [Str]) -> Entry? {
  [
    ohms,
    status,
    target,
    copper,
    plane_above,
    spacing_above,
    er_above,
    plane_below,
    spacing_below,
    er_below,
  ] = shared else return none

  inputs = Inputs {
    target: try Ohms.of(try Thousandths.read(target)),
    gap: if gap.is_empty() { none } else { try Micrometers.of(try Thousandths.read(gap)) },
    copper: try Micrometers.of(try Thousandths.read(copper)),
    above: try parse_side(plane_above, spacing_above, er_above),
    below: try parse_side(plane_below, spacing_below, er_below),
  }

  // A line that contradicts itself would hide a missing plane, or report one that's there as
  // missing.
  solution = try parse_solution(width, ohms, status)
  has_plane = inputs.above.plane is not none or inputs.below.plane is not none
  if has_plane == (solution is :no_reference) { return none }
  Entry { key, inputs, solution }
}

fn parse_solution(width: Str, ohms: Str, status: Str) -> Solution? {
  match (width, ohms, status) {
    (_, _, "ok") => :on_target(try parse_trace(width, ohms))
    (_, _, "at_minimum") => :at_minimum(try parse_trace(width, ohms))
    (_, _, "at_maximum") => :at_maximum(try parse_trace(width, ohms))
    ("", "", "too_wide") => :too_wide
    ("", "", "no_reference") => :no_reference
    else => none
  }
}

fn parse_trace(width: Str, ohms: Str) -> Trace? {
  Trace { width: try Width.of(try width.parse_digits(10)), ohms: try Thousandths.read(ohms) }
}

fn parse_side(plane: Str, spacing: Str, er: Str) -> Side? {
  Side {
    plane: if plane.is_empty() { none } else { plane },
    spacing: try Thousandths.read(spacing),
    er: try Permittivity.of(try Thousandths.read(er)),
  }
}
