import ./samples { edited, five_layers, with_classes }
import ./stackup { Dielectric, Layer, Plane, Signal }
import ./stackup_file

fn fresh_rows(text: Str) -> List<Row> {
  revise(stackup_file.parse(text), :widths, []).map(outcome => outcome.row)
}

// Returns the layers that are solved again when one stackup is saved over another.
fn solved(before: Str, after: Str) -> Text {
  revise(stackup_file.parse(after), :widths, fresh_rows(before))
    .filter(outcome => not outcome.causes.is_empty())
    .map(outcome => outcome.run.key.layer)
    .join(" ")
}

fn solved_by(from: Str, to: Str) -> Text { solved(five_layers, edited(from, to)) }

test "a dielectric's change reaches only the layer that it's under" {
  expect solved_by("thickness_um=100", "thickness_um=110") == "TOP"
  expect solved_by("thickness_um=300", "thickness_um=310") == "IN1"
  expect solved_by("er=4.1", "er=3.7") == "BOTTOM"
}

test "a split reaches only the layers that are routed in its region" {
  expect solved_by("GND", "GND split=cpu") == "TOP"
  expect solved_by("GND", "GND split=rf") == "IN1"
  expect solved_by("PWR", "PWR split=rf") == "IN1 BOTTOM"
  expect solved_by("PWR", "PWR split=cpu") == ""
}

test "an edit that leaves the references and spacings alone solves nothing" {
  expect solved_by("PWR copper_um=35", "PWR copper_um=70") == ""
  expect solved_by("region=cpu", "region=rf") == ""
  expect solved_by("thickness_um=300", "thickness_um=100 er=4.4\ndielectric thickness_um=200") == ""
  expect solved_by("min_width_um=75", "min_width_um=100") == ""
}

test "sheets that are listed another way solve nothing, even if their er is a tie to round" {
  // 400 / (200/3.3 + 200/4.7) = 3.8775
  sheet = "thickness_um=100 er=4.2"
  before = edited(sheet, "thickness_um=200 er=3.3\ndielectric thickness_um=200 er=4.7")
  after = edited(
    sheet,
    each(
      "thickness_um=200 er=4.7\ndielectric thickness_um=200 er=3.3",
      "thickness_um=200 er=3.3\ndielectric thickness_um=100 er=4.7\ndielectric thickness_um=100 er=4.7",
    ),
  )

  expect solved(before, after) == "" and fresh_rows(after)[0].entry.inputs.below.er == 3.878
}

test "a layer's own target or copper is a cause" {
  expect solved_by("target_ohm=55", "target_ohm=60") == "BOTTOM"
  expect solved_by("TOP copper_um=35", "TOP copper_um=18") == "TOP"
}

test "a new minimum reaches only the rows that it limits" {
  coarse = edited("min_width_um=75", "min_width_um=199.5")
  expect solved(five_layers, coarse) == "TOP IN1" and solved(coarse, five_layers) == "TOP IN1"
  expect fresh_rows(coarse)[0].entry.solution is :at_minimum(trace) and trace.width == 200
}

test "a minimum that is the nearest width anyway doesn't hold the row" {
  // 173 um gives 49.93 ohms, which is nearer to 50 than 172 um's 50.09.
  exact = edited("min_width_um=75", "min_width_um=173")
  expect solved(exact, five_layers) == ""
  expect fresh_rows(exact)[0].line == "TOP,173,49.93,ok,50,35,,0,1,GND,100,4.2"
}

test "a row that's kept isn't solved or spelled again" {
  line = "TOP,0999,1.0,ok,50.00,35,,0,1,GND,100,4.20"
  by_hand = Row.parse(line, :widths) else panic("that's a row")
  expect revise(stackup_file.parse(edited("er=4.1", "er=3.7")), :widths, [by_hand])[0].row.line
    == line
}

test "a layer with no unbroken plane has no width" {
  rows = fresh_rows(edited("plane GND", "plane GND split=rf").replace("PWR", "PWR split=rf"))
  expect rows.map(row => row.entry.solution is :no_reference) == [false, true, true]
}

// There are few choices, so that two generated boards often share part of their geometry.
type Choice = Int where 0 <= it <= 2
data Copper { is_plane: Bool, region: Choice, weight: Choice, sheet: Choice }

fn board_of(minimum: Choice, coppers: [Copper]) -> Stackup {
  var layers = List<Layer>()
  for index, copper in coppers {
    name = "L{index}"
    region = "R{copper.region}"
    thickness = Micrometers.units(17_500 * (1 + copper.weight))
    layers.push(
      if copper.is_plane {
        :plane(Plane { name, copper: thickness, split_in: [region] })
      } else {
        :signal(Signal { name, region, copper: thickness, target: 50 })
      }
    )

    layers.push(:dielectric(Dielectric {
      thickness: Micrometers.units(80_000 * (1 + copper.sheet)),
      er: 4.2,
    }))
  }

  Stackup { minimum_width: Micrometers.units(60_500 * (1 + minimum)), layers }
}

test "after any edits, the rows are those of a fresh start" (
  start: List<Copper>,
  edits: List<(u8, Copper, Choice)>,
) {
  var coppers = copy start, rows = List<Row>()
  for (position, copper, minimum) in edits {
    if position < coppers.size { coppers[position] = copper } else { coppers.push(copper) }
    board = board_of(minimum, coppers)
    rows = revise(board, :widths, rows).map(outcome => outcome.row)
    expect rows == revise(board, :widths, []).map(outcome => outcome.row)
  }
}

type Thickness = Int where 50 <= it <= 2000
type Offset = Int where -2 <= it <= 2

test "a new minimum rewrites a row only to change its width" (
  thickness: Thickness,
  offsets: List<Offset>,
) {
  var board = stackup_file.parse(edited("thickness_um=100", "thickness_um={thickness}"))
  board.minimum_width = 1
  var row = revise(board, :widths, [])[0].row
  best = row.entry.solution.trace()?.width else panic("TOP has a plane")

  for offset in offsets {
    board.minimum_width = Micrometers.units(1000 * (best + offset))
    next = revise(board, :widths, [row])[0].row
    (was, now) = (row.entry.solution.trace()?.width, next.entry.solution.trace()?.width)
    expect now == max(best, best + offset) and (next == row) == (now == was)
    expect (next.entry.solution is :at_minimum(_)) == (offset > 0)
    expect next == revise(board, :widths, [])[0].row
    row = next
  }
}

test "a single-trace class gets what its layer would, with that target and region" (target: Ohms) {
  text = edited("GND", each("GND", "GND split=rf")).replace("PWR", each("PWR", "PWR split=rf"))
  as_layer = text.replace("target_ohm=50 region=cpu", "target_ohm={target} region=rf")
  as_class = text.replace("end", "class a target_ohm={target} layers=TOP regions=rf\nend")
  row = revise(stackup_file.parse(as_class), :classes, [])[0].row
  expect Entry { ..row.entry, key: Key { layer: "TOP" } } == fresh_rows(as_layer)[0].entry
}

test "of two class rows with the same names, the first counts" {
  board = stackup_file.parse(with_classes("class a target_ohm=50 layers=TOP"))
  rows = [
    "TOP,b,cpu,901", "TOP,a,rf,902", "IN1,a,cpu,903", "TOP,a,cpu,904", "TOP,a,cpu,905",
  ].filter_map(start => Row.parse("{start},,50,ok,50,35,,0,1,GND,100,4.2", :classes))
  expect revise(board, :classes, rows).map(outcome => outcome.row) == [rows[3]]
}
