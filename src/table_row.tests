pub const top = "TOP,172,50.04,ok,50,35,,0,1,GND,100,4.2"
pub const inner = "IN1,,,no_reference,50,17.5,,300,4.2,,1100,4.4"

test "a row is written with its inputs" {
  inputs = Inputs {
    target: 50,
    copper: 35,
    above: Side { plane: none, spacing: 0, er: 1 },
    below: Side { plane: "GND", spacing: 100, er: 4.2 },
  }

  solution = Solution.on_target(Trace { width: 172, ohms: 50.04 })
  expect Row.new(Entry { key: Key { layer: "TOP" }, inputs, solution }).line == top
}

test "any numbers read back as they were written, if the status fits the planes" (
  inputs: Inputs,
  solution: Solution,
) {
  // A stackup's names have no commas, and generated ones may.
  above = Side { ..inputs.above, plane: if inputs.above.plane is none { none } else { "PWR" } }
  below = Side { ..inputs.below, plane: if inputs.below.plane is none { none } else { "GND" } }
  route = each(none, some(Route { class: "usb", region: "cpu" }))
  gap = if route is none { none } else { inputs.gap }
  entry = Entry {
    key: Key { layer: "IN1", route },
    inputs: Inputs { ..inputs, gap, above, below },
    solution,
  }

  fits = (solution == :no_reference) == (above.plane is none and below.plane is none)
  expect parse_entry(format_entry(entry)) == if fits { some(entry) } else { none }
}

test "a row that's held at a limit has a width and an impedance" {
  line = "TOP,150,53.4,at_maximum,50,35,,0,1,GND,100,4.2"
  row = Row.parse(line, :widths) else panic("that's a row")
  expect row.entry.solution == :at_maximum(Trace { width: 150, ohms: 53.4 })
  expect Row.new(row.entry).line == line
  expect Row.parse(line.replace(each("150", "53.4"), ""), :widths) is none
}

test "a line whose status contradicts its planes, or is unknown, isn't a row" {
  expect Row.parse(
    each(
      "TOP,,,no_reference,50,35,,20,3.5,GND1,100,4.1",
      "TOP,,,no_reference,50,35,GND1,100,4.1,,20,3.5",
      inner.replace(",,,no_reference", ",150,50,ok"),
      inner.replace(",,,no_reference", ",75,40,at_minimum"),
      inner.replace(",,,no_reference", ",300,90,at_maximum"),
      inner.replace("no_reference", "too_wide"),
      top.replace("ok", "fine"),
    ),
    :widths,
  ) is none
}

pub const single = "TOP,ddr,cpu,235,,40,ok,40,35,,20,3.5,GND1,100,4.1"
pub const pair = "TOP,usb,rf,,150.5,,no_reference,90,35,,20,3.5,,1400,4.3"

test "a class's row has its class and region, and a gap if it's a pair, even with no width" {
  rows = [single, pair].filter_map(line => Row.parse(line, :classes))
  expect rows.map(row => Row.new(row.entry).line).join(" ") == "{single} {pair}"
  expect rows[1].entry.key == Key { layer: "TOP", route: Route { class: "usb", region: "rf" } }
  expect rows[0].entry.inputs.gap is none and rows[1].entry.inputs.gap == 150.5
}

test "a line whose gap isn't a length isn't a row" {
  expect Row.parse(pair.replace("150.5", each("0", "-1", "x", " ", "1000001")), :classes) is none
}
