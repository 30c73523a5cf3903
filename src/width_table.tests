const top = "TOP,172,50.04,ok,50,35,,0,1,GND,100,4.2"
const inner = "IN1,,,no_reference,50,17.5,,300,4.2,,1100,4.4"

test "a row is written with its inputs" {
  inputs = Inputs {
    target: 50,
    copper: 35,
    above: Side { plane: none, spacing: 0, er: 1 },
    below: Side { plane: "GND", spacing: 100, er: 4.2 },
  }

  solution = Solution.on_target(Trace { width: 172, ohms: 50.04 })
  expect Row.new(Entry { key: Key { layer: "TOP" }, inputs, solution }).line == top
}

test "any numbers read back as they were written, if the status fits the planes" (
  inputs: Inputs,
  solution: Solution,
) {
  // A stackup's names have no commas, and generated ones may.
  above = Side { ..inputs.above, plane: if inputs.above.plane is none { none } else { "PWR" } }
  below = Side { ..inputs.below, plane: if inputs.below.plane is none { none } else { "GND" } }
  route = each(none, some(Route { class: "usb", region: "cpu" }))
  gap = if route is none { none } else { inputs.gap }
  entry = Entry {
    key: Key { layer: "IN1", route },
    inputs: Inputs { ..inputs, gap, above, below },
    solution,
  }

  fits = (solution == :no_reference) == (above.plane is none and below.plane is none)
  expect parse_entry(format_entry(entry)) == if fits { some(entry) } else { none }
}

test "a table is written back byte for byte, with its own spelling and line endings" {
  text = each("", byte_order_mark)
    + "{widths_header}{each("\n", "\r\n")}"
    + "{top.replace("4.2", "4.200")}{each("\n", "\r\n")}"
    + "{inner}{each("\n", "\r\n", "")}"
  (table, unreadable) = Table.parse(text, :widths)
  expect table.text() == text and unreadable.is_empty()
}

test "a last row that had no ending gets the header's, once another row follows it" {
  ending = each("\n", "\r\n")
  (table, _) = Table.parse("{widths_header}{ending}{top}", :widths)
  added = Row.parse(inner, :widths) else panic("that's a row")
  expect Table { ..table, rows: table.rows + [added] }.text()
    == [widths_header, top, inner].join(ending)
}

test "a line that isn't a row is left out and reported" {
  damaged = each("<<<<<<< HEAD", top.replace("172", "172.5"), top.replace("172", ""), "{top},")
  (table, unreadable) = Table.parse("{widths_header}\n{damaged}\n\n{inner}\n", :widths)
  expect table.text() == "{widths_header}\n{inner}\n" and unreadable == [2]
}

test "a row that's held at a limit has a width and an impedance" {
  line = "TOP,150,53.4,at_maximum,50,35,,0,1,GND,100,4.2"
  row = Row.parse(line, :widths) else panic("that's a row")
  expect row.entry.solution == :at_maximum(Trace { width: 150, ohms: 53.4 })
  expect Row.new(row.entry).line == line
  expect Row.parse(line.replace(each("150", "53.4"), ""), :widths) is none
}

test "a line whose status contradicts its planes, or is unknown, isn't a row" {
  expect Row.parse(
    each(
      "TOP,,,no_reference,50,35,,20,3.5,GND1,100,4.1",
      "TOP,,,no_reference,50,35,GND1,100,4.1,,20,3.5",
      inner.replace(",,,no_reference", ",150,50,ok"),
      inner.replace(",,,no_reference", ",75,40,at_minimum"),
      inner.replace(",,,no_reference", ",300,90,at_maximum"),
      inner.replace("no_reference", "too_wide"),
      top.replace("ok", "fine"),
    ),
    :widths,
  ) is none
}

test "an empty file is an empty table, and any other file is refused" {
  expect Table.parse("", :widths).0.rows.is_empty()
  expect Table.parse("net,width\nCLK,100\n", :widths) fails NotAWidthTable {}
}

const single = "TOP,ddr,cpu,235,,40,ok,40,35,,20,3.5,GND1,100,4.1"
const pair = "TOP,usb,rf,,150.5,,no_reference,90,35,,20,3.5,,1400,4.3"

test "a class's row has its class and region, and a gap if it's a pair, even with no width" {
  (table, unreadable) = Table.parse("{classes_header}\n{single}\n{pair}\n", :classes)
  expect unreadable.is_empty()
  expect table.rows.map(row => Row.new(row.entry).line).join(" ") == "{single} {pair}"
  expect table.rows[1].entry.key
    == Key { layer: "TOP", route: Route { class: "usb", region: "rf" } }
  expect table.rows[0].entry.inputs.gap is none and table.rows[1].entry.inputs.gap == 150.5
}

test "a line whose gap isn't a length isn't a row" {
  expect Row.parse(pair.replace("150.5", each("0", "-1", "x", " ", "1000001")), :classes) is none
}

test "neither table takes the other's header or rows" {
  expect Table.parse(widths_header, :classes) fails NotAWidthTable {}
  expect Table.parse(classes_header, :widths) fails NotAWidthTable {}
  expect Table.parse("{classes_header}\n{top}\n{single}\n", :classes).1 == [2]
  expect Table.parse("{widths_header}\n{top}\n{single}\n", :widths).1 == [3]
}
