const top = "TOP,172,50.04,ok,50,35,,0,1,GND,100,4.2"
const inner = "IN1,,,no_reference,50,17.5,,300,4.2,,1100,4.4"

test "a row is written with its inputs" {
  inputs = Inputs {
    target: 50,
    copper: 35,
    above: Side { plane: none, spacing: 0, er: 1 },
    below: Side { plane: "GND", spacing: 100, er: 4.2 },
  }

  solution = Solution.on_target(Trace { width: 172, ohms: 50.04 })
  expect Row.new(Entry { layer: "TOP", inputs, solution }).line == top
}

test "any numbers read back as they were written, if the status fits the planes" (
  inputs: Inputs,
  solution: Solution,
) {
  // A stackup's names have no commas, and generated ones may.
  above = Side { ..inputs.above, plane: if inputs.above.plane is none { none } else { "PWR" } }
  below = Side { ..inputs.below, plane: if inputs.below.plane is none { none } else { "GND" } }
  entry = Entry { layer: "IN1", inputs: Inputs { ..inputs, above, below }, solution }
  fits = (solution == :no_reference) == (above.plane is none and below.plane is none)
  expect parse_entry(format_entry(entry)) == if fits { some(entry) } else { none }
}

test "a table is written back byte for byte, with its own spelling and line endings" {
  text = each("", byte_order_mark)
    + "{header}{each("\n", "\r\n")}"
    + "{top.replace("4.2", "4.200")}{each("\n", "\r\n")}"
    + "{inner}{each("\n", "\r\n", "")}"
  (table, unreadable) = Table.parse(text)
  expect table.text() == text and unreadable.is_empty()
}

test "a last row that had no ending gets the header's, once another row follows it" {
  ending = each("\n", "\r\n")
  (table, _) = Table.parse("{header}{ending}{top}")
  added = Row.parse(inner) else panic("that's a row")
  expect Table { ..table, rows: table.rows + [added] }.text() == [header, top, inner].join(ending)
}

test "a line that isn't a row is left out and reported" {
  damaged = each("<<<<<<< HEAD", top.replace("172", "172.5"), top.replace("172", ""), "{top},")
  (table, unreadable) = Table.parse("{header}\n{damaged}\n\n{inner}\n")
  expect table.text() == "{header}\n{inner}\n" and unreadable == [2]
}

test "a line whose status contradicts its planes, or is unknown, isn't a row" {
  expect Row.parse(
    each(
      "TOP,,,no_reference,50,35,,20,3.5,GND1,100,4.1",
      "TOP,,,no_reference,50,35,GND1,100,4.1,,20,3.5",
      inner.replace(",,,no_reference", ",150,50,ok"),
      inner.replace(",,,no_reference", ",75,40,at_minimum"),
      inner.replace("no_reference", "too_wide"),
      top.replace("ok", "fine"),
    )
  ) is none
}

test "an empty file is an empty table, and any other file is refused" {
  expect Table.parse("").0.rows.is_empty()
  expect Table.parse("net,width\nCLK,100\n") fails NotAWidthTable {}
}
