import ./table_row { inner, pair, single, top }

const widths_header = header(:widths)
const classes_header = header(:classes)

test "a table is written back byte for byte, with its own spelling and line endings" {
  text = each("", byte_order_mark)
    + "{widths_header}{each("\n", "\r\n")}"
    + "{top.replace("4.2", "4.200")}{each("\n", "\r\n")}"
    + "{inner}{each("\n", "\r\n", "")}"
  (table, unreadable) = Table.parse(text, :widths)
  expect table.text() == text and unreadable.is_empty()
}

test "a last row that had no ending gets the header's, once another row follows it" {
  ending = each("\n", "\r\n")
  (table, _) = Table.parse("{widths_header}{ending}{top}", :widths)
  added = Row.parse(inner, :widths) else panic("that's a row")
  expect Table { ..table, rows: table.rows + [added] }.text()
    == [widths_header, top, inner].join(ending)
}

test "a line that isn't a row is left out and reported" {
  damaged = each("<<<<<<< HEAD", top.replace("172", "172.5"), top.replace("172", ""), "{top},")
  (table, unreadable) = Table.parse("{widths_header}\n{damaged}\n\n{inner}\n", :widths)
  expect table.text() == "{widths_header}\n{inner}\n" and unreadable == [2]
}

test "an empty file is an empty table, and any other file is refused" {
  expect Table.parse("", :widths).0.rows.is_empty()
  expect Table.parse("net,width\nCLK,100\n", :widths) fails NotATable {}
}

test "a class table has rows of single traces and of pairs" {
  text = "{classes_header}\n{single}\n{pair}\n"
  (table, unreadable) = Table.parse(text, :classes)
  expect table.text() == text and unreadable.is_empty()
}

test "neither table takes the other's header or rows" {
  expect Table.parse(widths_header, :classes) fails NotATable {}
  expect Table.parse(classes_header, :widths) fails NotATable {}
  expect Table.parse("{classes_header}\n{top}\n{single}\n", :classes).1 == [2]
  expect Table.parse("{widths_header}\n{top}\n{single}\n", :widths).1 == [3]
}
