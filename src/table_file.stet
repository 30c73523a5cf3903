// Either table as a CSV file: its header, its rows' lines and their endings.
import ./table_row { Kind, Row, header }
import ./text_lines { lines_of, without_ending }

const byte_order_mark = "\u{feff}"

// The Bools record how the file was laid out. `uses_crlf` goes by the header's line.
pub data Table {
  kind: Kind,
  rows: List<Row> = [],
  has_byte_order_mark: Bool = false,
  uses_crlf: Bool = false,
  lacks_last_ending: Bool = false,
}

// The file has someone else's data, which mustn't be overwritten.
pub data NotATable {}

// Also returns the numbers of the lines that aren't rows, such as the marks of a merge conflict.
// It takes bytes, so that a line that isn't UTF-8 costs only that line.
pub fn Table.parse(text: [u8], kind: Kind) -> (Table, List<Int>) {
  spec file = lines_after_mark(text)
  claim fails == (file.size > 0 and not is_header(file[0], kind))

  // The rows are all the lines after the header that can be read as rows, in order.
  claim if succeeds {
    result.0.kind == kind
      and result.0.rows == file[min(file.size, 1)..].filter_map(line => Row.parse(line, kind))
  }

  lines = lines_after_mark(text)
  first = lines.first() else return (Table { kind }, [])
  if not is_header(first, kind) { fail NotATable {} }

  var rows = List<Row>(), unreadable = List<Int>()
  for index, line in lines[1..] {
    if Row.parse(line, kind) is some(row) {
      rows.push(row)
    } else if not line.trim().is_empty() {
      unreadable.push(index + 2)
    }
  }

  table = Table {
    kind,
    has_byte_order_mark: text.starts_with(byte_order_mark),
    uses_crlf: first.ends_with("\r\n"),
    lacks_last_ending: rows.last() is some(row) and not row.line.ends_with("\n"),
    rows,
  }

  (table, unreadable)
}

pub fn has_header(text: [u8], kind: Kind) -> Bool {
  spec file = lines_after_mark(text)
  claim result == (file.size > 0 and is_header(file[0], kind))

  lines_after_mark(text).first() is some(line) and is_header(line, kind)
}

fn is_header(line: [u8], kind: Kind) -> Bool {
  spec names = header(kind)
  claim result == (line == names or line == names + "\n" or line == names + "\r\n")

  line.utf8() is some(text) and without_ending(text) == header(kind)
}

pub fn lines_after_mark(text: [u8]) -> List<[u8]> {
  claim result == lines_of(if text.starts_with(byte_order_mark) { text[3..] } else { text })

  text_lines.split(text.strip_prefix(byte_order_mark) else text)
}

// Whether the file's lines are the header and then each row's own text. A row that has no ending
// is given the header's, unless it's the last line of a file that had none there.
pub spec fn is_written_as(table: Table, text: [u8]) -> Bool {
  lines = lines_of(text)
  ending = if table.uses_crlf { "\r\n" } else { "\n" }
  lines.size == table.rows.size + 1
    and lines[0]
      == (if table.has_byte_order_mark { byte_order_mark } else { "" })
        + header(table.kind)
        + ending
    and every at, row in table.rows {
      if row.line.ends_with("\n") or (table.lacks_last_ending and at == table.rows.size - 1) {
        lines[at + 1] == row.line
      } else {
        lines[at + 1] == row.line + ending
      }
    }
}

pub fn Table.text(self) -> Text {
  claim is_written_as(self, result)

  ending = if @uses_crlf { "\r\n" } else { "\n" }
  var text = "{if @has_byte_order_mark { byte_order_mark } else { "" }}{header(@kind)}{ending}"
  spec first = text
  for at, row in @rows {
    invariant at == @rows.size or text.ends_with("\n")
    invariant lines_of(text).size == at + 1 and lines_of(text)[0] == first

    is_finished = row.line.ends_with("\n") or (@lacks_last_ending and at == @rows.size - 1)
    line = if is_finished { row.line } else { row.line + ending }
    proof text_lines.one_more_line(text, line)
    text.add(line)
  }

  text
}
