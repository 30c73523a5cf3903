// Works out a table's new text from its old one, without touching any file.
import ./revision { Outcome, follows_rules }
import ./runs
import ./stackup { Stackup }
import ./table_file { Table, is_written_as, lines_after_mark }
import ./table_row { Kind }
import ./text_lines { lines_of }

pub data Plan { previous: Table, unreadable_lines: List<Int>, outcomes: List<Outcome>, text: Text }

pub fn Plan.new(board: Stackup, kind: Kind, old_text: [u8]) -> Plan {
  proved require board.has_room()

  // The rules are applied to the rows that the old file has, for each run in order.
  claim if succeeds {
    result.previous == Table.parse(old_text, kind).0
      and result.outcomes.map(outcome => outcome.run) == runs.list(board, kind)
      and every outcome in result.outcomes { follows_rules(outcome, board, result.previous.rows) }
  }

  // The new file is the header and those runs' rows, and nothing else.
  claim if succeeds {
    is_written_as(
      Table { ..result.previous, rows: result.outcomes.map(outcome => outcome.row) },
      result.text,
    )
  }

  // A run that isn't solved has the very line that it had in the old file, ending and all. Only
  // a line that had no ending can gain one.
  claim if succeeds {
    every at, outcome in result.outcomes {
      if outcome.causes.is_empty() {
        lines_after_mark(old_text).has(outcome.row.line)
          and is_unchanged(lines_of(result.text)[at + 1], outcome.row.line)
      }
    }
  }

  // It only refuses a file that isn't a table.
  claim fails == (Table.parse(old_text, kind) fails _)

  (previous, unreadable_lines) = Table.parse(old_text, kind)
  outcomes = revision.revise(board, kind, previous.rows)
  text = Table { ..previous, rows: outcomes.map(outcome => outcome.row) }.text()
  Plan { previous, unreadable_lines, outcomes, text }
}

spec fn is_unchanged(now: [u8], was: [u8]) -> Bool {
  now == was or (not was.ends_with("\n") and (now == was + "\n" or now == was + "\r\n"))
}
