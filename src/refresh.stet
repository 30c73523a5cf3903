// Brings the two tables beside a stackup up to date. Files are named by their path below the design
// folder's top, and no link is followed.
import io
import logging
import system
import ./refresh_log { Counts }
import ./stackup { Stackup }
import ./stackup_file
import ./table_file { Table }
import ./table_plan { Plan }
import ./table_row { Kind }

fn table_path(stackup_path: Str, kind: Kind) -> Text {
  "{stackup_path.trim_suffix(stackup_file.suffix)}.{kind.name}.csv"
}

// `try_again` means that the trouble, such as a full disk, may pass without another save.
pub type Progress = finished | try_again

// Updates one stackup's tables. Whatever goes wrong is logged, so that other boards aren't held up.
pub fn run(top: Path, path: Str) -> Progress {
  with Log = logging.ExtraFields { fields: [("file", "{path}")] } {
    return apply_stackup(io.Folder.open_to_edit(top), path) catch failure {
      match failure {
        stackup_file.Invalid(invalid) => {
          refresh_log.mistake(invalid)
          :finished
        }
        io.Error(e) => report_file_error(e)
      }
    }
  }
}

fn report_file_error(e: io.Error) -> Progress {
  refresh_log.file_error(e)
  if is_not_a_file(e.reason) { :finished } else { :try_again }
}

fn is_not_a_file(reason: system.FsError) -> Bool {
  reason is :link | :not_file | :is_folder | :not_folder
}

type TableState = up_to_date(Counts) | failed(Progress)

// Reads the stackup, and gives each of its tables a turn.
fn apply_stackup(folder: io.Folder, path: Str) -> Progress {
  // No table is touched until the stackup has been understood, and both are worked out from it.
  claim never uses files except [files.read, rewrite_table]
  claim before rewrite_table(_, name, board, _) {
    name == path and any stackup_file.parse(source) returned parsed {
      parsed == board and was_read(path, source)
    }
  }

  // Each table is tried once, whatever became of the other.
  claim rewrite_table(kind: :widths).calls.size <= 1
    and rewrite_table(kind: :classes).calls.size <= 1
  claim if succeeds {
    was_missing(path)
      or (rewrite_table(kind: :widths) called and rewrite_table(kind: :classes) called)
  }

  // The log only says that they're up to date once both are.
  claim before refresh_log.up_to_date(_, _) {
    rewrite_table(kind: :widths) returned _ and rewrite_table(kind: :classes) returned _
  }

  // Editors' temporary files are often gone by now. A removed stackup leaves its tables behind.
  source = folder.read(path) catch io.Error { reason: :missing, .. } { return :finished }
  board = stackup_file.parse(source)
  first = rewrite_or_report(folder, path, board, :widths)
  second = rewrite_or_report(folder, path, board, :classes)
  match (first, second) {
    (:up_to_date(widths), :up_to_date(classes)) => refresh_log.up_to_date(widths, classes)
    (:failed(:try_again), _) | (_, :failed(:try_again)) => return :try_again
    else => {}
  }

  :finished
}

// Logs a table's trouble instead of failing, so that the other table isn't held up.
fn rewrite_or_report(folder: io.Folder, path: Str, board: Stackup, kind: Kind) -> TableState {
  proved require board.has_room()

  counts = rewrite_table(folder, path, board, kind) catch failure {
    match failure {
      table_file.NotATable(_) => {
        refresh_log.other_file(table_path(path, kind))
        return :failed(:finished)
      }
      io.Error(e) => return :failed(report_file_error(e))
    }
  }

  :up_to_date(counts)
}

// Logs each row of one table, and saves the table if it has changed.
fn rewrite_table(folder: io.Folder, path: Str, board: Stackup, kind: Kind) -> Counts {
  proved require board.has_room()

  spec is_unwanted = kind is :classes and board.classes.is_empty()

  // A table is only replaced once the old one has been understood.
  claim before io.Folder.save(_, _, _, _, _) { Table.parse returned _ }

  // All that it changes is this table, by one save that a crash can't leave half done.
  claim never uses files except [files.read, io.Folder.save]
  claim io.Folder.save.calls.size <= 1
  claim before io.Folder.save(_, name, text, _, is_durable) {
    name == table_path(path, kind)
      and is_durable
      and any Plan.new returned plan { text == plan.text }
  }

  // The new table is worked out from the board and what the file holds. A board with no classes
  // gets no class table unless it had one.
  claim before Plan.new(planned_board, planned_kind, old_text) {
    planned_board == board
      and planned_kind == kind
      and (was_read(table_path(path, kind), old_text)
        or (old_text.is_empty() and was_missing(table_path(path, kind))))
      and (not is_unwanted or table_file.has_header(old_text, kind))
  }

  // Every row has been logged by then, so that no crash can leave a new width unexplained.
  claim before io.Folder.save(_, _, _, _, _) {
    any Plan.new returned plan {
      every outcome in plan.outcomes { refresh_log.row(outcome, board) returned _ }
    }
  }

  // Unless there's a failure, the new table is saved or was there already, or none is wanted and
  // none was found.
  claim if succeeds {
    (is_unwanted and read_leftover_table returned none)
      or any Plan.new(_, _, old_text) returned plan {
        plan.text == old_text or io.Folder.save returned _
      }
  }

  name = table_path(path, kind)
  old_text = if kind is :classes and board.classes.is_empty() {
    read_leftover_table(folder, name) else return Counts {}
  } else {
    folder.read(name) catch io.Error { reason: :missing, .. } { [] }
  }

  plan = Plan.new(board, kind, old_text)
  outcomes = plan.outcomes

  refresh_log.dropped_rows(name, plan.previous, plan.unreadable_lines, outcomes)
  for at, outcome in outcomes {
    invariant every done in outcomes[..at] { refresh_log.row(done, board) returned _ }

    refresh_log.row(outcome, board)
  }

  if plan.text.bytes != old_text { folder.save(name, plan.text) }

  kept = outcomes.count(outcome => outcome.causes.is_empty())
  Counts { solved: outcomes.size - kept, kept }
}

// Returns the class table of a board that no longer has classes, or none if the name isn't a
// table's.
fn read_leftover_table(folder: io.Folder, name: Str) -> List<u8>? {
  // It doesn't pass over a class table that it has read.
  claim every io.Folder.read(_, _, _) returned contents {
    if succeeds and table_file.has_header(contents, :classes) { result == contents }
  }

  text = folder.read(name) catch e {
    // `invalid` is a name that's too long for any file, though the width table's is just short
    // enough.
    if e.reason is :missing | :invalid or is_not_a_file(e.reason) { return none }
    fail e
  }

  if table_file.has_header(text, :classes) { text } else { none }
}

spec fn was_read(path: Str, bytes: [u8]) -> Bool {
  any io.Folder.read(_, name, _) returned contents { name == path and contents == bytes }
}

spec fn was_missing(path: Str) -> Bool {
  any io.Folder.read(_, name, _) failed io.Error(e) { name == path and e.reason is :missing }
}
