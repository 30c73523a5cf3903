// Finds the stackups in a design folder, and brings the table beside each one up to date. Files are
// named by their path below the folder's top, and no link is followed.
import io
import logging
import system { LogField, LogRecord }
import ./explanation
import ./revision { Outcome }
import ./stackup { Stackup, as_text }
import ./stackup_file
import ./table_update
import ./width_table { Table }

const stackup_suffix = ".stackup"
pub const ignored_folder = ".git"

// Hidden files are left out, since editors name their locks and drafts like .#board.stackup.
pub fn is_stackup(path: Str) -> Bool {
  path.ends_with(stackup_suffix) and not file_name(path).starts_with(".")
}

fn file_name(path: Str) -> Str { path.cut_last('/').1 else path }

fn table_path(stackup_path: Str) -> Text { "{stackup_path.trim_suffix(stackup_suffix)}.widths.csv" }

pub fn find_stackups(top: Path) -> List<Text> {
  entries = io.Folder.open_to_read(top).walk(
    enter: path => file_name(path) != ignored_folder,
    on_failure: (path, e) => log_unreadable(path, e.reason),
  )

  entries
    .filter(entry => entry.stat.kind != :folder and is_stackup(entry.name))
    .map(entry => entry.name)
}

pub fn log_unreadable(folder: Str, reason: system.FsError) {
  logging.warn("can't look in a folder", [("folder", "{folder}"), ("reason", "{reason}")])
}

// `try_again` means that the trouble, such as a full disk, may pass without another save.
pub type Progress = finished | try_again

// Updates one stackup's table. Whatever goes wrong is logged, so that other boards aren't held up.
pub fn refresh(top: Path, path: Str) -> Progress {
  with Log = logging.ExtraFields { fields: [("file", "{path}")] } {
    update_table(io.Folder.open_to_edit(top), path) catch failure {
      match failure {
        stackup_file.Invalid(invalid) => logging.error(
          "the stackup has a mistake, so its table wasn't updated",
          [("line", "{invalid.line}"), ("problem", "{invalid.problem}")],
        )
        width_table.NotAWidthTable(_) => logging.error(
          "another kind of file has the table's name, and was left alone",
          [("table", "{table_path(path)}")],
        )
        io.Error(e) => {
          logging.error("can't update the table", [("path", "{e.path}"), ("reason", "{e.reason}")])
          if e.reason is not :link | :not_file | :is_folder | :not_folder { return :try_again }
        }
      }
    }
  }

  :finished
}

fn update_table(folder: io.Folder, path: Str) {
  // A table is only replaced once the stackup and the old table have both been understood.
  claim before io.Folder.save(_, _, _, _, _) {
    stackup_file.parse returned _ and Table.parse returned _
  }

  // All that it changes is this stackup's table, by one save that a crash can't leave half done.
  claim never uses files except [files.read, io.Folder.save]
  claim io.Folder.save.calls.size <= 1
  claim before io.Folder.save(_, name, text, _, is_durable) {
    name == table_path(path)
      and is_durable
      and any table_update.plan returned update { text == update.text }
  }

  // The new table is worked out from what the two files hold.
  claim before table_update.plan(board, _, old_text) {
    (any stackup_file.parse(source) returned parsed { parsed == board and was_read(path, source) })
      and (was_read(table_path(path), old_text)
        or (old_text.is_empty() and was_missing(table_path(path))))
  }

  // Every layer has been logged by then, so that no crash can leave a new width unexplained.
  claim before io.Folder.save(_, _, _, _, _) {
    any table_update.plan(board, _, _) returned update {
      every outcome in update.outcomes { log_outcome(outcome, board) returned _ }
    }
  }

  // Unless the stackup is gone or there's a failure, the new table is saved or was there already.
  claim if succeeds {
    was_missing(path) or any table_update.plan(_, _, old_text) returned update {
      update.text == old_text or io.Folder.save returned _
    }
  }

  // Editors' temporary files are often gone by now. A removed stackup leaves its table behind.
  source = folder.read(path) catch io.Error { reason: :missing, .. } { return }
  board = stackup_file.parse(source)
  old_text = folder.read(table_path(path)) catch io.Error { reason: :missing, .. } { [] }
  update = table_update.plan(board, :widths, old_text)
  outcomes = update.outcomes

  log_dropped_rows(update.previous, update.unreadable_lines, outcomes)
  for at, outcome in outcomes {
    invariant every done in outcomes[..at] { log_outcome(done, board) returned _ }

    log_outcome(outcome, board)
  }

  if update.text.bytes != old_text { folder.save(table_path(path), update.text) }

  kept = outcomes.count(outcome => outcome.causes.is_empty())
  logging.info("the table is up to date", [
    ("solved", "{outcomes.size - kept}"),
    ("kept", "{kept}"),
  ])
}

spec fn was_read(path: Str, bytes: [u8]) -> Bool {
  any io.Folder.read(_, name, _) returned contents { name == path and contents == bytes }
}

spec fn was_missing(path: Str) -> Bool {
  any io.Folder.read(_, name, _) failed io.Error(e) { name == path and e.reason is :missing }
}

fn log_dropped_rows(previous: Table, unreadable_lines: [Int], outcomes: [Outcome]) {
  for line in unreadable_lines {
    logging.warn("dropping a line of the table that isn't a row", [("line", "{line}")])
  }

  var awaited = Set.of(outcomes.map(outcome => outcome.run.key.layer))
  for row in previous.rows {
    if not awaited.swap_remove(row.entry.key.layer) {
      logging.info("dropping a row that no signal layer needs", [
        ("layer", "{row.entry.key.layer}"),
      ])
    }
  }
}

// A layer that misses its target is reported at every save, even if its row was kept.
fn log_outcome(outcome: Outcome, board: Stackup) {
  // A layer is logged as solved exactly when it was, and with its own explanation.
  claim log_solved.calls.size == if outcome.causes.is_empty() { 0 } else { 1 }
  claim before log_solved(logged, because) {
    logged == outcome and because == explanation.explain(outcome, board)
  }

  solution = outcome.row.entry.solution
  layer: (LogLine, LogLine) = ("layer", "{outcome.run.key.layer}")
  if not outcome.causes.is_empty() { log_solved(outcome, explanation.explain(outcome, board)) }

  match solution {
    :on_target(_) => {}
    :at_minimum(trace) => logging.warn("the target needs a trace below the fabricator's minimum", [
      layer,
      ("impedance_ohm", "{as_text(trace.ohms)}"),
    ])
    :too_wide => logging.warn("the target needs a trace over a meter wide", [layer])
    :no_reference => logging.warn("there's no unbroken plane on either side", [layer])
  }
}

// `logging.info` would cut a field at 1,000 bytes, and lose the causes after that.
fn log_solved(outcome: Outcome, because: Str) {
  claim any Log.record(record) returned _ {
    record.field("layer") == :text(outcome.run.key.layer)
      and record.field("because") == :text(because)
  }

  trace = outcome.row.entry.solution.trace()
  width: LogLine = if trace is some(found) { "{found.width}" } else { "none" }
  fields = [
    LogField.text("layer", outcome.run.key.layer),
    LogField.line("width_um", width),
    LogField.text("because", because),
  ]

  Log.record(LogRecord("solved", :info, fields, :event, max_text_bytes: system.no_limit))
}
