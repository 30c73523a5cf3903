// Words what a refresh writes to the log. The caller adds the stackup's name to each line.
import io
import logging
import system { LogField, LogRecord }
import ./explanation
import ./revision { Outcome }
import ./stackup { Stackup, as_text }
import ./stackup_file
import ./table_file { Table }
import ./table_row { Key }

pub fn mistake(invalid: stackup_file.Invalid) {
  logging.error("the stackup has a mistake, so its table wasn't updated", [
    ("line", "{invalid.line}"),
    ("problem", "{invalid.problem}"),
  ])
}

pub fn file_error(e: io.Error) {
  logging.error("can't update the table", [("path", "{e.path}"), ("reason", "{e.reason}")])
}

pub fn other_file(name: Str) {
  logging.error("another kind of file has the table's name, and was left alone", [
    ("table", "{name}"),
  ])
}

pub data Counts { solved: Int = 0, kept: Int = 0 }

pub fn up_to_date(widths: Counts, classes: Counts) {
  logging.info("the table is up to date", [
    ("solved", "{widths.solved + classes.solved}"),
    ("kept", "{widths.kept + classes.kept}"),
  ])
}

pub fn dropped_rows(name: Str, previous: Table, unreadable_lines: [Int], outcomes: [Outcome]) {
  for line in unreadable_lines {
    var fields: List<(LogLine, LogLine)> = [("line", "{line}")]
    if previous.kind is :classes { fields.push(("table", "{name}")) }
    logging.warn("dropping a line of the table that isn't a row", fields)
  }

  var awaited = Set.of(outcomes.map(outcome => outcome.run.key))
  for old_row in previous.rows {
    key = old_row.entry.key
    if not awaited.swap_remove(key) {
      Log.record(LogRecord("dropping a row that no signal layer needs", :info, names(key), :event))
    }
  }
}

// A row that misses its target is reported at every save, even if it was kept.
pub fn row(outcome: Outcome, board: Stackup) {
  // A row is logged as solved exactly when it was, and with its own explanation.
  claim solved.calls.size == if outcome.causes.is_empty() { 0 } else { 1 }
  claim before solved(logged, because) {
    logged == outcome and because == explanation.explain(outcome, board)
  }

  if not outcome.causes.is_empty() { solved(outcome, explanation.explain(outcome, board)) }

  match outcome.row.entry.solution {
    :on_target(_) => {}
    :at_minimum(_) => missed("the target needs a trace below the fabricator's minimum", outcome)
    :at_maximum(_) => missed("the target needs a trace above the layer's width limit", outcome)
    :too_wide => missed("the target needs a trace over a meter wide", outcome)
    :no_reference => missed("there's no unbroken plane on either side", outcome)
  }
}

fn missed(message: LogLine, outcome: Outcome) {
  ohms = outcome.row.entry.solution.trace().map(trace => as_text(trace.ohms))
  var fields = names(outcome.run.key)
  if ohms is some(held) { fields.push(LogField.text("impedance_ohm", held)) }
  Log.record(LogRecord(message, :warn, fields, :event))
}

fn solved(outcome: Outcome, because: Str) {
  claim any Log.record(record) returned _ {
    record.field("layer") == :text(outcome.run.key.layer)
      and record.field("because") == :text(because)
      and if outcome.run.key.route is some(route) {
        record.field("class") == :text(route.class)
          and record.field("region") == :text(route.region)
      }
  }

  trace = outcome.row.entry.solution.trace()
  width: LogLine = if trace is some(found) { "{found.width}" } else { "none" }
  var fields = names(outcome.run.key)
  fields.push(LogField.line("width_um", width))
  fields.push(LogField.text("because", because))

  // Other lines cut a field at 1,000 bytes, which here would lose the causes after that.
  Log.record(LogRecord("solved", :info, fields, :event, max_text_bytes: system.no_limit))
}

// The fields that say which row a line is about.
fn names(key: Key) -> List<LogField> {
  var fields: List<LogField> = [LogField.text("layer", key.layer)]
  if key.route is some(route) {
    fields.push(LogField.text("class", route.class))
    fields.push(LogField.text("region", route.region))
  }

  fields
}
