// Words the causes of a recomputation for the log.
import ./references { Direction }
import ./revision { Cause, Outcome }
import ./stackup { Micrometers, Stackup, Width, as_text }

pub fn explain(outcome: Outcome, board: Stackup) -> Text {
  outcome.causes.map(cause => describe(cause, outcome, board)).join("; ")
}

fn describe(cause: Cause, outcome: Outcome, board: Stackup) -> Text {
  inputs = outcome.row.entry.inputs
  match cause {
    :no_row => {
      above = plane_name(inputs.above.plane) + split_note(:above, outcome, board)
      below = plane_name(inputs.below.plane) + split_note(:below, outcome, board)
      "no earlier row; plane above is {above}; plane below is {below}"
    }
    :plane(direction, was, now) =>
      "plane {direction.name} changed from {plane_name(was)} to {plane_name(now)}"
        + split_note(direction, outcome, board)
    :spacing(direction, was, now) =>
      "spacing {place(direction, outcome)} changed from {as_text(was)} to {as_text(now)} um"
    :er(direction, was, now) =>
      "er {place(direction, outcome)} changed from {as_text(was)} to {as_text(now)}"
    :target(was, now) => "target changed from {as_text(was)} to {as_text(now)} ohm"
    :gap(was, now) => describe_gap(was, now)
    :copper(was, now) => "copper changed from {as_text(was)} to {as_text(now)} um"
    :minimum(old_width) => "fabricator's minimum is now {as_text(board.minimum_width)} um, and the width was {old_width} um"
    :limit(now, old_width) => describe_limit(now, old_width)
  }
}

fn describe_gap(was: Micrometers?, now: Micrometers?) -> Text {
  from = was.map(gap => as_text(gap)) else "none"
  to = now else return "gap changed from {from} um to none"
  "gap changed from {from} to {as_text(to)} um"
}

fn describe_limit(now: Width?, old_width: Width?) -> Text {
  limit = now.map(width => "{width} um") else "none"
  was = old_width.map(width => "the width was {width} um") else "the row was too_wide"
  "width limit is now {limit}, and {was}"
}

fn place(direction: Direction, outcome: Outcome) -> Text {
  inputs = outcome.row.entry.inputs
  plane = if direction is :above { inputs.above.plane } else { inputs.below.plane }
  "{direction.name} to {plane else "the surface"}"
}

fn plane_name(plane: Text?) -> Text { plane else "none" }

fn split_note(direction: Direction, outcome: Outcome, board: Stackup) -> Text {
  region = outcome.run.region
  names = references.passed_over(board.layers, outcome.run.at, region, direction)
  if names.is_empty() { "" } else { " (passing over {names.join(" and ")}, split in {region})" }
}
