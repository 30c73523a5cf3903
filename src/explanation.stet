// Words the causes of a recomputation for the log.
import ./references { Direction, Side }
import ./revision { Cause, Outcome }
import ./stackup { Stackup, as_text }

pub fn explain(outcome: Outcome, board: Stackup) -> Text {
  outcome.causes.map(cause => describe(cause, outcome, board)).join("; ")
}

fn describe(cause: Cause, outcome: Outcome, board: Stackup) -> Text {
  inputs = outcome.row.entry.inputs
  match cause {
    :no_row => {
      above = plane_name(inputs.above) + split_note(:above, outcome, board)
      below = plane_name(inputs.below) + split_note(:below, outcome, board)
      "no earlier row; plane above is {above}; plane below is {below}"
    }
    :side(direction, was, now) =>
      describe_side(direction, was, now, split_note(direction, outcome, board))
    :target(was, now) => "target changed from {as_text(was)} to {as_text(now)} ohm"
    :copper(was, now) => "copper changed from {as_text(was)} to {as_text(now)} um"
    :minimum(old_width) => "fabricator's minimum is now {as_text(board.minimum_width)} um, and the width was {old_width} um"
  }
}

fn describe_side(direction: Direction, was: Side, now: Side, split_note: Str) -> Text {
  var changes = List<Text>()
  if was.plane != now.plane {
    changes.push(
      "plane {direction.name} changed from {plane_name(was)} to {plane_name(now)}{split_note}"
    )
  }

  place = "{direction.name} to {now.plane else "the surface"}"
  if was.spacing != now.spacing {
    changes.push("spacing {place} changed from {as_text(was.spacing)} to {as_text(now.spacing)} um")
  }

  if was.er != now.er {
    changes.push("er {place} changed from {as_text(was.er)} to {as_text(now.er)}")
  }

  changes.join("; ")
}

fn plane_name(side: Side) -> Text { side.plane else "none" }

fn split_note(direction: Direction, outcome: Outcome, board: Stackup) -> Text {
  region = outcome.signal.region
  names = references.passed_over(board.layers, outcome.at, region, direction)
  if names.is_empty() { "" } else { " (passing over {names.join(" and ")}, split in {region})" }
}
