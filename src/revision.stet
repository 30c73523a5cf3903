// Decides which rows of a table still hold for a stackup, and solves the rest.
import ./impedance { CrossSection }
import ./references { Direction, Side }
import ./runs { Run }
import ./solver { Solution }
import ./stackup {
  Bounds, Layer, Micrometers, Ohms, Permittivity, Stackup, Thousandths, Width, one_meter,
}
import ./table_row { Entry, Inputs, Key, Kind, Row, status_fits_planes }

part proofs/revision

// Why a row was solved.
pub type Cause =
  | no_row
  | plane(direction: Direction, was: Text?, now: Text?)
  | spacing(direction: Direction, was: Thousandths, now: Thousandths)
  | er(direction: Direction, was: Permittivity, now: Permittivity)
  | target(was: Ohms, now: Ohms)
  | gap(was: Micrometers?, now: Micrometers?)
  | copper(was: Micrometers, now: Micrometers)
  | minimum(old_width: Width)
  | limit(now: Width?, old_width: Width?)

// A run's row. It has no causes if it was kept.
pub data Outcome { run: Run, row: Row, causes: List<Cause> }

// Returns an outcome for each run that the table needs, in the table's order.
pub fn revise(board: Stackup, kind: Kind, previous: [Row]) -> List<Outcome> {
  proved require board.has_room()
  claim result.map(outcome => outcome.run) == runs.list(board, kind)
  claim every outcome in result { follows_rules(outcome, board, previous) }

  positions = first_positions(previous)
  var outcomes = List<Outcome>()
  for run in runs.list(board, kind) {
    old_row: Row? = if positions.get(run.key) is some(at) { previous[at] } else { none }
    outcomes.push(revise_run(board, run, old_row))
  }

  outcomes
}

// A class table can be too long to search once for each of its rows.
fn first_positions(rows: [Row]) -> Map<Key, Size> {
  claim every key: Key {
    result.get(key) == rows.find_where(row => row.entry.key == key)
  }

  var positions = Map<Key, Size>()
  for at, row in rows {
    if not positions.has(row.entry.key) { positions[row.entry.key] = at }
  }

  positions
}

pub spec fn follows_rules(outcome: Outcome, board: Stackup, previous: [Row]) -> Bool {
  follows_from(outcome, board, previous.first_where(row => row.entry.key == outcome.run.key))
}

spec fn follows_from(outcome: Outcome, board: Stackup, old_row: Row?) -> Bool {
  outcome.run.at < board.layers.size
    and board.has_room()
    and describes_run(outcome.row.entry, board, outcome.run)
    and status_fits_planes(outcome.row.entry)
    and can_be_made(outcome.row.entry.solution, board)
    and fits_layer(outcome.row.entry.solution, board.layers[outcome.run.at])
    and is_kept_or_explained(outcome, board, old_row)
    and if old_row is some(row) {
      are_the_changes(
        outcome.causes,
        row.entry,
        outcome.row.entry.inputs,
        board.bounds(outcome.run.at),
      )
    } else {
      outcome.causes == [:no_row]
    }
}

// No row is left over from a different geometry.
spec fn describes_run(entry: Entry, board: Stackup, run: Run) -> Bool {
  entry.key == run.key
    and entry.inputs.target == run.target
    and entry.inputs.gap == run.gap
    and entry.inputs.copper == run.copper
    and entry.inputs.above == references.side(board.layers, run.at, run.region, :above)
    and entry.inputs.below == references.side(board.layers, run.at, run.region, :below)
}

// No width is below the fabricator's minimum.
spec fn can_be_made(solution: Solution, board: Stackup) -> Bool {
  match solution {
    :on_target(trace) | :at_minimum(trace) | :at_maximum(trace) =>
      trace.width * 1000 >= board.minimum_width.units
    :too_wide | :no_reference => true
  }
}

// No trace is wider than its layer has room for, or calls for more than that.
spec fn fits_layer(solution: Solution, layer: Layer) -> Bool {
  :signal(signal) = layer else return true
  limit = signal.limit else return true
  match solution {
    :on_target(trace) | :at_minimum(trace) | :at_maximum(trace) => trace.width * 1000 <= limit.units
    :too_wide => false
    :no_reference => true
  }
}

// A row whose inputs are unchanged is kept byte for byte, unless it's narrower than the minimum,
// was held at a minimum that has since dropped, or is at odds with its layer's limit. Any other row
// is solved afresh, and has a cause.
spec fn is_kept_or_explained(outcome: Outcome, board: Stackup, previous: Row?) -> Bool {
  bounds = board.bounds(outcome.run.at)
  if previous is some(row)
      and row.entry.inputs == outcome.row.entry.inputs
      and can_be_made(row.entry.solution, board)
      and not is_at_odds(row.entry.solution, bounds.limit)
      and not (row.entry.solution is :at_minimum(trace)
        and (trace.width - 1) * 1000 >= board.minimum_width.units) {
    outcome.row == row and outcome.causes.is_empty()
  } else {
    not outcome.causes.is_empty()
      and outcome.row == solve_row(outcome.run.key, outcome.row.entry.inputs, bounds)
  }
}

spec fn is_at_odds(solution: Solution, limit: Width?) -> Bool {
  (solution.trace() is some(trace) and limit is some(width) and trace.width > width)
    or (solution is :too_wide and limit is not none)
    or (solution is :at_maximum(held) and limit != held.width)
}

// The causes are each thing that changed, with its old and new values, and nothing that didn't.
spec fn are_the_changes(causes: [Cause], entry: Entry, now: Inputs, bounds: Bounds) -> Bool {
  opaque

  every cause: Cause { causes.has(cause) == has_happened(cause, entry, now, bounds) }
}

spec fn has_happened(cause: Cause, entry: Entry, inputs: Inputs, bounds: Bounds) -> Bool {
  match cause {
    :no_row => false
    :plane(direction, was, now) => was != now
      and was == side_of(entry.inputs, direction).plane
      and now == side_of(inputs, direction).plane
    :spacing(direction, was, now) => was != now
      and was == side_of(entry.inputs, direction).spacing
      and now == side_of(inputs, direction).spacing
    :er(direction, was, now) => was != now
      and was == side_of(entry.inputs, direction).er
      and now == side_of(inputs, direction).er
    :target(was, now) => was != now and was == entry.inputs.target and now == inputs.target
    :gap(was, now) => was != now and was == entry.inputs.gap and now == inputs.gap
    :copper(was, now) => was != now and was == entry.inputs.copper and now == inputs.copper
    :minimum(width) => (entry.solution is :on_target(free) | :at_maximum(free)
        and free.width == width
        and width < bounds.minimum)
      or (entry.solution is :at_minimum(held) and held.width == width and width != bounds.minimum)
    :limit(now, old_width) => is_at_odds(entry.solution, bounds.limit)
      and now == bounds.limit
      and old_width == entry.solution.trace()?.width
  }
}

spec fn side_of(inputs: Inputs, direction: Direction) -> Side {
  match direction {
    :above => inputs.above
    :below => inputs.below
  }
}

fn revise_run(board: Stackup, run: Run, old_row: Row?) -> Outcome {
  require run.at < board.layers.size
  proved require board.has_room()
  proved require if old_row is some(row) { row.entry.key == run.key }
  claim result.run == run and follows_from(result, board, old_row)

  inputs = inputs_of(board, run)
  bounds = board.bounds(run.at)
  causes: List<Cause> = match old_row {
    some(row) => causes_to_solve(row.entry, inputs, bounds)
    none => [:no_row]
  }

  if causes.is_empty() and old_row is some(row) { return Outcome { run, row, causes } }
  Outcome { run, row: solve_row(run.key, inputs, bounds), causes }
}

fn inputs_of(board: Stackup, run: Run) -> Inputs {
  require run.at < board.layers.size

  Inputs {
    target: run.target,
    gap: run.gap,
    copper: run.copper,
    above: references.side(board.layers, run.at, run.region, :above),
    below: references.side(board.layers, run.at, run.region, :below),
  }
}

fn causes_to_solve(entry: Entry, now: Inputs, bounds: Bounds) -> List<Cause> {
  claim are_the_changes(result, entry, now, bounds)

  was = entry.inputs
  var causes =
    side_changes(:above, was.above, now.above) + side_changes(:below, was.below, now.below)
  if was.target != now.target { causes.push(:target(was.target, now.target)) }
  if was.gap != now.gap { causes.push(:gap(was.gap, now.gap)) }
  if was.copper != now.copper { causes.push(:copper(was.copper, now.copper)) }
  if minimum_cause(entry.solution, bounds.minimum) is some(cause) { causes.push(cause) }
  if limit_cause(entry.solution, bounds.limit) is some(cause) { causes.push(cause) }
  causes
}

// This and the next return none if the old row still suits their bound. A row that's held at a
// bound only suits it while that bound stays where it was.
fn minimum_cause(solution: Solution, minimum: Width) -> Cause? {
  trace = try solution.trace()
  suits = if solution is :at_minimum(_) { trace.width == minimum } else { trace.width >= minimum }
  if suits { none } else { :minimum(trace.width) }
}

fn limit_cause(solution: Solution, limit: Width?) -> Cause? {
  suits = match solution {
    :on_target(trace) | :at_minimum(trace) => trace.width <= (limit else one_meter)
    :at_maximum(trace) => limit == trace.width
    :too_wide => limit is none
    :no_reference => true
  }

  if suits { none } else { :limit(limit, solution.trace()?.width) }
}

fn side_changes(direction: Direction, was: Side, now: Side) -> List<Cause> {
  claim result.is_empty() == (was == now)

  var causes = List<Cause>()
  if was.plane != now.plane { causes.push(:plane(direction, was.plane, now.plane)) }
  if was.spacing != now.spacing { causes.push(:spacing(direction, was.spacing, now.spacing)) }
  if was.er != now.er { causes.push(:er(direction, was.er, now.er)) }
  causes
}

fn solve_row(key: Key, inputs: Inputs, bounds: Bounds) -> Row {
  // The row's width is solved from the very inputs that it records.
  claim result.entry.key == key and result.entry.inputs == inputs
  claim if CrossSection.of(inputs.copper, inputs.above, inputs.below, inputs.gap) is some(section) {
    result.entry.solution == solver.solve_within(section, inputs.target, bounds)
  }

  solution: Solution = match CrossSection.of(
    inputs.copper, inputs.above, inputs.below, inputs.gap,
  ) {
    some(section) => solver.solve_within(section, inputs.target, bounds)
    none => :no_reference
  }

  Row.new(Entry { key, inputs, solution })
}
