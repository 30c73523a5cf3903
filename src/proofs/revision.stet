// What makes no difference to a board's rows: its classes, their names, and which way up it is.
part of revision

// Boards that differ only in their classes get the same rows in the width table.
pub proof fn classes_are_ignored(a: Stackup, b: Stackup, previous: [Row]) {
  require a.layers == b.layers, a.minimum_width == b.minimum_width, a.has_room()

  claim if runs.list(a, :widths) returns _
      and runs.list(b, :widths) returns _
      and revise(a, :widths, previous) returns first
      and revise(b, :widths, previous) returns second {
    first.size == second.size and every at in 0..first.size { first[at].row == second[at].row }
  }

  if runs.list(a, :widths) returns _
      and runs.list(b, :widths) returns _
      and revise(a, :widths, previous) returns first
      and revise(b, :widths, previous) returns second {
    runs.classes_are_ignored(a, b)
    prove first.size == second.size
  }
}

// A row's width, impedance and status don't depend on its names, or on which table it's in. So a
// single-trace class gets what its layer would with that target and region.
pub proof fn names_are_ignored(class: Key, layer: Key, inputs: Inputs, bounds: Bounds) {
  claim if solve_row(class, inputs, bounds) returns first
      and solve_row(layer, inputs, bounds) returns second {
    first.entry.solution == second.entry.solution
  }
}

// Listing a board's layers from the bottom up changes no new row's width, impedance or status.
pub proof fn turning_over_is_ignored(board: Stackup, turned: Stackup, run: Run) {
  require identical(turned.layers, board.layers.reversed())
  require turned.minimum_width == board.minimum_width, board.has_room(), turned.has_room()
  require run.at < board.layers.size

  spec turned_run = Run { ..run, at: board.layers.size - 1 - run.at }
  spec bounds = board.bounds(run.at)
  claim turned.bounds(turned_run.at) == bounds
  claim if inputs_of(board, run) returns inputs
      and inputs_of(turned, turned_run) returns turned_inputs
      and solve_row(run.key, inputs, bounds) returns first
      and solve_row(run.key, turned_inputs, bounds) returns second {
    first.entry.solution == second.entry.solution
  }

  if inputs_of(board, run) returns inputs and inputs_of(turned, turned_run) returns turned_inputs {
    references.turning_over_swaps_sides(board.layers, run.at, run.region)
    which_side_is_ignored(run.key, inputs, turned_inputs, bounds)
  }
}

proof fn which_side_is_ignored(key: Key, inputs: Inputs, swapped: Inputs, bounds: Bounds) {
  require swapped == Inputs { ..inputs, above: inputs.below, below: inputs.above }
  claim if solve_row(key, inputs, bounds) returns first
      and solve_row(key, swapped, bounds) returns second {
    first.entry.solution == second.entry.solution
  }

  impedance.sides_can_be_swapped(inputs.copper, inputs.above, inputs.below, inputs.gap)
}
