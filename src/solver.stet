// Finds the width that gives a trace its target impedance.
import ./impedance { CrossSection }
import ./stackup { Bounds, Ohms, Thousandths, Width, as_float, one_meter }

// A width, and the impedance that it really gives.
pub data Trace { width: Width, ohms: Thousandths }

pub type Solution =
  | on_target(Trace)
  | at_minimum(Trace)  // The target needs a narrower trace than the fabricator can make.
  | at_maximum(Trace)  // The target needs a wider trace than the layer has room for.
  | too_wide           // The target needs a trace that's over a meter wide.
  | no_reference

pub fn Solution.trace(self) -> Trace? {
  // Claims about the limit read widths through this, so it mustn't hide or alter one.
  claim (result is none) == (self is :too_wide | :no_reference)
  claim if result is some(trace) {
    self == :on_target(trace) or self == :at_minimum(trace) or self == :at_maximum(trace)
  }

  match self {
    :on_target(trace) | :at_minimum(trace) | :at_maximum(trace) => trace
    :too_wide | :no_reference => none
  }
}

// Solves a trace as if there were no limit, and then holds it at the limit if it doesn't fit.
pub fn solve_within(section: CrossSection, target: Ohms, bounds: Bounds) -> Solution {
  // Only a trace that would be wider than the limit, or too wide, is any different for it.
  spec unlimited = solve(section, target, bounds.minimum)
  claim if bounds.limit is some(limit)
      and (unlimited is :too_wide or (unlimited.trace() is some(trace) and trace.width > limit)) {
    result is :at_maximum(held) and held.width == limit
  } else {
    result == unlimited
  }

  free = solve(section, target, bounds.minimum)
  limit = bounds.limit else return free
  fits = free.trace() is some(trace) and trace.width <= limit
  if fits { free } else { :at_maximum(trace_at(section, limit)) }
}

pub fn solve(section: CrossSection, target: Ohms, minimum: Width) -> Solution {
  claim result is not :no_reference | :at_maximum(_)
  claim if result is :on_target(trace) { trace.width >= minimum }
  claim if result is :at_minimum(trace) { trace.width == minimum }

  // By the formulas, it only gives up on a target that's out of reach at one end or the other.
  spec is_too_high = section.ohms(F64(max(minimum - 1, 1))).v < as_float(target)
  claim if is_too_high { result is :at_minimum(_) }
  claim if result is :at_minimum(_) {
    is_too_high or (minimum > 1 and is_nearer_of_pair(minimum - 1, section, as_float(target)))
  }

  claim (result is :too_wide)
    == (not is_too_high and section.ohms(F64(one_meter)).v > as_float(target))
  claim if result is :on_target(trace) { is_nearer_of_pair(trace.width, section, as_float(target)) }

  // The search starts just below the minimum, which only holds a trace back if that width is
  // nearer.
  goal = as_float(target)
  start: Width = max(minimum - 1, 1)
  if section.ohms(F64(start)).v < goal { return :at_minimum(trace_at(section, minimum)) }
  if section.ohms(F64(one_meter)).v > goal { return :too_wide }

  width = nearest_width(section, goal, start)
  if width < minimum { return :at_minimum(trace_at(section, minimum)) }
  :on_target(trace_at(section, width))
}

// Whether the impedance crosses the goal between `low` and the next width, and `width` is whichever
// of those two comes nearer.
spec fn is_nearer_at(low: Int, width: Width, section: CrossSection, goal: F64) -> Bool {
  if not 1 <= low < one_meter { return false }
  (narrow, wide) = (section.ohms(F64(low)).v, section.ohms(F64(low + 1)).v)
  not narrow < goal
    and not wide > goal
    and width == if narrow - goal <= goal - wide { low } else { low + 1 }
}

spec fn is_nearer_of_pair(width: Width, section: CrossSection, goal: F64) -> Bool {
  is_nearer_at(width, width, section, goal) or is_nearer_at(width - 1, width, section, goal)
}

// Newton's method, on whole widths. Impedance falls as a trace widens, so the answer stays between
// `low` and `high`. Each step lands strictly between them, so the search ends whatever the slope.
fn nearest_width(section: CrossSection, goal: F64, start: Width) -> Width {
  proved require start < one_meter
  proved require not section.ohms(F64(start)).v < goal
  proved require not section.ohms(F64(one_meter)).v > goal
  claim result >= start
  claim is_nearer_of_pair(result, section, goal)

  var low: Width = start, high: Width = one_meter, width: Width = start
  while high - low > 1 {
    invariant not section.ohms(F64(low)).v < goal and not section.ohms(F64(high)).v > goal
    decreases high - low

    width = newton_step(section, goal, F64(width)).to_int_clamped(low + 1, high - 1)
    if section.ohms(F64(width)).v >= goal { low = width } else { high = width }
  }

  if section.ohms(F64(low)).v - goal <= goal - section.ohms(F64(high)).v { low } else { high }
}

// The step is taken on 1/impedance, which is nearly a straight line in the width.
fn newton_step(section: CrossSection, goal: F64, width: F64) -> F64 {
  admittance = 1.0 / section.ohms(width)
  width + (1.0 / goal - admittance.v) / admittance.d[0]
}

fn trace_at(section: CrossSection, width: Width) -> Trace {
  hundredths =
    (section.ohms(F64(width)).v * 100.0).round().to_int() else panic("an impedance is finite")
  Trace { width, ohms: Thousandths.units(hundredths * 10) }
}
