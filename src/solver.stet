// Finds the width that gives a trace its target impedance.
import ./impedance { CrossSection }
import ./stackup { Ohms, Thousandths, Width, as_float, max_width }

// A width, and the impedance that it really gives.
pub data Trace { width: Width, ohms: Thousandths }

pub type Solution =
  | on_target(Trace)
  | at_minimum(Trace)  // The target needs a narrower trace than the fabricator can make.
  | too_wide           // The target needs a trace that's over a meter wide.
  | no_reference

pub fn Solution.trace(self) -> Trace? {
  match self {
    :on_target(trace) | :at_minimum(trace) => trace
    :too_wide | :no_reference => none
  }
}

pub fn solve(section: CrossSection, target: Ohms, narrowest: Width) -> Solution {
  claim result is not :no_reference
  claim if result is :on_target(trace) { trace.width >= narrowest }
  claim if result is :at_minimum(trace) { trace.width == narrowest }

  goal = as_float(target)
  if section.ohms(F64(narrowest)).v < goal { return :at_minimum(trace_at(section, narrowest)) }
  if section.ohms(F64(max_width)).v > goal { return :too_wide }
  :on_target(trace_at(section, nearest_width(section, goal, narrowest)))
}

// Newton's method, on whole widths. Impedance falls as a trace widens, so the answer stays between
// `low` and `high`. Each step lands strictly between them, so the search ends whatever the slope.
fn nearest_width(section: CrossSection, goal: F64, narrowest: Width) -> Width {
  claim result >= narrowest

  var low: Width = narrowest, high: Width = max_width, width: Width = narrowest
  while high - low > 1 {
    decreases high - low

    width = newton_step(section, goal, F64(width)).to_int_clamped(low + 1, high - 1)
    if section.ohms(F64(width)).v >= goal { low = width } else { high = width }
  }

  if section.ohms(F64(low)).v - goal <= goal - section.ohms(F64(high)).v { low } else { high }
}

// The step is taken on 1/impedance, which is nearly a straight line in the width.
fn newton_step(section: CrossSection, goal: F64, width: F64) -> F64 {
  admittance = 1.0 / section.ohms(width)
  width + (1.0 / goal - admittance.v) / admittance.d[0]
}

fn trace_at(section: CrossSection, width: Width) -> Trace {
  hundredths =
    (section.ohms(F64(width)).v * 100.0).round().to_int() else panic("an impedance is finite")
  Trace { width, ohms: Thousandths.units(hundredths * 10) }
}
