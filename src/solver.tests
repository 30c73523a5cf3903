import random
import ./references { Side }
import ./stackup { Micrometers, Permittivity }

fn microstrip(height: Micrometers) -> CrossSection {
  air = Side { plane: none, spacing: 0, er: 1 }
  CrossSection.of(35, air, Side { plane: "GND", spacing: height, er: 4.4 })
    else panic("it has a plane")
}

test "50 ohms on a 1.6 mm board takes the familiar 3 mm trace" {
  expect solve(microstrip(1600), 50, 100) is :on_target(trace)
    and 2950 <= trace.width <= 3050
    and trace.ohms == 50
}

test "a width is held at the minimum, and shows the impedance that it gives there" {
  expect solve(microstrip(100), 90, 150) is :at_minimum(trace)
    and trace.width == 150
    and 52 < trace.ohms < 54
}

test "a target that no width reaches has no width" {
  expect solve(microstrip(1600), 0.1, 100) == :too_wide
}

test "a width is held at the limit, and shows the impedance that it gives there" {
  // No width reaches the second target.
  expect solve_within(microstrip(100), each(30, 0.001), Bounds { minimum: 75, limit: 150 })
      is :at_maximum(trace)
    and trace.width == 150
    and 52 < trace.ohms < 54
}

test "a limit only holds a trace that would be wider" {
  free = solve(microstrip(1600), 50, 100)
  width = free.trace()?.width else panic("it's within reach")
  limit: Width? = each(none, some(width), some(one_meter))
  expect solve_within(microstrip(1600), 50, Bounds { minimum: 100, limit }) == free
  expect solve_within(microstrip(1600), 50, Bounds { minimum: 100, limit: width - 1 })
    is :at_maximum(_)
}

test "where the limit is the minimum, the status says which of them holds the trace" {
  bounds = Bounds { minimum: 150, limit: 150 }
  expect solve_within(microstrip(100), 90, bounds) is :at_minimum(_)
  expect solve_within(microstrip(100), 30, bounds) is :at_maximum(_)
}

test "four Newton steps from the minimum come within a micrometer" {
  section = microstrip(each(100, 1600))
  var width = 75.0
  for _ in 0..4 { width = newton_step(section, 50.0, width) }
  expect (width - F64(nearest_width(section, 50.0, 75))).abs() < 1.0
}

data Surroundings {
  copper: Micrometers,
  height: Micrometers,
  er: Permittivity,
  other: Micrometers,
  other_er: Permittivity,
  has_two_planes: Bool,
}

fn Surroundings.section(self, gap: Micrometers? = none) -> CrossSection {
  above = Side { plane: if @has_two_planes { "PWR" } else { none }, spacing: @other, er: @other_er }
  CrossSection.of(@copper, above, Side { plane: "GND", spacing: @height, er: @er }, gap)
    else panic("it has a plane")
}

test "no neighboring width is nearer to the target" (
  around: Surroundings,
  target: Ohms,
  minimum: Width,
  gap: Micrometers?,
) {
  section = around.section(gap)
  trace = solve(section, target, minimum).trace() else return
  miss = (section.ohms(F64(trace.width)).v - as_float(target)).abs()
  for other in max(trace.width - 1, minimum)..=min(trace.width + 1, one_meter) {
    expect miss <= (section.ohms(F64(other)).v - as_float(target)).abs()
  }
}

test "the impedance still falls as a trace widens, where it's millions of times its height" {
  section = Surroundings {
    copper: 0.702,
    height: 0.003,
    er: 1.001,
    other: 0.001,
    other_er: 320.573,
    has_two_planes: false,
  }.section()

  for width in 681_200..681_300 {
    expect section.ohms(F64(width + 1)).v < section.ohms(F64(width)).v
  }
}

test "on ordinary boards, the width is the best of all that are allowed" {
  section = Surroundings {
    copper: each(12, 70),
    height: each(60, 400),
    er: 4.2,
    other: each(25, 1200),
    other_er: 3.5,
    has_two_planes: each(false, true),
  }.section(each(none, some(150)))

  target: Ohms = each(28, 50, 75)
  best = List
    .filled_by(5000, i => 75 + i)
    .min_by(width => (section.ohms(F64(width)).v - as_float(target)).abs())
  expect solve(section, target, 75).trace()?.width == best
}

// A trace that's too wide to have a width counts as wider than any that has one.
fn solved_width(section: CrossSection, target: Ohms, minimum: Width) -> Int {
  solve(section, target, minimum).trace()?.width else one_meter + 1
}

// Solves pairs from the narrowest gap to the widest, and then a single trace of half their target.
fn widths_by_gap(
  around: Surroundings,
  gaps: [Micrometers],
  half: Ohms,
  minimum: Width,
) -> List<Int> {
  pairs = gaps.sorted().map(gap => solved_width(around.section(gap), half + half, minimum))
  pairs + [solved_width(around.section(), half, minimum)]
}

test "on ordinary boards, a pair widens with its gap, up to a single trace of half its target" {
  around = Surroundings {
    copper: each(12, 70),
    height: each(60, 400),
    er: 4.2,
    other: each(25, 1200),
    other_er: 3.5,
    has_two_planes: each(false, true),
  }

  gaps = List.filled_by(200, step => Micrometers.units(50_000 + 7_001 * step))
  widths = widths_by_gap(around, gaps, each(40, 60), each(1, 75))
  expect widths.is_sorted()
}

// Drawn numbers are mostly near the top of their ranges, so these are spread over every magnitude.
fn any_magnitude(edit rng: random.Rng, low: F64, high: F64) -> Thousandths {
  units = 1000.0 * low * (high / low).pow(rng.float())
  Thousandths.units(units.round().to_int() else panic("it's within the range"))
}

test "on any board, a pair widens with its gap, up to a single trace of half its target" (
  seed: u64,
) {
  var rng = random.new(seed)
  for _ in 0..20 {
    around = Surroundings {
      copper: any_magnitude(edit rng, 0.001, 1e6),
      height: any_magnitude(edit rng, 0.001, 1e6),
      er: any_magnitude(edit rng, 1.0, 1e4),
      other: any_magnitude(edit rng, 0.001, 1e6),
      other_er: any_magnitude(edit rng, 1.0, 1e4),
      has_two_planes: rng.below(2) == 0,
    }

    gap: Micrometers = any_magnitude(edit rng, 0.001, 999_999.0)
    gaps: List<Micrometers> = [gap, gap + 0.001, any_magnitude(edit rng, 0.001, 1e6)]
    half: Ohms = any_magnitude(edit rng, 0.001, 5000.0)
    expect widths_by_gap(around, gaps, half, 1 + rng.below(100)).is_sorted()
  }
}
