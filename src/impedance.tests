import ./stackup { Permittivity, Thousandths }

const air = Side { plane: none, spacing: 0, er: 1 }

fn plane(spacing: Thousandths, er: Permittivity) -> Side { Side { plane: "GND", spacing, er } }
fn cover(spacing: Thousandths, er: Permittivity) -> Side { Side { plane: none, spacing, er } }

fn ohms(width: F64, copper: Micrometers, above: Side, below: Side) -> Sloped {
  section = CrossSection.of(copper, above, below) else panic("the test gives a plane")
  section.ohms(width)
}

fn is_within(percent: F64, actual: F64, expected: F64) -> Bool {
  (actual / expected - 1.0).abs() <= percent / 100.0
}

test "a thin trace in air matches the exact solutions" {
  // These come from conformal mapping, for a trace that's as wide as its height or its planes' gap.
  expect is_within(0.1, ohms(1000.0, 0.001, air, plane(1000, 1)).v, 126.42)
  expect is_within(0.5, ohms(1000.0, 0.001, plane(500, 1), plane(500, 1)).v, 65.35)
}

// The expected values in the next two tests come from a finite-difference field solver.
test "a trace with one plane matches a field solver, whether it's bare, masked or buried" {
  expect is_within(1.0, ohms(180.0, 35, air, plane(100, 4.2)).v, 48.59)
  expect is_within(1.0, ohms(2900.0, 35, air, plane(1600, 4.4)).v, 50.87)
  expect is_within(2.0, ohms(160.0, 35, cover(20, 3.5), plane(100, 4.2)).v, 47.91)
  expect is_within(2.0, ohms(130.0, 35, plane(100, 4.2), cover(1200, 4.5)).v, 46.86)
}

test "a trace with two planes matches a field solver, however far off center it is" {
  expect is_within(1.0, ohms(150.0, 18, plane(200, 4.2), plane(200, 4.2)).v, 51.87)
  expect is_within(1.0, ohms(110.0, 18, plane(100, 4.2), plane(300, 4.2)).v, 50.24)
  expect is_within(1.0, ohms(120.0, 35, plane(1200, 4.2), plane(100, 4.2)).v, 48.57)
  expect is_within(1.0, ohms(120.0, 18, plane(100, 3), plane(400, 4.5)).v, 53.55)
}

test "the slope matches a finite difference" {
  above = each(air, cover(20, 3.5), plane(400, 3.7))
  width = each(50.0, 200.0, 3000.0)
  rise = ohms(width + 0.01, 35, above, plane(100, 4.2)).v
    - ohms(width - 0.01, 35, above, plane(100, 4.2)).v
  expect is_within(0.01, ohms(width, 35, above, plane(100, 4.2)).d[0], rise / 0.02)
}

test "the impedance is positive and finite at the ends of every range" {
  extremes: List<Micrometers> = [0.001, 35, 1_000_000]
  above = Side {
    plane: each(none, some("GND")),
    spacing: each(0.001, 1_000_000),
    er: each(1, 10_000),
  }

  er: Permittivity = each(1, 10_000)
  for copper in extremes {
    for spacing in extremes {
      for width in [1.0, 100.0, 1e6] {
        expect 0.0 < ohms(width, copper, above, plane(spacing, er)).v < 1e4
      }
    }
  }
}

fn pair_ohms(
  width: F64,
  gap: Micrometers,
  copper: Micrometers,
  above: Side,
  below: Side,
) -> Sloped {
  section = CrossSection.of(copper, above, below, gap) else panic("the test gives a plane")
  section.ohms(width)
}

test "a thin pair in air, midway between two planes, matches the exact solution" {
  // These come from Cohn's conformal mapping.
  expect is_within(2.0, pair_ohms(500.0, 250, 0.001, plane(500, 1), plane(500, 1)).v, 167.05)
  expect is_within(2.0, pair_ohms(1000.0, 100, 0.001, plane(500, 1), plane(500, 1)).v, 101.38)
}

test "a pair matches a field solver, whether it's bare, masked or has one plane far off" {
  expect is_within(2.0, pair_ohms(167.0, 150, 35, air, plane(100, 4.1)).v, 90.0)
  expect is_within(2.0, pair_ohms(130.0, 150, 35, cover(20, 3.5), plane(100, 4.1)).v, 90.0)
  expect is_within(2.0, pair_ohms(169.0, 150, 17.5, plane(200, 4.4), plane(1017.5, 4.338)).v, 90.0)
}

test "a pair that's far apart is two single traces" {
  above = each(air, cover(20, 3.5), plane(400, 3.7))
  alone = ohms(150.0, 35, above, plane(100, 4.2)).v
  expect is_within(0.01, pair_ohms(150.0, 20_000, 35, above, plane(100, 4.2)).v, 2.0 * alone)
}

test "a pair's slope matches a finite difference" {
  above = each(air, cover(20, 3.5), plane(400, 3.7))
  width = each(50.0, 200.0, 3000.0)
  rise = pair_ohms(width + 0.01, 100, 35, above, plane(100, 4.2)).v
    - pair_ohms(width - 0.01, 100, 35, above, plane(100, 4.2)).v
  expect is_within(0.01, pair_ohms(width, 100, 35, above, plane(100, 4.2)).d[0], rise / 0.02)
}

test "at the ends of every range, a pair's impedance rises with its gap, to twice a single trace's" {
  extremes: List<Micrometers> = [0.001, 35, 1_000_000]
  above = Side {
    plane: each(none, some("GND")),
    spacing: each(0.001, 1_000_000),
    er: each(1, 10_000),
  }

  er: Permittivity = each(1, 10_000)
  for copper in extremes {
    for spacing in extremes {
      for width in [1.0, 100.0, 1e6] {
        below = plane(spacing, er)
        rising = extremes.map(gap => pair_ohms(width, gap, copper, above, below).v)
        expect 0.0
          < rising[0]
          <= rising[1]
          <= rising[2]
          <= 2.0 * ohms(width, copper, above, below).v
      }
    }
  }
}
