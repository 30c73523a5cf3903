// The impedance of a single trace or a pair, by closed-form approximations. They take the width as
// a dual number, so each also gives its slope with respect to the width.
import math { pi, tau }
import extra/dual { Dual }
import ./references { Side }
import ./stackup { Micrometers, as_float }

pub type Sloped = Dual<F64, 1>

const free_space_ohms = 376.730313

data Slab { height: F64, er: F64 }

type Planes = one(substrate: Slab, cover: Slab) | two(near: Slab, far: Slab)

// All that a trace's impedance depends on, apart from its width. Lengths are in micrometers. With a
// gap, the trace is one of a pair.
pub type CrossSection { copper: F64, planes: Planes, gap: F64? }

// Returns none if there's no plane on either side, since such a trace has no defined impedance.
pub fn CrossSection.of(
  copper: Micrometers,
  above: Side,
  below: Side,
  gap: Micrometers? = none,
) -> CrossSection? {
  claim (result is none) == (above.plane is none and below.plane is none)

  planes: Planes = match (above.plane is not none, below.plane is not none) {
    (false, false) => return none
    (true, false) => :one(slab(above), slab(below))
    (false, true) => :one(slab(below), slab(above))
    (true, true) if is_nearer(above, below) => :two(slab(above), slab(below))
    (true, true) => :two(slab(below), slab(above))
  }

  CrossSection { copper: as_float(copper), planes, gap: gap.map(length => as_float(length)) }
}

// Of two planes that are equally far, the one behind the lower permittivity counts as nearer.
fn is_nearer(side: Side, other: Side) -> Bool {
  (side.spacing, side.er) < (other.spacing, other.er)
}

// The formulas can't tell which way is up.
pub proof fn sides_can_be_swapped(copper: Micrometers, a: Side, b: Side, gap: Micrometers?) {
  claim identical(CrossSection.of(copper, a, b, gap), CrossSection.of(copper, b, a, gap))
}

fn slab(side: Side) -> Slab {
  Slab { height: as_float(side.spacing), er: as_float(side.er) }
}

// Returns the impedance in ohms as `v`, and its slope in ohms per micrometer as `d[0]`. A pair's
// is differential.
pub fn CrossSection.ohms(self, width: F64) -> Sloped {
  [variable] = Dual.variables([width])
  alone = match @planes {
    :one(substrate, cover) => microstrip(variable, @copper, substrate, cover)
    :two(near, far) => stripline(variable, @copper, near, far)
  }

  gap = @gap else return alone
  2.0 * alone / (1.0 + alone * coupling(variable, @copper, gap, @planes))
}

// Hammerstad and Jensen (1980), with a term of our own for the cover.
fn microstrip(width: Sloped, copper: F64, substrate: Slab, cover: Slab) -> Sloped {
  ratio = width / substrate.height
  widening = thickness_widening(ratio, copper / substrate.height)
  in_air = microstrip_in_air(ratio + widening)

  // The trace's sides are in the air, so its thickness counts for less in the substrate.
  substrate_ratio = ratio + widening * (0.5 + 0.5 / (substrate.er - 1.0).sqrt().cosh())
  correction = (in_air / microstrip_in_air(substrate_ratio)).powi(2)
  share = substrate_share(substrate_ratio, substrate.er)
  bare_er = (1.0 + share * (substrate.er - 1.0)) * correction
  buried_er = cover.er + share * correction * (substrate.er - cover.er)

  // This runs from a bare trace to a deeply buried one. The 4 was fitted to a field solver.
  exposure = 1.0 / (1.0 + 4.0 * cover.height / substrate.height)
  in_air / (buried_er + (bare_er - buried_er) * exposure).sqrt()
}

// The impedance of a thin trace in air, whose width is `ratio` times its height over one plane.
fn microstrip_in_air(ratio: Sloped) -> Sloped {
  fringe = 6.0 + (tau - 6.0) * (-(30.666 / ratio).pow(0.7528)).exp()

  // This is ln(fringe/ratio + sqrt(1 + narrowness)), rearranged to keep its digits for a wide
  // trace.
  narrowness = 4.0 / ratio.powi(2)
  free_space_ohms / tau * (fringe / ratio + narrowness / (1.0 + (1.0 + narrowness).sqrt())).log1p()
}

// How much wider a thin trace would have to be to match this one. All three are in units of height.
fn thickness_widening(ratio: Sloped, copper: F64) -> Sloped {
  copper / pi * (4.0 * F64(1).exp() / copper * (6.517 * ratio).sqrt().tanh().powi(2)).log1p()
}

// The share of a bare microstrip's field that's in its substrate.
fn substrate_share(ratio: Sloped, er: F64) -> Sloped {
  shape = 1.0
    + ((ratio.powi(4) + (ratio / 52.0).powi(2)) / (ratio.powi(4) + 0.432)).ln() / 49.0
    + (ratio / 18.1).powi(3).log1p() / 18.7
  material = 0.564 * ((er - 0.9) / (er + 3.0)).pow(0.053)
  0.5 + 0.5 * (-material * shape * (10.0 / ratio).log1p()).exp()
}

// The usual formula for an offset trace averages two centered ones. That's over 10% high when one
// plane is far off, as it is once a split plane has been passed over. So this one runs between the
// two known cases: a centered trace, and one with only its near plane. The 1.25 was fitted to a
// field solver.
fn stripline(width: Sloped, copper: F64, near: Slab, far: Slab) -> Sloped {
  ratio = width / near.height
  near_only = 1.0 / microstrip_in_air(ratio + thickness_widening(ratio, copper / near.height))
  both_near = 1.0 / centered_stripline_in_air(width, copper, near.height)
  admittance = near_only + (both_near - near_only) * (near.height / far.height).pow(1.25)

  // Each side's permittivity counts in proportion to that side's capacitance.
  both_far = 1.0 / centered_stripline_in_air(width, copper, far.height)
  er = (both_near * near.er + both_far * far.er) / (both_near + both_far)
  1.0 / (admittance * er.sqrt())
}

// Wheeler (1978), for a trace that's `height` from each plane.
fn centered_stripline_in_air(width: Sloped, copper: F64, height: F64) -> Sloped {
  gap = 2.0 * height + copper
  fill = copper / gap
  exponent = 6.0 * height / (3.0 * height + copper)
  edges = (fill / (2.0 - fill)).powi(2) + (0.0796 * fill / (width / gap + 1.1 * fill)).pow(exponent)
  effective_width = width + copper / pi * (1.0 - 0.5 * edges.ln())
  k = 16.0 / pi * height / effective_width
  free_space_ohms / (2.0 * tau) * (k / 2.0 * (k + (k * k + 6.27).sqrt())).log1p()
}

// The admittance, in siemens, that a trace gains from its partner's opposite voltage. That comes
// from the field across the gap: straight between the two edges, and arching through each side.
//
// No term is negative, rises with the gap or falls with the width. That's what keeps a pair no
// wider than a single trace, and no narrower for a wider gap, so keep it true. The constants were
// fitted to a field solver.
fn coupling(width: Sloped, copper: F64, gap: F64, planes: Planes) -> Sloped {
  (near, far) = match planes {
    :one(near, far) | :two(near, far) => (near, far)
  }

  // An arch reaches as far as the trace's size allows, unless the planes draw its field off first.
  size = 7.0 * width + 2.8 * copper
  near_arch = arch(softly_limited(size, 0.72 * near.height), gap)
  far_reach = softly_limited(size, 14.0 * near.height)
  edges = 2.0 * copper / gap
  fade = 1.0 / (1.0 + 0.28 * gap / (near.height + copper)).powi(2)

  // These are capacitances, in units of the permittivity of free space.
  (in_air, loaded, shielding) = match planes {
    :one(_, cover) => {
      // The cover fills the gap, and the inner part of the arch on its side.
      far_arch = arch(far_reach, gap)
      covered = edges + arch(softly_limited(far_reach, 8.0 * cover.height), gap)
      loaded = near.er * near_arch + far_arch + edges + (cover.er - 1.0) * covered
      (near_arch + far_arch + edges, loaded, 1.0)
    }
    :two(_, _) => {
      far_arch = arch(softly_limited(far_reach, 2.5 * far.height), gap)
      loaded = near.er * near_arch + far.er * far_arch + (near.er + far.er) / 2.0 * edges
      shielding = (-0.74 * gap / (near.height + copper + far.height)).exp()
      (near_arch + far_arch + edges, loaded, shielding)
    }
  }

  (in_air * loaded).sqrt() * (fade * shielding / free_space_ohms)
}

// The capacitance of the field that arches over the gap on one side, out to `reach`.
fn arch(reach: Sloped, gap: F64) -> Sloped { 0.555 * (reach / gap).log1p() }

// This is a little below the smaller of the two, and has no corner to upset Newton's method.
fn softly_limited(length: Sloped, limit: F64) -> Sloped { limit / (1.0 + limit / length) }
