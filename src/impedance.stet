// The impedance of a single trace, by closed-form approximations. They take the width as a dual
// number, so each also gives its slope with respect to the width.
import math { pi, tau }
import extra/dual { Dual }
import ./references { Side }
import ./stackup { Micrometers, as_float }

pub type Sloped = Dual<F64, 1>

const free_space_ohms = 376.730313

data Slab { height: F64, er: F64 }

type Planes = one(substrate: Slab, cover: Slab) | two(near: Slab, far: Slab)

// All that a trace's impedance depends on, apart from its width. Lengths are in micrometers.
pub type CrossSection { copper: F64, planes: Planes }

// Returns none if there's no plane on either side, since such a trace has no defined impedance.
pub fn CrossSection.of(copper: Micrometers, above: Side, below: Side) -> CrossSection? {
  claim (result is none) == (above.plane is none and below.plane is none)

  planes: Planes = match (above.plane is not none, below.plane is not none) {
    (false, false) => return none
    (true, false) => :one(slab(above), slab(below))
    (false, true) => :one(slab(below), slab(above))
    (true, true) if above.spacing <= below.spacing => :two(slab(above), slab(below))
    (true, true) => :two(slab(below), slab(above))
  }

  CrossSection { copper: as_float(copper), planes }
}

fn slab(side: Side) -> Slab {
  Slab { height: as_float(side.spacing), er: as_float(side.er) }
}

// Returns the impedance in ohms as `v`, and its slope in ohms per micrometer as `d[0]`.
pub fn CrossSection.ohms(self, width: F64) -> Sloped {
  [variable] = Dual.variables([width])
  match @planes {
    :one(substrate, cover) => microstrip(variable, @copper, substrate, cover)
    :two(near, far) => stripline(variable, @copper, near, far)
  }
}

// Hammerstad and Jensen (1980), with a term of our own for the cover.
fn microstrip(width: Sloped, copper: F64, substrate: Slab, cover: Slab) -> Sloped {
  ratio = width / substrate.height
  widening = thickness_widening(ratio, copper / substrate.height)
  in_air = microstrip_in_air(ratio + widening)

  // The trace's sides are in the air, so its thickness counts for less in the substrate.
  substrate_ratio = ratio + widening * (0.5 + 0.5 / (substrate.er - 1.0).sqrt().cosh())
  correction = (in_air / microstrip_in_air(substrate_ratio)).powi(2)
  share = substrate_share(substrate_ratio, substrate.er)
  bare_er = (1.0 + share * (substrate.er - 1.0)) * correction
  buried_er = cover.er + share * correction * (substrate.er - cover.er)

  // This runs from a bare trace to a deeply buried one. The 4 was fitted to a field solver.
  exposure = 1.0 / (1.0 + 4.0 * cover.height / substrate.height)
  in_air / (buried_er + (bare_er - buried_er) * exposure).sqrt()
}

// The impedance of a thin trace in air, whose width is `ratio` times its height over one plane.
fn microstrip_in_air(ratio: Sloped) -> Sloped {
  fringe = 6.0 + (tau - 6.0) * (-(30.666 / ratio).pow(0.7528)).exp()

  // This is ln(fringe/ratio + sqrt(1 + narrowness)), rearranged to keep its digits for a wide
  // trace.
  narrowness = 4.0 / ratio.powi(2)
  free_space_ohms / tau * (fringe / ratio + narrowness / (1.0 + (1.0 + narrowness).sqrt())).log1p()
}

// How much wider a thin trace would have to be to match this one. All three are in units of height.
fn thickness_widening(ratio: Sloped, copper: F64) -> Sloped {
  copper / pi * (4.0 * F64(1).exp() / copper * (6.517 * ratio).sqrt().tanh().powi(2)).log1p()
}

// The share of a bare microstrip's field that's in its substrate.
fn substrate_share(ratio: Sloped, er: F64) -> Sloped {
  shape = 1.0
    + ((ratio.powi(4) + (ratio / 52.0).powi(2)) / (ratio.powi(4) + 0.432)).ln() / 49.0
    + (ratio / 18.1).powi(3).log1p() / 18.7
  material = 0.564 * ((er - 0.9) / (er + 3.0)).pow(0.053)
  0.5 + 0.5 * (-material * shape * (10.0 / ratio).log1p()).exp()
}

// The usual formula for an offset trace averages two centered ones. That's over 10% high when one
// plane is far off, as it is once a split plane has been passed over. So this one runs between the
// two known cases: a centered trace, and one with only its near plane. The 1.25 was fitted to a
// field solver.
fn stripline(width: Sloped, copper: F64, near: Slab, far: Slab) -> Sloped {
  ratio = width / near.height
  near_only = 1.0 / microstrip_in_air(ratio + thickness_widening(ratio, copper / near.height))
  both_near = 1.0 / centered_stripline_in_air(width, copper, near.height)
  admittance = near_only + (both_near - near_only) * (near.height / far.height).pow(1.25)

  // Each side's permittivity counts in proportion to that side's capacitance.
  both_far = 1.0 / centered_stripline_in_air(width, copper, far.height)
  er = (both_near * near.er + both_far * far.er) / (both_near + both_far)
  1.0 / (admittance * er.sqrt())
}

// Wheeler (1978), for a trace that's `height` from each plane.
fn centered_stripline_in_air(width: Sloped, copper: F64, height: F64) -> Sloped {
  gap = 2.0 * height + copper
  fill = copper / gap
  exponent = 6.0 * height / (3.0 * height + copper)
  edges = (fill / (2.0 - fill)).powi(2) + (0.0796 * fill / (width / gap + 1.1 * fill)).pow(exponent)
  effective_width = width + copper / pi * (1.0 - 0.5 * edges.ln())
  k = 16.0 / pi * height / effective_width
  free_space_ohms / (2.0 * tau) * (k / 2.0 * (k + (k * k + 6.27).sqrt())).log1p()
}
