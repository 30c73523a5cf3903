// Chooses each signal layer's reference planes, and measures the dielectric around it.
import ./permittivity { is_series, sheet_units }
import ./stackup { Layer, Permittivity, Thousandths }

part proofs/references

pub type Direction = above | below

// What a trace sees on one side. With a plane, `spacing` reaches from the trace to that plane.
// Without one it's the trace's cover, which is all the dielectric out to the board's surface, and
// is 0 for a bare trace.
pub data Side { plane: Text?, spacing: Thousandths, er: Permittivity }

spec fn is_unbroken_plane(layer: Layer, region: Str) -> Bool {
  layer is :plane(plane) and every split in plane.split_in { split != region }
}

// Whether `other` is on that side of `at`, and with `limit`, also nearer to `at` than that is.
spec fn lies(other: Int, direction: Direction, at: Int, limit: Int?) -> Bool {
  match direction {
    :above => (limit else -1) < other < at
    :below => at < other and (limit is not some(end) or other < end)
  }
}

// Whether `chosen` is the position of the nearest plane on that side that isn't split in the
// region, or is none and there's no such plane.
pub spec fn is_nearest_unbroken(
  chosen: Size?,
  layers: [Layer],
  at: Int,
  region: Str,
  direction: Direction,
) -> Bool {
  is_usable = if chosen is some(position) {
    position < layers.size
      and lies(position, direction, at, none)
      and is_unbroken_plane(layers[position], region)
  } else {
    true
  }

  is_usable and every other in 0..layers.size {
    if lies(other, direction, at, chosen) { not is_unbroken_plane(layers[other], region) }
  }
}

// The layers on one side of `at`, as far as the reference or else the board's surface.
pub spec fn on_the_way(layers: [Layer], at: Int, reference: Int?, direction: Direction) -> [Layer] {
  range_list(0, layers.size)
    .filter(other => lies(other, direction, at, reference))
    .map(other => layers[other])
}

// A layer's thickness of copper, in thousandths of a micrometer.
spec fn copper_units(layer: Layer) -> Int {
  match layer {
    :signal(signal) => signal.copper.units
    :plane(plane) => plane.copper.units
    :dielectric(_) => 0
  }
}

fn can_be_reference(layer: Layer, region: Str) -> Bool {
  layer is :plane(plane) and not plane.split_in.has(region)
}

// Returns the position of the reference plane, for a trace in the layer at `at`.
pub fn find_reference(layers: [Layer], at: Size, region: Str, direction: Direction) -> Size? {
  require at < layers.size
  claim is_nearest_unbroken(result, layers, at, region, direction)

  match direction {
    :above => layers[..at].find_last_where(layer => can_be_reference(layer, region))
    :below => at + 1 + (try layers[at + 1..].find_where(layer => can_be_reference(layer, region)))
  }
}

// Returns the layers from `at` to its reference, or to the board's surface if it has none.
fn layers_between(layers: [Layer], at: Size, reference: Size?, direction: Direction) -> [Layer] {
  proved require at < layers.size
  proved require if reference is some(position) {
    position < layers.size and lies(position, direction, at, none)
  }

  claim result == on_the_way(layers, at, reference, direction)

  proof way_is_a_slice(layers, at, reference, direction)
  match direction {
    :above => layers[(reference.map(position => position + 1) else 0)..at]
    :below => layers[at + 1..(reference else layers.size)]
  }
}

pub fn side(layers: [Layer], at: Size, region: Str, direction: Direction) -> Side {
  require at < layers.size

  // The side names the plane that was chosen.
  claim match find_reference(layers, at, region, direction) {
    some(position) => layers[position] is :plane(plane) and result.plane == plane.name
    none => result.plane is none
  }

  // No trace is referred to a plane that's split under it.
  claim if result.plane is some(name) {
    any layer in layers {
      layer is :plane(plane) and plane.name == name and not plane.split_in.has(region)
    }
  }

  // The spacing is every sheet on the way, and the copper on the way too if it ends at a plane.
  spec way = on_the_way(layers, at, find_reference(layers, at, region, direction), direction)
  claim result.spacing.units
    == way.sum(layer => sheet_units(layer))
      + if result.plane is none { 0 } else { way.sum(layer => copper_units(layer)) }

  // The permittivity is that of the same sheets in series.
  claim is_series(result.er, way)

  reference = find_reference(layers, at, region, direction)
  between = layers_between(layers, at, reference, direction)
  er = permittivity.in_series(between)
  position = reference else return Side { plane: none, spacing: dielectric_thickness(between), er }
  :plane(plane) = layers[position] else panic("a reference is a plane")

  // Copper on the way is etched off beside the trace, and resin fills the gap that it leaves.
  Side { plane: plane.name, spacing: between.sum(layer => layer.thickness()), er }
}

fn dielectric_thickness(layers: [Layer]) -> Thousandths {
  layers.sum(layer => if layer is :dielectric(sheet) { sheet.thickness } else { 0 })
}

// Returns the names of the split planes that were passed over on one side, from the top down.
pub fn passed_over(layers: [Layer], at: Size, region: Str, direction: Direction) -> List<Text> {
  require at < layers.size

  // It names every plane on the way, and each of those is split in the region.
  spec way = on_the_way(layers, at, find_reference(layers, at, region, direction), direction)
  claim every layer in way {
    if layer is :plane(plane) { result.has(plane.name) and plane.split_in.has(region) }
  }

  claim every name in result {
    any layer in way { layer is :plane(plane) and plane.name == name }
  }

  between = layers_between(layers, at, find_reference(layers, at, region, direction), direction)
  between.filter_map(layer => if layer is :plane(plane) { plane.name } else { none })
}
