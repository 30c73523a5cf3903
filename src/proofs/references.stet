// Why a side depends only on the layers on the way to its plane, whichever way up the board is.
part of references

proof fn way_is_a_slice(layers: [Layer], at: Int, reference: Int?, direction: Direction) {
  require 0 <= at < layers.size
  require if reference is some(position) {
    0 <= position < layers.size and lies(position, direction, at, none)
  }

  spec start = if direction is :above { (reference else -1) + 1 } else { at + 1 }
  spec end = if direction is :above { at } else { reference else layers.size }
  claim on_the_way(layers, at, reference, direction) == layers[start..end]

  range_list_join(0, start, end)
  range_list_join(0, end, layers.size)
  prove range_list(0, start).filter(other => lies(other, direction, at, reference)).is_empty()
  prove range_list(end, layers.size)
    .filter(other => lies(other, direction, at, reference))
    .is_empty()
  prove range_list(start, end).filter(other => lies(other, direction, at, reference))
    == range_list(start, end)
}

// A side depends on nothing but its plane's name and the layers on the way to it. So no edit to the
// rest of the board changes it, even one that moves the trace up or down the list.
pub proof fn rest_of_board_is_ignored(
  was: [Layer],
  was_at: Size,
  was_region: Str,
  now: [Layer],
  now_at: Size,
  now_region: Str,
  direction: Direction,
) {
  require was_at < was.size, now_at < now.size
  require on_the_way(was, was_at, find_reference(was, was_at, was_region, direction), direction)
    == on_the_way(now, now_at, find_reference(now, now_at, now_region, direction), direction)

  spec earlier = side(was, was_at, was_region, direction)
  spec later = side(now, now_at, now_region, direction)
  claim if earlier.plane == later.plane { earlier == later }
}

// Listing the layers from the bottom up only swaps a trace's two sides.
pub proof fn turning_over_swaps_sides(layers: [Layer], at: Size, region: Str) {
  require at < layers.size

  spec turned = layers.reversed()
  spec turned_at = layers.size - 1 - at
  claim side(turned, turned_at, region, :above) == side(layers, at, region, :below)
  claim side(turned, turned_at, region, :below) == side(layers, at, region, :above)

  below_becomes_above(layers, turned, at, turned_at, region)
  below_becomes_above(turned, layers, turned_at, at, region)
}

proof fn below_becomes_above(
  layers: [Layer],
  turned: [Layer],
  at: Size,
  turned_at: Size,
  region: Str,
) {
  require identical(turned, layers.reversed()), at + turned_at == layers.size - 1
  claim side(turned, turned_at, region, :above) == side(layers, at, region, :below)

  // The same plane is chosen,
  spec reference = find_reference(layers, at, region, :below)
  spec turned_reference = find_reference(turned, turned_at, region, :above)
  prove every other in 0..layers.size { identical(turned[layers.size - 1 - other], layers[other]) }
  prove (turned_reference else -1) == layers.size - 1 - (reference else layers.size)

  // and the same layers are on the way to it, in the opposite order.
  spec way = on_the_way(layers, at, reference, :below)
  spec turned_way = on_the_way(turned, turned_at, turned_reference, :above)
  way_is_a_slice(layers, at, reference, :below)
  way_is_a_slice(turned, turned_at, turned_reference, :above)
  prove identical(turned_way, way.reversed())
  prove is_permutation(way, turned_way)
  permittivity.order_is_ignored(way, turned_way)
  permutation_sum(way, turned_way, layer => sheet_units(layer))
  permutation_sum(way, turned_way, layer => copper_units(layer))
}
