// Why whole numbers come close enough to the exact permittivity.
part of permittivity

spec fn scaled_air(layer: Layer) -> Int {
  if layer is :dielectric(sheet) { sheet.thickness.units * (scale / sheet.er.units) } else { 0 }
}

spec fn rounded_units(layers: [Layer]) -> Int {
  thickness = layers.sum(layer => sheet_units(layer))
  air = layers.sum(layer => scaled_air(layer))
  if air <= 0 { 1000 } else { (2 * thickness * scale + air) / (2 * air) }
}

// Cutting 1/er loses less than 1 for each unit of thickness.
proof fn air_is_close(layers: [Layer]) {
  spec thickness = layers.sum(layer => sheet_units(layer))
  spec air = layers.sum(layer => scaled_air(layer))
  spec exact = exact_air(layers)
  claim thickness >= 0 and thickness * 100_000_000_000 <= air <= thickness * 1_000_000_000_000_000
  claim air * exact.bottom <= scale * exact.top <= (air + thickness) * exact.bottom

  if layers.last() is some(last) {
    spec rest = layers[..layers.size - 1]
    air_is_close(rest)
    if last is :dielectric(sheet) {
      one_more_sheet(
        rest.sum(layer => sheet_units(layer)),
        rest.sum(layer => scaled_air(layer)),
        exact_air(rest),
        sheet.thickness.units,
        sheet.er.units,
      )
    }
  }
}

proof fn one_more_sheet(thickness: Int, air: Int, exact: Fraction, added: Int, er: Int) {
  require exact.bottom > 0, added > 0, 1000 <= er <= 10_000_000
  require air * exact.bottom <= scale * exact.top <= (air + thickness) * exact.bottom

  spec inverse = scale / er
  claim added * 100_000_000_000 <= added * inverse <= added * 1_000_000_000_000_000
  claim (air + added * inverse) * (exact.bottom * er)
    <= scale * (exact.top * er + added * exact.bottom)
    <= (air + added * inverse + thickness + added) * (exact.bottom * er)

  prove inverse * er <= scale <= (inverse + 1) * er
}

proof fn rounding_is_close(layers: [Layer]) {
  spec thickness = layers.sum(layer => sheet_units(layer))
  spec air = layers.sum(layer => scaled_air(layer))
  spec exact = exact_air(layers)
  spec er = rounded_units(layers)
  claim (thickness == 0) == (air <= 0) and 1000 <= er <= 10_000_000
  claim if thickness != 0 {
    (10_000 * er - 5001) * exact.top <= 10_000 * thickness * exact.bottom
      and 10_000 * thickness * exact.bottom < (10_000 * er + 5000) * exact.top
  }

  air_is_close(layers)
  if thickness != 0 { quotient_is_close(thickness, air, exact, er) }
}

proof fn quotient_is_close(thickness: Int, air: Int, exact: Fraction, er: Int) {
  require thickness > 0, exact.bottom > 0
  require thickness * 100_000_000_000 <= air <= thickness * 1_000_000_000_000_000
  require air * exact.bottom <= scale * exact.top <= (air + thickness) * exact.bottom
  require er == (2 * thickness * scale + air) / (2 * air)
  claim 1000 <= er <= 10_000_000
  claim (10_000 * er - 5001) * exact.top <= 10_000 * thickness * exact.bottom
  claim 10_000 * thickness * exact.bottom < (10_000 * er + 5000) * exact.top

  prove (2 * er - 1) * air <= 2 * thickness * scale < (2 * er + 1) * air
  prove (2 * er + 1) * (air * exact.bottom) <= (2 * er + 1) * (scale * exact.top)
}
