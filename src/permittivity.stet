// Stacked sheets act as capacitors in series, so their permittivity is their thickness divided by
// the thickness of air that has the same capacitance.
//
// This is worked out in whole numbers. With floats, a result that falls halfway between two
// thousandths would round up or down by how the sheets happened to be listed.
import ./stackup { Layer, Permittivity, Thousandths }

part proofs/permittivity

// 1/er is cut to a multiple of 1/scale, which keeps at least 11 digits of it.
const scale = 1_000_000_000_000_000_000

// A layer's thickness of dielectric, in thousandths of a micrometer.
pub spec fn sheet_units(layer: Layer) -> Int {
  if layer is :dielectric(sheet) { sheet.thickness.units } else { 0 }
}

pub spec data Fraction { top: Int, bottom: Int }

// The sum of thickness/er over the sheets, with no rounding.
pub spec fn exact_air(layers: [Layer]) -> Fraction {
  claim result.bottom > 0 and result.top >= 0

  last = layers.last() else return Fraction { top: 0, bottom: 1 }
  rest = exact_air(layers[..layers.size - 1])
  :dielectric(sheet) = last else return rest
  Fraction {
    top: rest.top * sheet.er.units + sheet.thickness.units * rest.bottom,
    bottom: rest.bottom * sheet.er.units,
  }
}

// Whether `er` is the exact value to the nearest thousandth. A value that's halfway is rounded up,
// and one that's up to 0.0000001 short of halfway may be too. With no sheets, there's only air.
pub spec fn is_series(er: Permittivity, layers: [Layer]) -> Bool {
  thickness = layers.sum(layer => sheet_units(layer))
  air = exact_air(layers)
  if thickness == 0 { return er == 1 }
  (10_000 * er.units - 5001) * air.top <= 10_000 * thickness * air.bottom
    and 10_000 * thickness * air.bottom < (10_000 * er.units + 5000) * air.top
}

pub fn in_series(layers: [Layer]) -> Permittivity {
  claim is_series(result, layers)
  claim result.units == rounded_units(layers)

  var thickness: i128 = 0, air: i128 = 0
  for at, layer in layers {
    invariant thickness == layers[..at].sum(each_layer => sheet_units(each_layer))
    invariant air == layers[..at].sum(each_layer => scaled_air(each_layer))

    :dielectric(sheet) = layer else continue
    thickness += sheet.thickness.units
    air += i128(sheet.thickness.units) * (scale / sheet.er.units)
  }

  proof rounding_is_close(layers)
  if thickness == 0 { return 1 }
  Thousandths.units(Int((2 * thickness * scale + air) / (2 * air)))
}

// Listing the same sheets in another order makes no difference.
pub proof fn order_is_ignored(a: [Layer], b: [Layer]) {
  require is_permutation(a, b)
  claim in_series(a) == in_series(b)

  // The result comes from two sums alone: the thickness of the sheets,
  permutation_sum(a, b, layer => sheet_units(layer))

  // and that of the air which they stand for.
  permutation_sum(a, b, layer => scaled_air(layer))
}

// Nor does listing one sheet as two thinner ones.
pub proof fn cutting_is_ignored(whole: [Layer], cut: [Layer], at: Size) {
  require at < whole.size, cut.size == whole.size + 1
  require cut[..at] == whole[..at], cut[at + 2..] == whole[at + 1..]
  require whole[at] is :dielectric(sheet)
    and cut[at] is :dielectric(upper)
    and cut[at + 1] is :dielectric(lower)
    and upper.er == sheet.er
    and lower.er == sheet.er
    and upper.thickness.units + lower.thickness.units == sheet.thickness.units
  claim in_series(whole) == in_series(cut)

  prove whole == whole[..at] + [whole[at]] + whole[at + 1..]
  prove cut == whole[..at] + [cut[at], cut[at + 1]] + whole[at + 1..]
  prove scaled_air(whole[at]) == scaled_air(cut[at]) + scaled_air(cut[at + 1])
  prove whole.sum(layer => sheet_units(layer)) == cut.sum(layer => sheet_units(layer))
}
