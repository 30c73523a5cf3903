import ./stackup { Dielectric, Micrometers, Plane }

fn sheet(thickness: Micrometers, er: Permittivity) -> Layer {
  :dielectric(Dielectric { thickness, er })
}

test "sheets count in series, and copper doesn't count" {
  copper = Layer.plane(Plane { name: "GND", copper: 35, split_in: [] })
  expect in_series([sheet(100, 2), copper, sheet(100, 6)]) == 3
  expect in_series([copper]) == 1 and in_series([]) == 1
}

test "one material has its own permittivity" (thicknesses: List<Micrometers>, er: Permittivity) {
  expect in_series([sheet(0.001, er)] + thicknesses.map(thickness => sheet(thickness, er))) == er
}

test "a great many of the thickest sheets don't overflow" {
  er: Permittivity = each(1, 10_000)
  expect in_series(List.filled(200_000, sheet(1_000_000, er))) == er
}
