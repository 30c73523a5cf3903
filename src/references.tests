import ./stackup_file

// GND is split in rf, and both planes are in io.
const two_splits = """
  fabricator min_width_um=75
  regions cpu rf io
  dielectric thickness_um=20 er=3.5
  signal TOP copper_um=35 target_ohm=50 region=cpu
  dielectric thickness_um=100 er=4
  plane GND copper_um=18 split=rf,io
  dielectric thickness_um=200 er=4
  signal IN1 copper_um=18 target_ohm=50 region=cpu
  dielectric thickness_um=300 er=3
  plane PWR copper_um=35 split=io
  dielectric thickness_um=300 er=6
  signal BOTTOM copper_um=35 target_ohm=50 region=cpu
  end
  """

const top = 1
const inner = 5
const bottom = 9

test "the nearest plane on each side is chosen" {
  layers = stackup_file.parse(two_splits).layers
  expect side(layers, inner, "cpu", :above) == Side { plane: "GND", spacing: 200, er: 4 }
  expect side(layers, inner, "cpu", :below) == Side { plane: "PWR", spacing: 300, er: 3 }
  expect passed_over(layers, inner, "cpu", each(Direction.all)).is_empty()
}

test "a split plane is passed over, and the copper on the way adds to the spacing" {
  layers = stackup_file.parse(two_splits).layers

  // 600 / (100/4 + 200/4 + 300/3) = 3.4286
  expect side(layers, top, "rf", :below) == Side { plane: "PWR", spacing: 636, er: 3.429 }
  expect passed_over(layers, top, "rf", :below) == ["GND"]
}

test "there's no reference if every plane on that side is split" {
  layers = stackup_file.parse(two_splits).layers
  expect side(layers, top, "io", :below) == Side { plane: none, spacing: 900, er: 4 }
  expect side(layers, bottom, "io", :above).plane is none
  expect passed_over(layers, bottom, "io", :above) == ["GND", "PWR"]
}

test "an outer layer is bare, or covered by its solder mask" {
  layers = stackup_file.parse(two_splits).layers
  expect side(layers, top, "cpu", :above) == Side { plane: none, spacing: 20, er: 3.5 }
  expect side(layers, bottom, "cpu", :below) == Side { plane: none, spacing: 0, er: 1 }
}

test "turning a board over swaps its sides" (layers: List<Layer>, region: Text) {
  flipped = layers.reversed()
  for at in 0..layers.size {
    upward = side(layers, at, region, :above)
    downward = side(flipped, layers.size - 1 - at, region, :below)
    expect upward == downward
  }
}
