// TOP refers to GND, IN1 to GND and PWR, and BOTTOM to PWR.
pub const five_layers = """
  fabricator min_width_um=75
  regions cpu rf
  signal TOP copper_um=35 target_ohm=50 region=cpu
  dielectric thickness_um=100 er=4.2
  plane GND copper_um=18
  dielectric thickness_um=200 er=4.4
  signal IN1 copper_um=18 target_ohm=50 region=rf
  dielectric thickness_um=300 er=4.4
  plane PWR copper_um=35
  dielectric thickness_um=150 er=4.1
  signal BOTTOM copper_um=35 target_ohm=55 region=rf
  end
  """

// Returns the sample with one edit.
pub fn edited(from: Str, to: Str) -> Text {
  if not five_layers.contains(from) { panic("the sample has no {from}") }
  five_layers.replace(from, to)
}

pub fn with_classes(lines: Str) -> Text { edited("end", "{lines}\nend") }

// This has ten rows: three in the width table, and seven for its classes, ddr and usb. PWR is split
// under IN1's own region.
pub const example: Str = embed "../example/board.stackup"

// The split is under TOP's own region, and changes four rows.
pub const split_example = example.replace("plane GND1", "plane GND1 split=rf")

pub fn without_classes(stackup: Str) -> Text { stackup.replace("class ", "# ") }

pub fn limited(stackup: Str, layer: Str, limit: Str) -> Text {
  stackup.replace("signal {layer}", "signal {layer} max_width_um={limit}")
}
