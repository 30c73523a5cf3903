// TOP refers to GND, IN1 to GND and PWR, and BOTTOM to PWR.
pub const five_layers = """
  fabricator min_width_um=75
  regions cpu rf
  signal TOP copper_um=35 target_ohm=50 region=cpu
  dielectric thickness_um=100 er=4.2
  plane GND copper_um=18
  dielectric thickness_um=200 er=4.4
  signal IN1 copper_um=18 target_ohm=50 region=rf
  dielectric thickness_um=300 er=4.4
  plane PWR copper_um=35
  dielectric thickness_um=150 er=4.1
  signal BOTTOM copper_um=35 target_ohm=55 region=rf
  end
  """

// Returns the sample with one edit.
pub fn edited(from: Str, to: Str) -> Text {
  if not five_layers.contains(from) { panic("the sample has no {from}") }
  five_layers.replace(from, to)
}

pub fn with_classes(lines: Str) -> Text { edited("end", "{lines}\nend") }

// The board of the ticket on classes. PWR is split under IN1's own region.
pub const six_layers = """
  fabricator min_width_um=75
  regions cpu rf

  dielectric thickness_um=20 er=3.5  # solder mask
  signal TOP copper_um=35 target_ohm=50 region=rf
  dielectric thickness_um=100 er=4.1
  plane GND1 copper_um=17.5
  dielectric thickness_um=200 er=4.4
  signal IN1 copper_um=17.5 target_ohm=50 region=cpu
  dielectric thickness_um=300 er=4.2
  plane PWR copper_um=17.5 split=cpu
  dielectric thickness_um=700 er=4.4
  plane GND2 copper_um=17.5
  dielectric thickness_um=100 er=4.1
  signal BOTTOM copper_um=35 target_ohm=55 region=cpu
  end
  """

// The board in example/, which has ten rows.
pub const ten_rows = six_layers.replace(
  "end",
  """
    class ddr target_ohm=40 layers=IN1,TOP regions=cpu,rf
    class usb target_ohm=90 gap_um=150 layers=TOP,IN1,BOTTOM
    end
    """,
)
