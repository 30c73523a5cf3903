import ./samples { five_layers, with_classes }
import ./stackup_file

const two_classes = with_classes("""
  class usb target_ohm=90 gap_um=150 layers=BOTTOM,TOP
  class ddr target_ohm=40 layers=IN1,TOP regions=rf,cpu
  """)

test "class runs go by layer, then by class, then by region, which is the layer's own by default" {
  runs = list(stackup_file.parse(two_classes), :classes)
  expect runs.map(run => "{run.key.layer} {run.key.route?.class else ""} {run.region}")
    == ["TOP usb cpu", "TOP ddr rf", "TOP ddr cpu", "IN1 ddr rf", "IN1 ddr cpu", "BOTTOM usb rf"]
}

test "a class run has its class's target and gap, and its layer's copper" {
  expect list(stackup_file.parse(two_classes), :classes).last() == Run {
    key: Key { layer: "BOTTOM", route: Route { class: "usb", region: "rf" } },
    at: 8,
    region: "rf",
    target: 90,
    gap: 150,
    copper: 35,
  }
}

test "the width table has a run for each signal layer, whatever the classes" {
  runs = list(stackup_file.parse(each(five_layers, two_classes)), :widths)
  expect runs.map(run => "{run.key.layer} {run.region}") == ["TOP cpu", "IN1 rf", "BOTTOM rf"]
}
