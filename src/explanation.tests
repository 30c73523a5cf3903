import ./samples { edited, five_layers, with_classes }
import ./stackup_file
import ./table_row { Kind }

// Returns why the first row is solved again when one stackup is saved over another.
fn why(before: Str, after: Str, kind: Kind = :widths) -> Text {
  rows = revision.revise(stackup_file.parse(before), kind, []).map(outcome => outcome.row)
  board = stackup_file.parse(after)
  explain(revision.revise(board, kind, rows)[0], board)
}

fn why_after(from: Str, to: Str) -> Text { why(five_layers, edited(from, to)) }

test "a spacing or a material is named by its side and its plane" {
  expect why_after("thickness_um=100", "thickness_um=112.5")
    == "spacing below to GND changed from 100 to 112.5 um"
  expect why_after("er=4.2", "er=3.66") == "er below to GND changed from 4.2 to 3.66"
}

test "a new split names the old plane, the new plane and the region" {
  expect why_after("GND", "GND split=cpu")
    == "plane below changed from GND to PWR (passing over GND, split in cpu); "
      + "spacing below to PWR changed from 100 to 636 um; er below to PWR changed from 4.2 to 4.365"
}

test "a mended split names the plane that's back" {
  expect why(edited("GND", "GND split=cpu"), five_layers)
    .starts_with("plane below changed from PWR to GND; ")
}

test "a lost reference names every plane that's split" {
  expect why(five_layers, edited("GND", "GND split=cpu").replace("PWR", "PWR split=cpu"))
    .starts_with("plane below changed from GND to none (passing over GND and PWR, split in cpu); ")
}

test "a new solder mask is a spacing to the surface" {
  expect why_after("signal TOP", "dielectric thickness_um=20 er=3.5\nsignal TOP")
    == "spacing above to the surface changed from 0 to 20 um; er above to the surface changed from 1 to 3.5"
}

test "the other causes are named too" {
  expect why_after("TOP copper_um=35 target_ohm=50", "TOP copper_um=18 target_ohm=45")
    == "target changed from 50 to 45 ohm; copper changed from 35 to 18 um"
  expect why_after("min_width_um=75", "min_width_um=200")
    == "fabricator's minimum is now 200 um, and the width was 173 um"
  expect why_after("TOP", "L1") == "no earlier row; plane above is none; plane below is GND"
}

test "a gap is named when it's changed, gained or lost" {
  pair = with_classes("class usb target_ohm=90 layers=TOP gap_um=150")
  single = pair.replace("gap_um=150", "")
  expect why(pair, pair.replace("gap_um=150", "gap_um=200.5"), :classes)
    == "gap changed from 150 to 200.5 um"
  expect why(single, pair, :classes) == "gap changed from none to 150 um"
  expect why(pair, single, :classes) == "gap changed from 150 um to none"
}

test "a class's row passes over the planes that are split in its own region" {
  before = with_classes("class ddr target_ohm=40 layers=TOP regions=rf")
  expect why(before, before.replace("GND", "GND split=rf"), :classes)
    .starts_with("plane below changed from GND to PWR (passing over GND, split in rf); ")
}

test "every cause has words" (cause: Cause) {
  board = stackup_file.parse(five_layers)
  expect not describe(cause, revision.revise(board, :widths, [])[0], board).is_empty()
}
