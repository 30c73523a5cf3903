// A layer's width limit from end to end: both tables' rows, and the log.
import io
import system { FakeDisk, FakeLog }
import ./fake_folder { classes, lines_with, logged, save, save_expecting, widths, widths_path }
import ./samples { example, limited, split_example }

with Fs, Disk, FileInfo, FileControl = FakeDisk.new(), Log = FakeLog.new()

fn tables() -> Text { widths() + classes() }
fn has_row(start: Str) -> Bool { tables().contains("\n{start}") }

fn new_rows(before: Str) -> List<Text> {
  tables().lines().filter(line => not before.lines().has(line)).map(line => "{line}")
}

fn warning(fields: Str) -> Text {
  "warn: the target needs a trace above the layer's width limit {fields} file=\"a.stackup\""
}

test "a limit that every row fits changes neither table" {
  save(example)
  before = tables()
  save_expecting(limited(example, "TOP", "300"), "solved=0 kept=10")
  expect tables() == before and not logged("warn")
}

test "a split holds the limited layer's rows, in both tables, and no other layer's" {
  save(limited(example, "TOP", "300"))
  before = tables()
  save_expecting(limited(split_example, "TOP", "300"), "solved=4 kept=6")
  expect new_rows(before) == [
    "TOP,300,92.68,at_maximum,50,35,,20,3.5,PWR,635,4.247",
    "TOP,ddr,rf,300,,92.68,at_maximum,40,35,,20,3.5,PWR,635,4.247",
    "TOP,usb,rf,300,150,96.4,at_maximum,90,35,,20,3.5,PWR,635,4.247",
    "IN1,ddr,rf,689,,40,ok,40,17.5,,320,4.235,PWR,300,4.2",
  ]

  expect lines_with("warn") == [
    warning(`layer="TOP" impedance_ohm="92.68"`),
    warning(`layer="TOP" class="ddr" region="rf" impedance_ohm="92.68"`),
    warning(`layer="TOP" class="usb" region="rf" impedance_ohm="96.4"`),
  ]
}

test "held rows follow the limit, which is rounded down, until they fit or it's removed" {
  save(limited(split_example, "TOP", "300"))
  save_expecting(limited(split_example, "TOP", "300.999"), "solved=0 kept=10")
  save_expecting(limited(split_example, "TOP", "394.9"), "solved=3 kept=7")
  expect lines_with(`because="width limit is now 394 um, and the width was 300 um"`).size == 3
  expect has_row("TOP,394,84.06,at_maximum,") and has_row("TOP,ddr,rf,394,,84.06,at_maximum,")
  expect has_row("TOP,usb,rf,394,150,90.01,ok,")

  save_expecting(split_example, "solved=2 kept=8")
  expect lines_with(`because="width limit is now none, and the width was 394 um"`).size == 2
  expect has_row("TOP,1179,50,ok,") and has_row("TOP,ddr,rf,1699,,40.01,ok,")
}

test "a row with no reference has no width, whatever the limit" {
  held = limited(split_example, "TOP", "300")
  save(held)
  before = tables()
  bare = held.replace("split=cpu", "split=cpu,rf").replace("GND2", "GND2 split=rf")
  save_expecting(bare, "solved=4 kept=6")
  expect new_rows(before).map(row => copy row.cut_text(",no_reference,").0)
    == ["TOP,,", "TOP,ddr,rf,,,", "TOP,usb,rf,,150,", "IN1,ddr,rf,,,"]
  save_expecting(bare.replace("max_width_um=300", each("max_width_um=250", "")), "solved=0 kept=10")
}

test "a row that's just as wide as the limit is ok, and a held one is warned of at every save" {
  save(example)
  save_expecting(limited(example, "IN1", "299"), "solved=1 kept=9")
  expect lines_with(`because="width limit is now 299 um, and the width was 383 um"`).size == 1
  expect has_row("IN1,ddr,cpu,299,,45.62,at_maximum,") and has_row("IN1,ddr,rf,299,,40,ok,")
  warnings = [warning(`layer="IN1" class="ddr" region="cpu" impedance_ohm="45.62"`)]
  expect lines_with("warn") == warnings

  save_expecting(limited(example, "IN1", "299"), "solved=0 kept=10")
  expect lines_with("warn") == warnings

  save_expecting(limited(example, "IN1", "298"), "solved=2 kept=8")
  expect has_row("IN1,ddr,cpu,298,,45.69,at_maximum,")
    and has_row("IN1,ddr,rf,298,,40.08,at_maximum,")
}

test "a row that's too wide gets the limit as its width, for as long as there is one" {
  unreachable = example.replace("target_ohm=55", "target_ohm=0.01")
  save(unreachable)
  before = tables()
  expect has_row("BOTTOM,,,too_wide,")

  save_expecting(limited(unreachable, "BOTTOM", "500"), "solved=1 kept=9")
  expect has_row("BOTTOM,500,25.74,at_maximum,")
  expect lines_with(`because="width limit is now 500 um, and the row was too_wide"`).size == 1

  save_expecting(unreachable, "solved=1 kept=9")
  expect tables() == before
}

test "a mistake in a limit is reported with its line, and changes neither table" {
  save(example)
  before = tables()
  (start, limit, number) = each(
    ("signal TOP", "wide", 6),
    ("signal TOP", "1000001", 6),
    ("signal TOP", "74.999", 6),
    ("class usb", "300", 19),
    ("plane GND1", "300", 8),
  )

  // The split would have changed both.
  save(split_example.replace(start, "{start} max_width_um={limit}"))
  expect Log.lines is [line]
    and line.starts_with("error: the stackup has a mistake")
    and line.contains("line={number} ")
  expect tables() == before
}

test "a width that's edited by hand is only believed up to the limit" {
  save(limited(example, "TOP", "300"))
  solved = widths()
  io.save(widths_path, solved.replace("TOP,153,", "TOP,300,"))
  save_expecting(limited(example, "TOP", "300"), "solved=0 kept=10")

  io.save(widths_path, solved.replace("TOP,153,", "TOP,301,"))
  save_expecting(limited(example, "TOP", "300"), "solved=1 kept=9")
  expect widths() == solved
}

test "a held row that the minimum and the limit both move past has both as causes" {
  save(limited(split_example, "TOP", "300"))
  save(limited(split_example, "TOP", "400").replace("=75", "=350"))
  expect lines_with(
    `because="fabricator's minimum is now 350 um, and the width was 300 um; `
      + `width limit is now 400 um, and the width was 300 um"`
  ).size == 3
}
