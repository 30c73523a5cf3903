// The class table from end to end: its rows, its log, and trouble with its file.
import file_details
import io
import system { FakeDisk, FakeLog }
import ./fake_folder { classes, classes_path, lines_with, logged, save, save_expecting, widths }
import ./samples { example, split_example, without_classes }

with Fs, Disk, FileInfo, FileControl = FakeDisk.new(), Log = FakeLog.new()

const header = "layer,class,region,width_um,gap_um,impedance_ohm,status,target_ohm,copper_um,"
  + "plane_above,spacing_above_um,er_above,plane_below,spacing_below_um,er_below"

const with_no_class = without_classes(example)
const with_ddr = example.replace("class usb", "# ")

fn rows() -> List<Text> { classes().lines()[1..].map(line => "{line}") }
fn cell(row: Str, at: Size) -> Text { row.split(',').list()[at] }
fn names(row: Str) -> Text { row.split(',').list()[..3].join(",") }
fn width(row: Str) -> Int { cell(row, 3).to_int() else panic("the row has a width") }

// Saves a copy with no classes too, and checks that the width table is the same as that one's.
fn save_beside_plain(stackup: Str, counts: Str) {
  save(without_classes(stackup), "plain.stackup")
  save_expecting(stackup, counts)
  expect widths() == io.read_text("design/plain.widths.csv")
}

test "a board has no class table until it has a class" {
  save_beside_plain(with_no_class, "solved=3 kept=0")
  expect not io.exists(classes_path)

  save_beside_plain(with_ddr, "solved=4 kept=3")
  expect classes().lines() == [
    header,
    "TOP,ddr,cpu,235,,40,ok,40,35,,20,3.5,GND1,100,4.1",
    "TOP,ddr,rf,235,,40,ok,40,35,,20,3.5,GND1,100,4.1",
    "IN1,ddr,cpu,383,,40.01,ok,40,17.5,GND1,200,4.4,GND2,1017.5,4.338",
    "IN1,ddr,rf,299,,40,ok,40,17.5,GND1,200,4.4,PWR,300,4.2",
  ]

  expect Log.lines[1]
    == `info: solved layer="TOP" class="ddr" region="rf" width_um=235 because="no earlier row; `
      + `plane above is none; plane below is GND1" file="a.stackup"`
}

test "a pair's widths are near a field solver's, and swapping two classes only moves rows" {
  save(with_ddr)
  save_beside_plain(example, "solved=3 kept=7")
  before = rows()
  for (at, place, low, high) in [
    (2, "TOP,usb,rf", 113, 149),
    (5, "IN1,usb,cpu", 145, 197),
    (6, "BOTTOM,usb,cpu", 150, 186),
  ] {
    row = before[at]
    expect names(row) == place and low <= width(row) <= high
    expect cell(row, 4) == "150" and cell(row, 6) == "ok"
  }

  ddr = example.lines().first_where(line => line.starts_with("class ddr")) else panic("it has ddr")
  save_beside_plain(example.replace(ddr, "").replace("end", "{ddr}\nend"), "solved=0 kept=10")
  expect rows() == [2, 0, 1, 5, 3, 4, 6].map(at => before[at])
}

test "a split reaches the rows in its region, and those with no plane left lose their widths" {
  save(example)
  save_beside_plain(split_example, "solved=4 kept=6")
  expect lines_with("passing over GND1, split in rf").map(line => copy line.cut_text(" width_um").0)
    == [
      `info: solved layer="TOP"`,
      `info: solved layer="TOP" class="ddr" region="rf"`,
      `info: solved layer="TOP" class="usb" region="rf"`,
      `info: solved layer="IN1" class="ddr" region="rf"`,
    ]

  expect rows()[1] == "TOP,ddr,rf,1699,,40.01,ok,40,35,,20,3.5,PWR,635,4.247"
  expect rows()[4] == "IN1,ddr,rf,689,,40,ok,40,17.5,,320,4.235,PWR,300,4.2"

  save_beside_plain(
    split_example.replace("split=cpu", "split=cpu,rf").replace("GND2", "GND2 split=rf"),
    "solved=4 kept=6",
  )
  expect rows().filter_map(row => if row.cut_text(",no_reference") is (start, some(_)) {
    copy start
  } else {
    none
  }) == ["TOP,ddr,rf,,,", "TOP,usb,rf,,150,", "IN1,ddr,rf,,,"]

  for (layer, class) in [("TOP", "ddr"), ("TOP", "usb"), ("IN1", "ddr")] {
    expect lines_with(
      "warn: there's no unbroken plane on either side layer=\"{layer}\" class=\"{class}\" region=\"rf\""
    ).size == 1
  }
}

test "a wider gap widens just its own rows, and a class with no regions follows its layer's" {
  save(example)
  before = rows()
  wider = example.replace("gap_um=150", "gap_um=200")
  save_beside_plain(wider, "solved=3 kept=7")
  after = rows()
  expect [2, 5, 6].all(at => width(after[at]) > width(before[at]))
  expect lines_with(`because="gap changed from 150 to 200 um"`).size == 3

  save_beside_plain(
    wider.replace("target_ohm=50 region=cpu", "target_ohm=50 region=rf"),
    "solved=2 kept=8",
  )
  expect names(rows()[5]) == "IN1,usb,rf"
    and rows()[..5] == after[..5]
    and rows()[6..] == after[6..]
  expect lines_with(
    `dropping a row that no signal layer needs layer="IN1" class="usb" region="cpu"`
  ).size == 1
}

test "a higher minimum holds the class rows below it, and lowering it again restores them" {
  save(example)
  before = (widths(), classes())
  save_beside_plain(example.replace("=75", "=240"), "solved=7 kept=3")
  for row in rows() {
    is_held = not row.starts_with("IN1,ddr")
    expect (width(row) == 240) == is_held and (cell(row, 6) == "at_minimum") == is_held
    warning = "minimum layer=\"{cell(row, 0)}\" class=\"{cell(row, 1)}\" region=\"{cell(row, 2)}\" impedance_ohm="
    expect lines_with(warning).size == if is_held { 1 } else { 0 }
  }

  save_beside_plain(example, "solved=7 kept=3")
  expect (widths(), classes()) == before
}

test "a mistake on a class's line changes neither table" {
  save(example.replace("min_gap_um=100", ""))
  limited = example.replace("min_gap_um=100", "min_gap_um=150")
  save_beside_plain(limited, "solved=0 kept=10")
  before = (widths(), classes())
  (from, to) = each(
    ("min_gap_um=150", "min_gap_um=150.001"),
    (" gap_um=150", " gap_um=0"),
    ("layers=TOP,IN1,BOTTOM", "layers=GND1"),
    ("layers=TOP,IN1,BOTTOM", "layers=TOP,TOP"),
    ("class usb", "class usb regions=io"),
    ("class usb", "class ddr"),
  )

  // The thicker sheet would have changed both.
  save(limited.replace(from, to).replace("thickness_um=200", "thickness_um=210"))
  expect Log.lines is [line]
    and line.starts_with("error: the stackup has a mistake")
    and line.contains("line=19 ")
  expect (widths(), classes()) == before
}

test "with no classes left, only the header stays, as it was written" {
  save(example)
  (mark, ending) = (each("", "\u{feff}"), each("\n", "\r\n"))
  io.save(classes_path, mark + classes().replace("\n", ending))
  save_beside_plain(with_no_class, "solved=0 kept=3")
  expect classes() == "{mark}{header}{ending}" and lines_with("dropping a row").size == 7
}

test "someone else's file is only an error once there's a class, and doesn't stop the width table" {
  save(with_no_class)
  io.save(classes_path, "net,class\n")
  save_beside_plain(with_no_class, "solved=0 kept=3")

  save(with_ddr.replace("target_ohm=55", "target_ohm=40"))
  expect lines_with("error") is [line] and line.contains(`table="a.classes.csv"`)
  expect classes() == "net,class\n" and widths().contains("BOTTOM,260,")
  expect not logged("up to date")
}

test "a link or a folder in one table's place doesn't stop the other" {
  save(example)
  (blocked, free) = each(("widths", "classes"), ("classes", "widths"))
  io.rename("design/a.{blocked}.csv", "design/other")
  other = io.read("design/other")
  if each(false, true) {
    file_details.make_symlink("other", "design/a.{blocked}.csv")
  } else {
    io.make_folders("design/a.{blocked}.csv")
  }

  save(example.replace("thickness_um=200", "thickness_um=210"))
  expect lines_with("error") is [line] and line.contains("a.{blocked}.csv")
  expect io.read_text("design/a.{free}.csv").contains("GND1,210,")
    and io.read("design/other") == other
  expect not logged("up to date")
}

test "with no classes, an empty file, a link or a folder of that name is passed over silently" {
  save(example)
  io.rename(classes_path, "design/other")
  other = io.read("design/other")
  place = each("empty", "link", "folder")
  if place == "empty" { io.save(classes_path, "") }
  if place == "link" { file_details.make_symlink("other", classes_path) }
  if place == "folder" { io.make_folders(classes_path) }

  save_beside_plain(with_no_class, "solved=0 kept=3")
  expect Log.lines.size == 1 and io.read("design/other") == other
  if place == "empty" { expect classes() == "" }
}

test "a damaged class row is solved again, and one that's edited by hand is kept" {
  save(example)
  by_hand = classes().replace("TOP,ddr,rf,235,", "TOP,ddr,rf,0999,").replace("4.2\n", "4.2\r\n")
  io.save(classes_path, by_hand.bytes.replace("TOP,ddr,cpu", [0xb5]))
  save_beside_plain(example, "solved=1 kept=9")
  expect classes() == by_hand and lines_with(`isn't a row line=2 table="a.classes.csv"`).size == 1
}
