import system { FakeDisk, FakeLog }
import ./fake_folder { logged, save, widths, widths_path }
import ./samples { edited, five_layers }
import ./stackup { Micrometers, Ohms, Permittivity }

with Fs, Disk, FileInfo, FileControl = FakeDisk.new(), Log = FakeLog.new()

test "a first table has a row for each signal layer" {
  save(five_layers)
  expect widths().lines() == [
    table_row.header(:widths),
    "TOP,173,49.93,ok,50,35,,0,1,GND,100,4.2",
    "IN1,189,50.03,ok,50,18,GND,200,4.4,PWR,300,4.4",
    "BOTTOM,229,55,ok,55,35,PWR,150,4.1,,0,1",
  ]
}

test "an edit rewrites one row, and the log says why" {
  save(five_layers)
  before = widths().lines().map(line => "{line}")
  save(edited("thickness_um=100", "thickness_um=120"))
  after = widths()
  expect after.lines()[1] != before[1] and after.lines()[2..].join("\n") == before[2..].join("\n")
  expect Log.lines == [
    `info: solved layer="TOP" width_um=211 because="spacing below to GND changed from 100 to 120 um" file="a.stackup"`,
    `info: the table is up to date solved=1 kept=2 file="a.stackup"`,
  ]
}

test "a long explanation is logged to its end" {
  save(five_layers)
  name = "G".repeat(2000)
  save(edited("GND", name).replace("TOP copper_um=35", "TOP copper_um=18"))
  expect logged("plane below changed from GND to {name}; copper changed from 35 to 18 um")
}

test "a long name is whole where its row is solved, and cut short in a warning" {
  name = "T".repeat(1001)
  save(edited("signal TOP", "signal {name} max_width_um=100"))
  expect logged("solved layer=\"{name}\" ") and logged("limit layer=\"{name[..1000]}...\" ")
}

test "a table that's already right isn't written" {
  save(five_layers)
  Fs.free_bytes = 0
  _ = run("design", "a.stackup")
  expect logged("solved=0 kept=3") and not logged("error")
}

test "each kept row keeps its own line ending, and a solved one takes the header's" {
  save(five_layers)
  (first, second, third, fourth) =
    (each("\n", "\r\n"), each("\n", "\r\n"), each("\n", "\r\n"), each("\n", "\r\n", ""))
  fresh = widths()
  lines = fresh.lines()
  kept = "{lines[2]}{third}{lines[3]}{fourth}"
  mixed = "{lines[0]}{first}{lines[1]}{second}{kept}"
  io.save(widths_path, mixed)
  save(five_layers)
  expect widths() == mixed

  save(edited("thickness_um=100", "thickness_um=120"))
  expect widths() == "{lines[0]}{first}TOP,211,49.98,ok,50,35,,0,1,GND,120,4.2{first}{kept}"
}

test "a mistake in the stackup leaves the table alone" {
  save(five_layers)
  before = widths()
  save(edited("er=4.1", "er=four"))
  expect widths() == before and logged("line=10 problem=\"er must be a number")
}

test "someone else's file is never overwritten" {
  other = concat([each("net,width\n".bytes, [0xff, 0xfe, 'l', 0])])
  io.make_folders("design")
  io.save(widths_path, other)
  save(five_layers)
  expect io.read(widths_path) == other and logged("another kind of file")
}

test "a damaged row is solved again, and a repeated one is dropped" {
  save(five_layers)
  before = widths()
  io.save(widths_path, before.replace("TOP,", "TOP,x") + "{before.lines()[2]}\n")
  save(five_layers)
  expect widths() == before
    and logged("isn't a row")
    and logged(`needs layer="IN1"`)
    and logged("solved=1 kept=2")
}

test "a table that a spreadsheet saved in Latin-1 still follows its stackup" {
  save(edited("IN1", "µC"))
  io.save(widths_path, widths().bytes.replace("µ", [0xb5]))
  save(edited("IN1", "µC").replace("thickness_um=100", "thickness_um=120"))
  expect logged("isn't a row line=3") and logged("solved=2 kept=1")
  expect widths().contains("TOP,211,") and widths().contains("µC,189,")
}

test "whatever bytes get into one row, the others are kept or solved as usual" (
  damage: List<u8>,
  position: u8,
) {
  save(five_layers)
  fresh = widths()
  lines = fresh.lines()
  at = position % (lines[2].size + 1)
  damaged = concat([lines[2][..at], damage, lines[2][at..]])
  by_hand = lines[3].replace("229", "230")
  io.save(widths_path, concat(["{lines[0]}\n{lines[1]}\n{by_hand}\n", damaged]))
  save(edited("thickness_um=100", "thickness_um=120"))

  updated = widths()
  expect updated.lines() is [_, top, inner, bottom]
    and top.starts_with("TOP,211,")
    and inner.starts_with("IN1,")
    and bottom == by_hand
}

test "a row that denies its own plane is solved again, with no false warning" {
  save(five_layers)
  before = widths()
  io.save(widths_path, before.replace("TOP,173,49.93,ok", "TOP,,,no_reference"))
  save(five_layers)
  expect widths() == before and logged("isn't a row line=2") and not logged("no unbroken plane")
}

test "a width that's typed in for a layer with no plane doesn't hide the warning" {
  save(edited("plane", "# "))
  before = widths()
  io.save(widths_path, before.replace(",,,no_reference", ",150,50,ok"))
  save(edited("plane", "# "))
  expect widths() == before and logged("no unbroken plane")
}

test "a removed layer loses its row" {
  save(five_layers)
  save(edited("signal BOTTOM", "# "))
  expect not widths().contains("BOTTOM")
    and logged("no signal layer needs")
    and logged("solved=0 kept=2")
}

test "a layer that can't meet its target gets a warning at every save" {
  (from, to, warning) = each(
    ("min_width_um=75", "min_width_um=200", "below the fabricator's minimum"),
    ("target_ohm=55", "target_ohm=0.001", "over a meter wide"),
    ("plane", "# ", "no unbroken plane"),
  )

  save(edited(from, to))
  expect logged(warning)
  save(edited(from, to))
  expect logged(warning) and logged("solved=0 kept=3")
}

// A panic on any one board would stop the watcher for all of them.
test "any name is either refused or gets a table that's then kept" (name: Text) {
  save(edited(each("TOP", "GND", "cpu"), name))
  if Log.lines[0].starts_with("error: the stackup has a mistake") { return }

  before = widths()
  Log.lines.clear()
  _ = run("design", "a.stackup")
  expect widths() == before
  expect Log.lines == [`info: the table is up to date solved=0 kept=3 file="a.stackup"`]
}

data Ply { copper: Micrometers, target: Ohms?, thickness: Micrometers, er: Permittivity }

test "any numbers in range get a table that's then kept" (minimum: Micrometers, plies: List<Ply>) {
  var text = "fabricator min_width_um={minimum}\nregions all\n"
  for at, ply in plies {
    text.add(
      if ply.target is some(target) {
        "signal L{at} copper_um={ply.copper} target_ohm={target} region=all\n"
      } else {
        "plane L{at} copper_um={ply.copper}\n"
      }
    )

    text.add("dielectric thickness_um={ply.thickness} er={ply.er}\n")
  }

  signals = plies.count(ply => ply.target is not none)
  save("{text}end")
  expect logged("solved={signals} kept=0")
  before = widths()
  save("{text}end")
  expect widths() == before and logged("solved=0 kept={signals}")
}

test "any limit is either below the minimum, or gets a row within both that's then kept" (
  minimum: Micrometers,
  limit: Micrometers,
  target: Ohms,
) {
  text = edited("target_ohm=50 region=cpu", "target_ohm={target} region=cpu max_width_um={limit}")
    .replace("min_width_um=75", "min_width_um={minimum}")
  save(text)
  if limit.units / 1000 * 1000 < minimum.units {
    expect logged("max_width_um is below") and not io.exists(widths_path)
    return
  }

  before = widths()
  expect before.lines()[1].split(',').list()[1].to_int() is some(width)
    and minimum.units <= width * 1000 <= limit.units
  save(text)
  expect widths() == before and logged("solved=0 kept=3")
}

test "a stackup that's gone leaves its table, and isn't an error" {
  save(five_layers)
  before = widths()
  io.remove("design/a.stackup")
  expect run("design", "a.stackup") == :finished and widths() == before and not logged("error")
}

test "a power cut during a save leaves the old table or the new one" {
  save(edited("er=4.1", "er=3.7"))
  newer = widths()
  save(five_layers)
  older = widths()
  io.save("design/a.stackup", edited("er=4.1", "er=3.7"))

  Disk.power_loss_after = each(0..10)
  _ = run("design", "a.stackup")
  Disk.restart(each(0..10))
  expect widths() == older or widths() == newer

  _ = run("design", "a.stackup")
  expect widths() == newer
}

test "any name of a class or its region is either refused or gets rows that are then kept" (
  name: Text,
) {
  class = samples.with_classes("class usb target_ohm=90 gap_um=150 layers=TOP regions=cpu")
  save(class.replace(each("usb", "cpu"), name))
  if Log.lines[0].starts_with("error: the stackup has a mistake") { return }

  Log.lines.clear()
  _ = run("design", "a.stackup")
  expect Log.lines == [`info: the table is up to date solved=0 kept=4 file="a.stackup"`]
}

test "any class's numbers in range get rows that are then kept" (
  ply: Ply,
  target: Ohms,
  gap: Micrometers?,
) {
  gap_field = if gap is some(length) { "gap_um={length}" } else { "" }
  text = samples.with_classes("class a target_ohm={target} {gap_field} layers=TOP,IN1")
    .replace("thickness_um=200 er=4.4", "thickness_um={ply.thickness} er={ply.er}")
    .replace("copper_um=35", "copper_um={ply.copper}")
  save(text)
  expect logged("solved=5 kept=0")
  save(text)
  expect logged("solved=0 kept=5")
}
