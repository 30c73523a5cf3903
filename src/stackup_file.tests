const sample = """
  # A two-layer board.
  fabricator min_width_um=88.9
  regions cpu rf

  signal TOP copper_um=17.5 target_ohm=50 region=cpu  # The order of the fields is free.
  dielectric er=4.2 thickness_um=100
  plane GND copper_um=35 split=cpu,rf
  end
  """

test "every kind of line is read" {
  board = parse(sample)
  expect board.minimum_width == 88.9 and stackup.whole_minimum(board.minimum_width) == 89
  expect board.layers == [
    Layer.signal(Signal { name: "TOP", region: "cpu", copper: 17.5, target: 50 }),
    Layer.dielectric(Dielectric { thickness: 100, er: 4.2 }),
    Layer.plane(Plane { name: "GND", copper: 35, split_in: ["cpu", "rf"] }),
  ]
}

test "a Windows editor's line endings and byte-order mark make no difference" {
  expect parse("\u{feff}" + sample.replace("\n", "\r\n")) == parse(sample)
}

test "bytes that aren't UTF-8 are passed over in a comment, and are a mistake anywhere else" {
  at = each(0..sample.size)
  line_start = sample[..at].cut_last('\n').1 else sample[..at]
  damaged = concat([sample[..at], [0xb5], sample[at..]])
  if line_start.has('#') {
    expect parse(damaged) == parse(sample)
  } else {
    expect parse(damaged) fails Invalid { .. }
  }
}

test "a name that isn't UTF-8 is reported with its line" {
  expect parse(sample.bytes.replace("GND", [0xb5, 'C'])) fails Invalid {
    line: 7,
    problem: "`\u{fffd}C` isn't valid UTF-8",
  }
}

test "a file that's cut short anywhere is refused" {
  expect parse(sample[..each(0..sample.size)]) fails Invalid { .. }
}

// Returns the complaint about the sample, once `from` is replaced with `to`.
fn complaint(from: Str, to: Str) -> Text {
  _ = parse(sample.replace(from, to)) catch e { return "{e.line}: {e.problem}" }
  "accepted"
}

test "a mistake in a line's fields is reported with its line" {
  expect complaint("er=4.2", "") == "6: er is missing"
  expect complaint("er=4.2", "er=4.2 er=3") == "6: er is given twice"
  expect complaint("er=4.2", "er 4.2") == "6: `er` isn't KEY=VALUE"
  expect complaint("split=", "splits=") == "7: `splits` isn't one of copper_um, split"
}

test "a number is checked against its range" {
  expect complaint("4.2", each("", "4,2", "4.2001", "nan", "99999999999999999999"))
    == "6: er must be a number with at most 3 decimal places"
  expect complaint("4.2", "0.999") == "6: er must be from 1 to 10000"
  expect complaint("=50", "=0") == "5: target_ohm must be above 0 and at most 10000"
}

test "a length has to be positive, and at most a meter" {
  expect complaint("=100", each("=0", "=-1", "=1000000.001"))
    == "6: thickness_um must be above 0 and at most 1000000"
}

test "a misspelled region is refused" {
  expect complaint("region=cpu", "region=CPU")
    == "5: the region `CPU` isn't in a `regions` line above"
  expect complaint("cpu,rf", "cpu,fr") == "7: the region `fr` isn't in a `regions` line above"
}

test "regions that differ only after a # aren't taken for one" {
  text = sample
    .replace("regions cpu rf", "regions rf ddr#1 ddr#2")
    .replace("region=cpu", "region=ddr#1")
    .replace("split=cpu,rf", "split=ddr#2")
  expect parse(text) fails Invalid { line: 3, .. }
}

type Place = signal_name | plane_name | region | split
type Symbol = Int where 0 <= it <= 7
type Spelling = List<Symbol> where it.size <= 4

test "a name is read whole or refused, wherever it stands" (place: Place, spelling: Spelling) {
  symbols = ["a", "1", "µ", ".", "#", ",", "=", "\""]
  name = "a" + spelling.map(symbol => symbols[symbol]).join("")
  signal: Text = if place is :signal_name { name } else { "TOP" }
  plane: Text = if place is :plane_name { name } else { "GND" }
  region: Text = if place is :region { name } else { "a" }
  split: Text = if place is :split { name } else { "a" }
  (declared, comment) = (each("", name), each("", " # why", "\t#why"))
  text = """
    fabricator min_width_um=75
    regions a {declared}{comment}
    signal {signal} copper_um=35 target_ohm=50 region={region}{comment}
    dielectric thickness_um=100 er=4.2#core
    plane {plane} copper_um=18 split={split}{comment}
    end
    """

  board = parse(text) catch _ {
    expect declared.is_empty() or spelling.any(symbol => symbol >= 4)
    return
  }

  expect board.layers[0] is :signal(top) and top.name == signal and top.region == region
  expect board.layers[2] is :plane(gnd) and gnd.name == plane and gnd.split_in.join(",") == split
}

test "a name that would break the table is refused" {
  expect complaint("GND", each("a,b", "\"a", "=1", "+3V3", "-a", "@a", "a\u{1b}"))
    .contains("isn't a name")
  expect complaint("GND", "In1.Cu/µC+3V3") == "accepted"
}

test "a file that isn't one whole board is refused" {
  expect complaint("GND", "TOP") == "7: two layers are named TOP"
  expect complaint("dielectric", "#") == "7: GND needs a dielectric between it and the copper above"
  expect complaint("fabricator", "#") == "8: there's no `fabricator` line"
  expect complaint("# A two", "fabricator min_width_um=1 #")
    == "2: there are two `fabricator` lines"
  expect complaint("end", "end\nregions io") == "9: only comments may follow `end`"
  expect complaint("plane", "plain").starts_with("7: expected fabricator")
}

const usb = "class usb target_ohm=90 gap_um=150 layers=TOP regions=rf,cpu"

test "a class may stand anywhere below its regions, and takes no room in the stack" {
  next = each("signal", "dielectric", "plane", "end")
  board = parse(sample.replace(next, "{usb}\nclass cpu layers=TOP target_ohm=40\n{next}"))
  expect board.layers == parse(sample).layers
  expect board.classes == [
    Class { name: "usb", target: 90, gap: 150, layers: Set.of(["TOP"]), regions: ["rf", "cpu"] },
    Class { name: "cpu", target: 40, gap: none, layers: Set.of(["TOP"]), regions: none },
  ]

  expect complaint("dielectric er=4.2 thickness_um=100", usb).starts_with("7: GND needs")
  expect complaint("# A two-layer board.", usb)
    == "1: the region `rf` isn't in a `regions` line above"
}

// Returns the complaint about a class on line 5, above its layer, once it has been edited.
fn class_complaint(from: Str, to: Str) -> Text {
  complaint("signal", "{usb.replace(from, to)}\nsignal")
}

test "a mistake in a class's fields is reported with the class's line" {
  expect class_complaint("target_ohm=90", "") == "5: target_ohm is missing"
  expect class_complaint("layers=TOP", "") == "5: layers is missing"
  expect class_complaint("=90", "=10000.001") == "5: target_ohm must be above 0 and at most 10000"
  expect class_complaint("=150", each("=0", "=1000000.001"))
    == "5: gap_um must be above 0 and at most 1000000"
  expect class_complaint("usb", each("a,b", "-a", "a=b")).contains("isn't a name")
  expect class_complaint("class", "class usb target_ohm=50 layers=TOP\nclass")
    == "6: two classes are named usb"
}

test "a class lists signal layers and known regions, at least one and each once" {
  name = each("GND", "top", "")
  expect class_complaint("TOP", "TOP,{name}") == "5: `{name}` isn't a signal layer"
  expect class_complaint("rf,", "io,") == "5: the region `io` isn't in a `regions` line above"
  expect class_complaint("TOP", "") == "5: layers is empty"
  expect class_complaint("rf,cpu", "") == "5: regions is empty"
  expect class_complaint("TOP", "TOP,TOP") == "5: layers has `TOP` twice"
  expect class_complaint("rf,cpu", "rf,cpu,rf") == "5: regions has `rf` twice"
}

test "a # that touches a name in a class's list is a mistake, and not a comment" {
  expect class_complaint("cpu", "cpu#2").starts_with("5: a region's name can't hold `#`")
  expect class_complaint("TOP", "TOP#2").starts_with("5: a layer's name can't hold `#`")
  expect class_complaint("cpu", "cpu #2") == "accepted"
}

test "a gap below the fabricator's minimum is the class's mistake, even if that's given later" {
  pair = "class usb target_ohm=90 gap_um=150 layers=TOP\nfabricator min_gap_um="
  expect complaint("fabricator", "{pair}150") == "accepted"
  expect complaint("fabricator", "{pair}150.001")
    == "2: gap_um is below min_gap_um, which is 150.001"
  expect complaint("fabricator", "{pair}0") == "3: min_gap_um must be above 0 and at most 1000000"
}

test "a file that's cut short above a class's layer is reported as cut short" {
  expect parse("regions cpu rf\n{usb}\n") fails Invalid {
    line: 2,
    problem: "there's no `end` line, so the file may be cut short",
  }
}

// Returns the complaint about a limit on the signal layer, which is on line 5.
fn limit_complaint(limit: Str) -> Text { complaint("TOP", "TOP max_width_um={limit}") }

test "a signal layer may have a width limit, which is a length like the others" {
  expect parse(sample.replace("TOP", "TOP max_width_um=394.9")).layers[0] is :signal(top)
    and top.limit == 394.9
  expect limit_complaint("1000000") == "accepted"
  expect limit_complaint(each("wide", "", "300.0001"))
    == "5: max_width_um must be a number with at most 3 decimal places"
  expect limit_complaint(each("0", "-300", "1000000.001"))
    == "5: max_width_um must be above 0 and at most 1000000"
}

test "no other line takes a width limit" {
  expect complaint("GND", "GND max_width_um=300").starts_with("7: `max_width_um` isn't one of")
  expect class_complaint("usb", "usb max_width_um=300")
    .starts_with("5: `max_width_um` isn't one of")
}

test "a limit has to leave room for a whole width that's no less than the minimum" {
  expect limit_complaint("89") == "accepted"
  expect limit_complaint(each("88.999", "88.9", "88", "0.5"))
    == "5: max_width_um is below the narrowest width that can be made, which is 89"
}

test "a limit below the minimum is its own layer's mistake, even if the minimum is given later" {
  text = """
    regions cpu
    signal TOP copper_um=35 target_ohm=50 region=cpu max_width_um=75
    dielectric thickness_um=100 er=4.2
    signal BOTTOM copper_um=35 target_ohm=50 region=cpu max_width_um=74
    fabricator min_width_um=75
    end
    """

  expect parse(text) fails Invalid { line: 4, .. }
}
