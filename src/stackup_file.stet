// Reads a stackup file. README.md describes the format.
import ./stackup { Dielectric, Layer, Micrometers, Ohms, Permittivity, Plane, Signal, Stackup }
import ./stackup { Class, Thousandths }

pub const suffix = ".stackup"

pub data Invalid { line: Int, problem: Text }

// The `end` line is what tells a whole file from one that an editor is still writing.
pub fn parse(source: [u8]) -> Stackup {
  claim if succeeds {
    any line in source.utf8_lossy().trim_prefix("\u{feff}").lines() { is_end_line(line) }
  }

  claim if succeeds {
    has_distinct_names(result.layers) and is_insulated(result.layers) and result.has_room()
  }

  // Every layer that a class lists is a signal layer, so none of its rows is silently left out.
  claim if succeeds {
    every class in result.classes {
      every name in class.layers { has_signal(result.layers, name) }
    }
  }

  // Bytes that aren't UTF-8 do no harm in a comment, and are a mistake on their line elsewhere.
  text = source.utf8_lossy()
  var draft = Draft {}
  lines = text.trim_prefix("\u{feff}").lines()
  for index, line in lines {
    invariant if draft.has_ended {
      any done in lines[..index] { is_end_line(done) }
    }

    draft.add_line(line, index + 1) catch mistake {
      fail Invalid { line: index + 1, problem: mistake.problem }
    }
  }

  draft.finish(max(lines.size, 1))
}

spec fn is_end_line(line: Str) -> Bool { line.cut('#').0.word_list() == ["end"] }

spec fn has_signal(layers: [Layer], name: Str) -> Bool {
  any layer in layers { layer is :signal(signal) and signal.name == name }
}

spec fn name_of(layer: Layer) -> Text? {
  match layer {
    :signal(signal) => signal.name
    :plane(plane) => plane.name
    :dielectric(_) => none
  }
}

// Rows and references go by name, so two layers with one name would be taken for each other.
spec fn has_distinct_names(layers: [Layer]) -> Bool {
  every lower in 0..layers.size {
    every upper in 0..lower {
      name_of(layers[upper]) is none or name_of(layers[upper]) != name_of(layers[lower])
    }
  }
}

// No two copper layers touch. The formulas divide by the spacing to a plane, so it mustn't be 0.
spec fn is_insulated(layers: [Layer]) -> Bool {
  every at in 1..layers.size {
    layers[at - 1] is :dielectric(_) or layers[at] is :dielectric(_)
  }
}

// What's wrong with the line that's being read. `parse` adds its number, to make it an `Invalid`.
data Mistake { problem: Text }

// A layer or a class remembers its line, since some of its mistakes only show once the file has
// ended.
data Numbered<T> { line: Int, value: T }

spec fn values_of<T>(items: [Numbered<T>]) -> [T] { items.map(item => item.value) }

// This moves the values, where `map` would copy them.
fn without_numbers<T>(take items: List<Numbered<T>>) -> List<T> {
  claim identical(result, values_of(old items))

  var values = List<T>()
  values.reserve(items.size)
  for item in take items { values.push(take item.value) }
  values
}

type Draft {
  minimum_width: Micrometers? = none,
  minimum_gap: Micrometers? = none,
  regions: Set<Text> = Set(),
  copper_names: Set<Text> = Set(),
  layers: List<Numbered<Layer>> = [],
  classes: Map<Text, Numbered<Class>> = Map(),
  has_ended: Bool = false,
}
  claim has_distinct_names(values_of(@layers)) and is_insulated(values_of(@layers))
  claim every layer in @layers {
    if name_of(layer.value) is some(name) { @copper_names.has(name) }
  }

fn Draft.add_line(edit self, line: Str, number: Int) {
  claim if @has_ended { old @has_ended or is_end_line(line) }

  (content, comment) = line.cut('#')
  words = content.words().list()
  if words.is_empty() { return }
  if @has_ended { fail Mistake { problem: "only comments may follow `end`" } }

  // Or else ddr#1 and ddr#2 would both be read as ddr, with a comment.
  if comment is not none and last_name_kind(content) is some(kind) {
    fail Mistake { problem: "a {kind}'s name can't hold `#`, so put a space before a comment" }
  }

  match words {
    ["fabricator", ..] => @set_fabricator(words[1..])
    ["regions", _, ..] => for name in words[1..] { @regions.add(read_name(name)) }
    ["signal", name, ..] => @add_copper(name, :signal(@read_signal(name, words[2..])), number)
    ["plane", name, ..] => @add_copper(name, :plane(@read_plane(name, words[2..])), number)
    ["dielectric", ..] =>
      @layers.push(Numbered { line: number, value: :dielectric(read_dielectric(words[1..])) })
    ["class", name, ..] => @add_class(@read_class(name, words[2..]), number)
    ["end"] => @has_ended = true
    else => fail Mistake {
      problem: "expected fabricator, regions NAME, signal NAME, plane NAME, dielectric, class NAME or end",
    }
  }
}

// Says what kind of name the text's very last character is in, if it's in one. The name that a line
// gives to its own layer or class never ends it.
fn last_name_kind(content: Str) -> Str? {
  words = content.words().list()
  last = try words.last()
  if not content.ends_with(last) { return none }
  if words[0] == "regions" { return "region" }

  match last.cut('=') {
    ("region" | "regions" | "split", some(_)) => "region"
    ("layers", some(_)) => "layer"
    else => none
  }
}

// A line that's missing is reported at `last_line`.
fn Draft.finish(take self, last_line: Int) -> Stackup {
  claim if succeeds {
    old @has_ended and result.layers == values_of(old @layers) and result.has_room()
  }

  claim if succeeds {
    every class in result.classes {
      every name in class.layers { has_signal(result.layers, name) }
    }
  }

  if not @has_ended {
    fail Invalid { line: last_line, problem: "there's no `end` line, so the file may be cut short" }
  }

  minimum_width = @minimum_width
    else fail Invalid { line: last_line, problem: "there's no `fabricator` line" }

  // A class may come before its layers, and either may come before the `fabricator` line, so these
  // are only checked now.
  signals = signal_names(@layers)
  classes = @classes.values()
  for class in classes { check_class(class, signals, @minimum_gap) }
  check_limits(@layers, minimum_width)
  Stackup { minimum_width, layers: without_numbers(@layers), classes: without_numbers(classes) }
}

// No width could be both within such a limit and wide enough to make.
fn check_limits(layers: [Numbered<Layer>], minimum_width: Micrometers) {
  claim succeeds == Stackup { minimum_width, layers: values_of(layers) }.has_room()

  minimum = stackup.whole_minimum(minimum_width)
  for layer in layers {
    if layer.value is :signal(signal)
        and signal.limit is some(limit)
        and limit.units < minimum * 1000 {
      fail Invalid {
        line: layer.line,
        problem: "max_width_um is below the narrowest width that can be made, which is {minimum}",
      }
    }
  }
}

fn signal_names(layers: [Numbered<Layer>]) -> Set<Text> {
  claim every name in result { has_signal(values_of(layers), name) }

  Set.of(layers.filter_map(layer => if layer.value is :signal(signal) {
    signal.name
  } else {
    none
  }))
}

fn check_class(class: Numbered<Class>, signals: Set<Text>, minimum_gap: Micrometers?) {
  claim if succeeds {
    every name in class.value.layers { signals.has(name) }
  }

  for name in class.value.layers {
    if not signals.has(name) {
      fail Invalid { line: class.line, problem: "`{name}` isn't a signal layer" }
    }
  }

  if class.value.gap is some(gap) and minimum_gap is some(minimum) and gap < minimum {
    fail Invalid {
      line: class.line,
      problem: "gap_um is below min_gap_um, which is {stackup.as_text(minimum)}",
    }
  }
}

fn Draft.set_fabricator(edit self, words: [Str]) {
  if @minimum_width is not none { fail Mistake { problem: "there are two `fabricator` lines" } }
  fields = Fields.new(words, ["min_width_um", "min_gap_um"])
  @minimum_width = fields.length("min_width_um")
  @minimum_gap = fields.optional_length("min_gap_um")
}

fn Draft.add_copper(edit self, name: Str, take layer: Layer, number: Int) {
  proved require name_of(layer) == name

  if @copper_names.has(name) { fail Mistake { problem: "two layers are named {name}" } }
  if @layers.last() is some(previous) and previous.value is not :dielectric(_) {
    fail Mistake { problem: "{name} needs a dielectric between it and the copper above" }
  }

  @copper_names.add(name)
  @layers.push(Numbered { line: number, value: layer })
}

fn Draft.read_signal(self, name: Str, words: [Str]) -> Signal {
  fields = Fields.new(words, ["copper_um", "target_ohm", "region", "max_width_um"])
  Signal {
    name: read_name(name),
    copper: fields.length("copper_um"),
    target: fields.target(),
    region: @read_region(fields.text("region")),
    limit: fields.optional_length("max_width_um"),
  }
}

fn Draft.read_plane(self, name: Str, words: [Str]) -> Plane {
  fields = Fields.new(words, ["copper_um", "split"])
  var split_in = List<Text>()
  if fields.values.get("split") is some(regions) {
    for region in regions.split(',') { split_in.push(@read_region(region)) }
  }

  Plane { name: read_name(name), copper: fields.length("copper_um"), split_in }
}

fn Draft.add_class(edit self, take class: Class, number: Int) {
  name = class.name
  if @classes.has(name) { fail Mistake { problem: "two classes are named {name}" } }
  @classes[name] = Numbered { line: number, value: class }
}

fn Draft.read_class(self, name: Str, words: [Str]) -> Class {
  fields = Fields.new(words, ["target_ohm", "gap_um", "layers", "regions"])
  Class {
    name: read_name(name),
    target: fields.target(),
    gap: fields.optional_length("gap_um"),
    layers: fields.names("layers"),
    regions: if fields.values.has("regions") {
      fields.names("regions").keys().map(region => @read_region(region))
    } else {
      none
    },
  }
}

// Regions are declared because a misspelled one would make a split plane look unbroken.
fn Draft.read_region(self, name: Str) -> Text {
  if not @regions.has(name) {
    fail Mistake { problem: "the region `{name}` isn't in a `regions` line above" }
  }

  name
}

fn read_dielectric(words: [Str]) -> Dielectric {
  fields = Fields.new(words, ["thickness_um", "er"])
  Dielectric {
    thickness: fields.length("thickness_um"),
    er: Permittivity.of(fields.number("er"))
      else fail Mistake { problem: "er must be from 1 to 10000" },
  }
}

// A name goes into the table as it is, so it mustn't need quotes, or run as a spreadsheet's
// formula.
fn read_name(word: Str) -> Text {
  if word.contains("\u{fffd}") { fail Mistake { problem: "`{word}` isn't valid UTF-8" } }

  starts_well = word.get(0) is some(first) and first is not '+' | '-' | '@'
  if not starts_well or word.chars.any(c => c is ',' | '"' | '=' or c.is_unsafe_to_print()) {
    fail Mistake {
      problem: "`{word}` isn't a name, which can't start with + - @ or hold = or a comma or a quote",
    }
  }

  word
}

// The KEY=VALUE words of one line.
type Fields { values: Map<Text, Text> }

fn Fields.new(words: [Str], keys: [Str]) -> Fields {
  var values = Map<Text, Text>()
  for word in words {
    (key, some(value)) = word.cut('=') else fail Mistake { problem: "`{word}` isn't KEY=VALUE" }
    if not keys.has(key) {
      fail Mistake { problem: "`{key}` isn't one of {keys.join(", ")}" }
    }

    if values.has(key) { fail Mistake { problem: "{key} is given twice" } }
    values[key] = value
  }

  Fields { values }
}

fn Fields.text(self, key: Str) -> Text {
  @values.get(key) else fail Mistake { problem: "{key} is missing" }
}

fn Fields.number(self, key: Str) -> Thousandths {
  Thousandths.read(@text(key))
    else fail Mistake { problem: "{key} must be a number with at most 3 decimal places" }
}

fn Fields.length(self, key: Str) -> Micrometers {
  Micrometers.of(@number(key))
    else fail Mistake { problem: "{key} must be above 0 and at most 1000000" }
}

fn Fields.optional_length(self, key: Str) -> Micrometers? {
  if @values.has(key) { @length(key) } else { none }
}

fn Fields.target(self) -> Ohms {
  Ohms.of(@number("target_ohm"))
    else fail Mistake { problem: "target_ohm must be above 0 and at most 10000" }
}

// Reads a list such as TOP,IN1, and keeps its order.
fn Fields.names(self, key: Str) -> Set<Text> {
  list = @text(key)
  if list.is_empty() { fail Mistake { problem: "{key} is empty" } }

  var names = Set<Text>()
  for name in list.split(',') {
    if names.has(name) { fail Mistake { problem: "{key} has `{name}` twice" } }
    names.add(name)
  }

  names
}
