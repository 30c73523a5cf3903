// A board's layers, and the quantities that describe them.

pub type Thousandths = Decimal(3)

// These ranges are far wider than any board's. They keep the formulas finite.
pub type Micrometers = Thousandths where 0 < it <= 1_000_000
pub type Ohms = Thousandths where 0 < it <= 10_000
pub type Permittivity = Thousandths where 1 <= it <= 10_000

pub const one_meter = 1_000_000

// A trace's width, in whole micrometers.
pub type Width = Int where 1 <= it <= one_meter

// `limit` is the file's max_width_um: the widest trace that the layer has room for, in any class or
// region.
pub data Signal {
  name: Text,
  region: Text,
  copper: Micrometers,
  target: Ohms,
  limit: Micrometers? = none,
}

pub data Plane { name: Text, copper: Micrometers, split_in: List<Text> }
pub data Dielectric { thickness: Micrometers, er: Permittivity }
pub type Layer = signal(Signal) | plane(Plane) | dielectric(Dielectric)

// A net class. With a gap it's a differential pair, and its target is differential. With no
// `regions`, it runs in each layer's own region.
pub data Class {
  name: Text,
  target: Ohms,
  gap: Micrometers?,
  layers: Set<Text>,
  regions: List<Text>?,
}

// The layers go from the top of the board to the bottom, and the classes are in the file's order.
pub data Stackup { minimum_width: Micrometers, layers: List<Layer>, classes: List<Class> = [] }

pub fn Layer.thickness(self) -> Micrometers {
  match self {
    :signal(signal) => signal.copper
    :plane(plane) => plane.copper
    :dielectric(dielectric) => dielectric.thickness
  }
}

// The fabricator's minimum may be a fraction, as 3.5 mil is 88.9 micrometers.
pub fn whole_minimum(minimum: Micrometers) -> Width {
  claim (result - 1) * 1000 < minimum.units <= result * 1000

  minimum.units.ceil_div(1000)
}

// Whether every limit leaves room for a whole width that's no less than the minimum.
pub spec fn Stackup.has_room(self) -> Bool {
  every layer in @layers {
    if layer is :signal(signal) and signal.limit is some(limit) {
      limit.units / 1000 * 1000 >= @minimum_width.units
    }
  }
}

// The whole widths that a layer's traces may have: from the fabricator's minimum, up to the layer's
// limit if it has one.
pub data Bounds { minimum: Width, limit: Width? }

// Returns the bounds of the layer at `at`. Its limit is rounded down.
pub fn Stackup.bounds(self, at: Size) -> Bounds {
  require at < @layers.size
  proved require @has_room()
  claim result.minimum == whole_minimum(@minimum_width)
  claim if result.limit is some(width) { width >= result.minimum }
  claim if @layers[at] is :signal(signal) and signal.limit is some(limit) {
    result.limit is some(width) and width * 1000 <= limit.units < (width + 1) * 1000
  } else {
    result.limit is none
  }

  minimum = whole_minimum(@minimum_width)
  if @layers[at] is :signal(signal) and signal.limit is some(limit) {
    return Bounds { minimum, limit: limit.units / 1000 }
  }

  Bounds { minimum, limit: none }
}

pub fn as_float(number: Thousandths) -> F64 { F64(number.units) / 1000.0 }

pub fn as_text(number: Thousandths) -> Text { number.text().without_trailing_zeros() }
