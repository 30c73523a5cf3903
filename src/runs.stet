// Lists the runs that each table needs a row for. A run is one kind of trace, on one layer and in
// one region.
import ./stackup { Class, Layer, Micrometers, Ohms, Signal, Stackup }
import ./table_row { Key, Kind, Route }

// `at` is the position of the run's layer.
pub data Run {
  key: Key,
  at: Size,
  region: Text,
  target: Ohms,
  gap: Micrometers?,
  copper: Micrometers,
}

// Layers go from the top down, then classes in the file's order, then regions as the class lists
// them.
pub fn list(board: Stackup, kind: Kind) -> List<Run> {
  claim every run in result { is_called_for(run, board, kind) }

  // None is left out or added, and they're in order.
  claim if kind is :widths {
    result.map(run => Int(run.at))
      == range_list(0, board.layers.size).filter(at => board.layers[at] is :signal(_))
  }

  claim if kind is :classes {
    result.map(run => run.key) == board.layers.flat_map(layer => class_keys(layer, board.classes))
  }

  var runs = List<Run>()
  for at, layer in board.layers {
    :signal(signal) = layer else continue
    match kind {
      :widths => runs.push(own_run(at, signal))
      :classes => runs.append(layer_runs(at, signal, board.classes))
    }
  }

  runs
}

// Whether the run is on the layer that it names, with the values that the stackup gives it.
spec fn is_called_for(run: Run, board: Stackup, kind: Kind) -> Bool {
  run.at < board.layers.size
    and board.layers[run.at] is :signal(signal)
    and run.key.layer == signal.name
    and run.copper == signal.copper
    and match kind {
      :widths => run.key.route is none
        and run.region == signal.region
        and run.target == signal.target
        and run.gap is none
      :classes => any class in board.classes { is_of_class(run, signal, class) }
    }
}

spec fn is_of_class(run: Run, signal: Signal, class: Class) -> Bool {
  run.key.route == Route { class: class.name, region: run.region }
    and run.target == class.target
    and run.gap == class.gap
    and regions_crossed(signal, class).has(run.region)
}

spec fn regions_crossed(signal: Signal, class: Class) -> [Text] {
  if not class.layers.has(signal.name) { return [] }
  if class.regions is some(listed) { listed } else { [signal.region] }
}

spec fn class_keys(layer: Layer, classes: [Class]) -> [Key] {
  :signal(signal) = layer else return []
  classes.flat_map(class => keys_of_class(signal, class))
}

spec fn keys_of_class(signal: Signal, class: Class) -> [Key] {
  regions_crossed(signal, class)
    .map(region => Key { layer: signal.name, route: Route { class: class.name, region } })
}

fn own_run(at: Size, signal: Signal) -> Run {
  Run {
    key: Key { layer: signal.name },
    at,
    region: signal.region,
    target: signal.target,
    gap: none,
    copper: signal.copper,
  }
}

fn layer_runs(at: Size, signal: Signal, classes: [Class]) -> List<Run> {
  claim result.map(run => run.key) == classes.flat_map(class => keys_of_class(signal, class))
  claim every run in result {
    run.at == at
      and run.key.layer == signal.name
      and run.copper == signal.copper
      and any class in classes { is_of_class(run, signal, class) }
  }

  var runs = List<Run>()
  for class in classes { runs.append(class_runs(at, signal, class)) }
  runs
}

fn class_runs(at: Size, signal: Signal, class: Class) -> List<Run> {
  claim result.map(run => run.key) == keys_of_class(signal, class)
  claim every run in result {
    run.at == at
      and run.key.layer == signal.name
      and run.copper == signal.copper
      and is_of_class(run, signal, class)
  }

  if not class.layers.has(signal.name) { return [] }
  regions = class.regions else return [class_run(at, signal, class, signal.region)]
  regions.map(region => class_run(at, signal, class, region))
}

fn class_run(at: Size, signal: Signal, class: Class, region: Str) -> Run {
  Run {
    key: Key { layer: signal.name, route: Route { class: class.name, region } },
    at,
    region,
    target: class.target,
    gap: class.gap,
    copper: signal.copper,
  }
}

pub proof fn classes_are_ignored(a: Stackup, b: Stackup) {
  require a.layers == b.layers
  claim list(a, :widths) == list(b, :widths)
}
