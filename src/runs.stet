// Lists the runs that each table needs a row for. A run is one kind of trace, on one layer and in
// one region.
import ./stackup { Class, Layer, Micrometers, Ohms, Signal, Stackup }
import ./width_table { Key, Kind, Route }

// `at` is the position of the run's layer.
pub data Run {
  key: Key,
  at: Size,
  region: Text,
  target: Ohms,
  gap: Micrometers?,
  copper: Micrometers,
}

// Layers go from the top down, then classes in the file's order, then regions as the class lists
// them.
pub fn list(board: Stackup, kind: Kind) -> List<Run> {
  var runs = List<Run>()
  for at, layer in board.layers {
    :signal(signal) = layer else continue
    match kind {
      :widths => runs.push(own_run(at, signal))
      :classes => for class in board.classes { runs.append(class_runs(at, signal, class)) }
    }
  }

  runs
}

fn own_run(at: Size, signal: Signal) -> Run {
  Run {
    key: Key { layer: signal.name },
    at,
    region: signal.region,
    target: signal.target,
    gap: none,
    copper: signal.copper,
  }
}

fn class_runs(at: Size, signal: Signal, class: Class) -> List<Run> {
  if not class.layers.has(signal.name) { return [] }
  regions = class.regions else return [class_run(at, signal, class, signal.region)]
  regions.map(region => class_run(at, signal, class, region))
}

fn class_run(at: Size, signal: Signal, class: Class, region: Str) -> Run {
  Run {
    key: Key { layer: signal.name, route: Route { class: class.name, region } },
    at,
    region,
    target: class.target,
    gap: class.gap,
    copper: signal.copper,
  }
}
