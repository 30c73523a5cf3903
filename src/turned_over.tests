// A board's widths don't depend on which way up it's listed.
import ./solver { Solution }
import ./stackup { Micrometers, Permittivity, Stackup }
import ./stackup_file
import ./table_plan { Plan }
import ./table_row { Kind }

type Sheet = (Micrometers, Permittivity)

// One layer and its pair, with these sheets between it and its two planes.
fn stripline(above: Sheet, below: Sheet) -> Stackup {
  stackup_file.parse("""
    fabricator min_width_um=75
    regions r
    plane A copper_um=18
    dielectric thickness_um={above.0} er={above.1}
    signal S copper_um=18 target_ohm=45 region=r
    dielectric thickness_um={below.0} er={below.1}
    plane B copper_um=18
    class p target_ohm=90 gap_um=100 layers=S
    end
    """)
}

fn only_solution(board: Stackup, kind: Kind) -> Solution {
  Plan(board, kind, []).outcomes[0].row.entry.solution
}

test "a pair midway between unlike sheets gets the same row either way up" {
  (upright, turned) = (stripline((508, 2.2), (508, 4.4)), stripline((508, 4.4), (508, 2.2)))
  expect only_solution(upright, :classes) is :on_target(pair) and pair.width == 220
  expect only_solution(turned, :classes) == only_solution(upright, :classes)
  expect only_solution(each(upright, turned), :widths)
    == :on_target(solver.Trace { width: 688, ohms: 45.02 })
}

test "a pair that's just off midway goes by its nearer plane" {
  expect only_solution(stripline((508.001, 2.2), (508, 4.4)), :classes).trace()?.width == 238
  expect only_solution(stripline((508, 2.2), (508.001, 4.4)), :classes).trace()?.width == 220
}

test "a midway pair's row from an earlier table is kept, though it would now be solved otherwise" {
  earlier = "{table_row.header(:classes)}\nS,p,r,238,100,90.02,ok,90,18,A,508,4.4,B,508,2.2\n"
  expect Plan(stripline((508, 4.4), (508, 2.2)), :classes, earlier).text == earlier
}

// There are few choices, so that a trace is often midway between its planes.
type Choice = Int where 0 <= it <= 2

// A copper layer and the sheet above it. A signal is routed in `region`, and a plane is split
// there.
data Ply { is_plane: Bool, region: Choice, copper: Choice, sheet: Choice, er: Choice }

fn board_of(layer_lines: [Text], signals: [Text]) -> Stackup {
  stackup_file.parse("""
    fabricator min_width_um=75
    regions R0 R1 R2
    {layer_lines.join("\n")}
    class pair target_ohm=90 gap_um=100 layers={signals.join(",")} regions=R0,R1,R2
    class single target_ohm=40 layers={signals.join(",")} regions=R0,R1,R2
    end
    """)
}

fn solutions(board: Stackup, kind: Kind) -> Map<table_row.Key, Solution> {
  outcomes = Plan(board, kind, []).outcomes
  Map.of(outcomes, outcome => (outcome.run.key, outcome.row.entry.solution))
}

test "listing any board from the bottom up changes no width, impedance or status" (
  plies: [Ply; 6],
) {
  var lines = List<Text>(), signals = List<Text>()
  for at, ply in plies {
    (sheet, er) = ([100, 100, 508][ply.sheet], [2.2, 3.5, 4.4][ply.er])
    lines.push("dielectric thickness_um={sheet} er={er}")
    copper = "L{at} copper_um={[18, 35, 70][ply.copper]}"
    if ply.is_plane {
      lines.push("plane {copper} split=R{ply.region}")
    } else {
      lines.push("signal {copper} target_ohm=50 region=R{ply.region} max_width_um=600")
      signals.push("L{at}")
    }
  }

  if signals.is_empty() { return }
  kind = each(Kind.all)
  expect solutions(board_of(lines.reversed(), signals), kind)
    == solutions(board_of(lines, signals), kind)
}
