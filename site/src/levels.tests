import ./carve { carve }
import ./cave { Cave, reach }
import ./geometry { Point, Segment, are_apart, is_within, keep_distance, winding }
import ./grope { grope }
import ./helpers { point }
import ./laying { Laying }
import ./rig { Rig }
import ./rock { edges_of }
import ./steer { steer }

// A route that makes par in each cave, in decimeters.
const routes: List<List<(Int, Int)>> = [[(62, 114), (96, 76), (142, 42), (190, 76), (222, 114)]]

fn is_inside(edges: [Segment], at: Point) -> Bool { winding(edges, at) != 0 }

// The proofs take for granted that the line starts in water and the diver in open water.
test "each cave's ends and perches are in open water, and its knobs are in reach" {
  cave = carve(levels[each(0..levels.size)].sketch)
  ledges = cave.ledges.flat_map(ledge => edges_of(ledge))
  for at in [cave.entrance, cave.chamber] + cave.knobs.map(knob => knob.perch) {
    expect is_inside(cave.rock.walls, at) and is_inside(ledges, at) and cave.fits(at, at)
  }

  for knob in cave.knobs {
    arm = Segment { from: knob.perch, to: knob.at }
    expect is_within(knob.perch, knob.at, reach)
    expect cave.rock.walls.all(wall => keep_distance(arm, wall, 10))
  }
}

test "no cave's walls cross, and a line can run from each peg to the next" {
  rock = carve(levels[each(0..levels.size)].sketch).rock
  for i, wall in rock.walls {
    for other in rock.walls[..i] {
      expect are_apart(wall, other) or wall.from == other.to or wall.to == other.from
    }

    pegs = rock.pegs.filter(peg => peg.corner == wall.from or peg.corner == wall.to)
    expect pegs.size == 2 and rock.is_clear(Segment { from: pegs[0].at, to: pegs[1].at })
  }
}

fn rig_along(cave: Cave, route: [(Int, Int)]) -> Rig {
  var rig = Rig(Frozen.of(cave), cave.knobs.size)
  for (x, y) in route { expect steer(edit rig, point(x * 10, y * 10)) }
  expect steer(edit rig, cave.chamber) and rig.is_complete()
  rig
}

fn gets_out(rig: Rig) -> Bool {
  var laying = Laying(rig)
  laying.finish()
  grope(rig.cave, laying.line) is :out(_)
}

// Each way to get out by tying this many more knobs.
fn solutions(rig: Rig, more: Int, first_knob: Int = 0) -> List<List<Int>> {
  if more == 0 {
    return if gets_out(rig) { [rig.ties] } else { [] }
  }

  var found = List<List<Int>>()
  for knob in first_knob..rig.cave.knobs.size {
    var tied = copy rig
    tied.tie(knob) catch _ { continue }
    found.append(solutions(tied, more - 1, first_knob: knob + 1))
  }

  found
}

test "each cave can be done in par, and by that route in no fewer" {
  set_time_limit(120s)
  number = each(0..levels.size)
  level = levels[number]
  rig = rig_along(carve(level.sketch), routes[number])
  expect level.par <= level.ties and not solutions(rig, level.par).is_empty()
  for fewer in 0..level.par { expect solutions(rig, fewer).is_empty() }
}
