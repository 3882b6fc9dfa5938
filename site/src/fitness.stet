// Whether a cave is fit to dive. The rules take all of this for granted, and a player's cave may
// have none of it.
import ./cave { Cave, Knob, reach }
import ./geometry { Point, Segment, are_apart, distance_squared, is_within, keep_distance, winding }
import ./rock { edges_of_all }

// These are in centimeters.
const shortest_span = 500
const knob_clearance = 10

pub type Flaw =
  | no_room_at_entrance
  | no_room_at_chamber
  | ends_too_close
  | no_room_at_knob(Int)
  | crossed_walls

pub data Fault { flaw: Flaw, at: Point }

// It spells out README.md's figures, so that no constant can drift.
pub spec fn is_fit(cave: Cave) -> Bool {
  opaque

  distance_squared(cave.entrance, cave.chamber) >= 500 * 500
    and has_room_at(cave, cave.entrance)
    and has_room_at(cave, cave.chamber)
    and (every knob in cave.knobs {
      has_room_at(cave, knob.perch)
        and distance_squared(knob.perch, knob.at) <= 125 * 125
        and every wall in cave.rock.walls {
          keep_distance(Segment { from: knob.perch, to: knob.at }, wall, 10)
        }
    })
    and crossing_in(cave) is none
}

pub fn fault_in(cave: Cave) -> Fault? {
  claim (result is none) == is_fit(cave)

  if not has_room_at(cave, cave.entrance) {
    return Fault { flaw: :no_room_at_entrance, at: cave.entrance }
  }

  if not has_room_at(cave, cave.chamber) {
    return Fault { flaw: :no_room_at_chamber, at: cave.chamber }
  }

  if distance_squared(cave.entrance, cave.chamber) < shortest_span * shortest_span {
    return Fault { flaw: :ends_too_close, at: cave.chamber }
  }

  if cave.knobs.find_where(knob => not can_be_tied(cave, knob)) is some(number) {
    return Fault { flaw: :no_room_at_knob(number), at: cave.knobs[number].at }
  }

  Fault { flaw: :crossed_walls, at: try crossing_in(cave) }
}

// To keep clear of every edge isn't enough, since she'd do that deep inside rock too.
fn has_room_at(cave: Cave, at: Point) -> Bool {
  cave.fits(at, at)
    and winding(cave.rock.walls, at) < 0
    and winding(edges_of_all(cave.ledges), at) < 0
}

fn can_be_tied(cave: Cave, knob: Knob) -> Bool {
  arm = Segment { from: knob.perch, to: knob.at }
  has_room_at(cave, knob.perch)
    and is_within(knob.perch, knob.at, reach)
    and cave.rock.walls.all(it => keep_distance(arm, it, knob_clearance))
}

// A place where two walls cross, so that it's not clear which side is rock.
fn crossing_in(cave: Cave) -> Point? {
  walls = cave.rock.walls
  for i, wall in walls {
    for other in walls[..i] {
      if not are_apart(wall, other) and wall.from != other.to and wall.to != other.from {
        return wall.from
      }
    }
  }

  none
}
