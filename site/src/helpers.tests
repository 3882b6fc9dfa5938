import ./cave { Cave, Knob }
import ./geometry { Point, Segment, side }
import ./line { Line }
import ./rig { Rig }
import ./rock { Outline }
import ./steer { steer }

pub fn point(x: Int, y: Int) -> Point { Point { x, y } }

// A solid rectangle.
pub fn block(left: Int, top: Int, right: Int, bottom: Int) -> Outline {
  [point(left, top), point(right, top), point(right, bottom), point(left, bottom)]
}

// A rectangle that's solid outside.
pub fn room(left: Int, top: Int, right: Int, bottom: Int) -> Outline {
  block(left, top, right, bottom).reversed()
}

// Spells out a path's way among some pillars, by the order in which it passes to the north of each.
// Passing one and coming straight back cancels out. Unlike a winding, this tells apart any two
// paths that can't be slid onto each other.
pub fn way_among(pillars: [Point], path: [Segment]) -> List<(Point, Bool)> {
  var word = List<(Point, Bool)>()
  for leg in path {
    is_eastward = leg.from.x < leg.to.x
    (west, east) = if is_eastward { (leg.from, leg.to) } else { (leg.to, leg.from) }
    passed = pillars
      .filter(pillar => west.x <= pillar.x < east.x and side(west, east, pillar) > 0)
      .sorted_by(pillar => (pillar.x, pillar.y))
    for pillar in if is_eastward { passed } else { passed.reversed() } {
      if word.last() == (pillar, not is_eastward) {
        _ = word.pop()
      } else {
        word.push((pillar, is_eastward))
      }
    }
  }

  word
}

// Whether a corner of rock is inside the bend that a line makes at a peg, and so holds it.
pub fn is_held_by(corner: Point, from: Point, peg: Point, to: Point) -> Bool {
  turn = side(from, peg, to)
  turn * side(from, peg, corner) > 0 and turn * side(peg, to, corner) > 0
}

// A hall of 20 by 10 meters, with these slots and pillars in it.
pub fn hall_with(slots: [Outline], pillars: [Outline], knobs: [Knob] = []) -> Cave {
  shores = [room(0, 0, 2000, 1000)] + pillars
  Cave(shores, [room(0, 0, 2000, 1000)] + slots, point(200, 500), point(1800, 500), knobs)
}

pub fn straight_line(cave: Cave) -> Line {
  var line = Line(cave.rock, cave.entrance)
  expect line.pay_out(cave.chamber)
  line
}

// A slot hangs from the north wall across the direct way. Knob 0 is on the south wall opposite it,
// knobs 1 and 2 are on either side of that, and knob 3 is far off in the north.
pub const trap_hall = hall_with([block(800, 0, 1200, 700)], [], knobs: [
  Knob { at: point(1000, 980), perch: point(1000, 900) },
  Knob { at: point(1400, 980), perch: point(1400, 900) },
  Knob { at: point(600, 980), perch: point(600, 900) },
  Knob { at: point(500, 20), perch: point(500, 100) },
])

// A finished route round the slot, with two ties to spend.
pub fn rig_round_the_slot() -> Rig {
  var rig = Rig(Frozen.of(trap_hall), 2)
  for target in [point(600, 820), point(1400, 820), trap_hall.chamber] {
    expect steer(edit rig, target)
  }

  rig
}
