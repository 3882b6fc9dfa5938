import ./cave { Cave, Knob }
import ./geometry { Point, Segment, side }
import ./line { Line }
import ./rock { Outline }

pub fn point(x: Int, y: Int) -> Point { Point { x, y } }

// A solid rectangle.
pub fn block(left: Int, top: Int, right: Int, bottom: Int) -> Outline {
  [point(left, top), point(right, top), point(right, bottom), point(left, bottom)]
}

// A rectangle that's solid outside.
pub fn room(left: Int, top: Int, right: Int, bottom: Int) -> Outline {
  block(left, top, right, bottom).reversed()
}

// Spells out a path's way among some pillars, by the order in which it passes to the north of each.
// Passing one and coming straight back cancels out. Unlike a winding, this tells apart any two
// paths that can't be slid onto each other.
pub fn way_among(pillars: [Point], path: [Segment]) -> List<(Point, Bool)> {
  var word = List<(Point, Bool)>()
  for leg in path {
    is_eastward = leg.from.x < leg.to.x
    (west, east) = if is_eastward { (leg.from, leg.to) } else { (leg.to, leg.from) }
    passed = pillars
      .filter(pillar => west.x <= pillar.x < east.x and side(west, east, pillar) > 0)
      .sorted_by(pillar => (pillar.x, pillar.y))
    for pillar in if is_eastward { passed } else { passed.reversed() } {
      if word.last() == (pillar, not is_eastward) {
        _ = word.pop()
      } else {
        word.push((pillar, is_eastward))
      }
    }
  }

  word
}

// A hall of 20 by 10 meters, with these slots and pillars in it.
pub fn hall_with(slots: [Outline], pillars: [Outline], knobs: [Knob] = []) -> Cave {
  shores = [room(0, 0, 2000, 1000)] + pillars
  Cave(shores, [room(0, 0, 2000, 1000)] + slots, point(200, 500), point(1800, 500), knobs)
}

pub fn straight_line(cave: Cave) -> Line {
  var line = Line(cave.rock, cave.entrance)
  expect line.pay_out(cave.chamber)
  line
}
