// What counts as getting out. grope.stet searches for a way, and only this file can accept one.
import ./cave { Cave, reach }
import ./geometry { Point, Segment, are_apart, keep_distance }
import ./line { Line }

// Each leg of the line is divided into equal parts, about a hand's move long.
const part_length = 20

// Where the diver's body is, while her hand slides along one part of one leg.
pub data Hold { body: Point, leg: Int, part: Int }

// A way from the far end of a line back to its start. The only way to get one is `WayOut.check`.
pub type WayOut { pub readonly holds: List<Hold> }

// The rule of the return. It spells out README.md's figures, so that no constant can drift.
pub spec fn leads_out(cave: Cave, line: Line, holds: [Hold]) -> Bool {
  opaque

  not holds.is_empty()
    and is_at_far_end(line, holds[0])
    and (holds[holds.size - 1].leg, holds[holds.size - 1].part) == (0, 0)
    and (every hold in holds { has_hold(cave, line, hold) })
    and every i in 1..holds.size {
      never_lets_go(line, holds[i - 1], holds[i]) and has_room(cave, holds[i - 1], holds[i])
    }
}

spec fn is_at_far_end(line: Line, hold: Hold) -> Bool {
  hold.body == line.end and hold.leg == line.legs.size - 1 and is_last_part(line, hold)
}

spec fn is_last_part(line: Line, hold: Hold) -> Bool {
  0 <= hold.leg < line.legs.size and hold.part == parts_of(line.legs[hold.leg]) - 1
}

// She reaches a real part of the line, and her arm touches no rock on its way there.
spec fn has_hold(cave: Cave, line: Line, hold: Hold) -> Bool {
  is_on(line, hold)
    and reaches(hold.body, line.legs[hold.leg], hold.part)
    and every wall in cave.rock.walls {
      are_apart(Segment { from: hold.body, to: hold.hand(line) }, wall)
    }
}

spec fn is_on(line: Line, hold: Hold) -> Bool {
  0 <= hold.leg < line.legs.size and 0 <= hold.part < parts_of(line.legs[hold.leg])
}

// Her hand stays on its part, or else her body stays still while it slides to the very next one.
spec fn never_lets_go(line: Line, before: Hold, after: Hold) -> Bool {
  if after.leg == before.leg and after.part == before.part { return true }
  after.body == before.body
    and if after.leg == before.leg {
      after.part == before.part - 1
    } else {
      before.part == 0 and after.leg == before.leg - 1 and is_last_part(line, after)
    }
}

spec fn has_room(cave: Cave, before: Hold, after: Hold) -> Bool {
  every barrier in cave.barriers {
    keep_distance(Segment { from: before.body, to: after.body }, barrier, 45)
  }
}

pub fn WayOut.check(cave: Cave, line: Line, holds: [Hold]) -> WayOut? {
  // It accepts just the ways that lead out: there's an unbroken passage from the end of the line,
  // as wide as a diver throughout, along which she feels each part of the line in turn.
  claim (result is not none) == leads_out(cave, line, holds)
  claim if result is some(way) { identical(way.holds[..], holds) }

  // Every part of every leg is within arm's reach of that passage.
  claim if result is some(way) {
    every leg in 0..line.legs.size {
      every part in 0..parts_of(line.legs[leg]) { is_felt(line, way.holds, leg, part) }
    }
  }

  var previous = try holds.first()
  if previous != (try first_hold(line)) or not is_in_hand(cave, line, previous) { return none }
  for i in 1..holds.size {
    invariant previous == holds[i - 1]
    invariant every j in 0..i { has_hold(cave, line, holds[j]) }
    invariant every j in 1..i {
      never_lets_go(line, holds[j - 1], holds[j]) and has_room(cave, holds[j - 1], holds[j])
    }

    invariant every leg in previous.leg..line.legs.size {
      every part in 0..parts_of(line.legs[leg]) {
        if leg > previous.leg or part >= previous.part { is_felt(line, holds, leg, part) }
      }
    }

    hold = holds[i]
    if not follows(line, previous, hold) or not is_in_hand(cave, line, hold) { return none }
    if not cave.fits(previous.body, hold.body) { return none }
    previous = hold
  }

  if previous.leg == 0 and previous.part == 0 { WayOut { holds } } else { none }
}

spec fn is_felt(line: Line, holds: [Hold], leg: Int, part: Int) -> Bool {
  any hold in holds { reaches(hold.body, line.legs[leg], part) }
}

pub fn first_hold(line: Line) -> Hold? {
  last = try line.legs.last()
  Hold { body: line.end, leg: line.legs.size - 1, part: parts_of(last) - 1 }
}

// The hold after the hand has moved on by one part, or none at the start of the line.
pub fn Hold.slid_on(self, line: Line) -> Hold? {
  if @part > 0 { return Hold { ..self, part: @part - 1 } }
  Hold { ..self, leg: @leg - 1, part: parts_of(try line.legs.get(@leg - 1)) - 1 }
}

// The body and the hand move by turns, so the line is in reach all through each move.
fn follows(line: Line, before: Hold, after: Hold) -> Bool {
  (after.leg, after.part) == (before.leg, before.part) or before.slid_on(line) == after
}

// An arm can reach into a slot, but not through rock.
fn is_in_hand(cave: Cave, line: Line, hold: Hold) -> Bool {
  reaches(hold.body, line.legs[hold.leg], hold.part)
    and cave.rock.is_clear(Segment { from: hold.body, to: hold.hand(line) })
}

// The middle of the part that's held, to the centimeter.
pub fn Hold.hand(self, line: Line) -> Point {
  spec leg = line.legs[@leg]
  claim is_near_middle(result.x, leg.from.x, leg.to.x, @part, parts_of(leg))
  claim is_near_middle(result.y, leg.from.y, leg.to.y, @part, parts_of(leg))

  (from, to) = (line.legs[@leg].from, line.legs[@leg].to)
  halves = 2 * parts_of(line.legs[@leg])
  Point {
    x: from.x + (to.x - from.x) * (2 * @part + 1) / halves,
    y: from.y + (to.y - from.y) * (2 * @part + 1) / halves,
  }
}

// Whether a number is less than 1 from the middle of one of the equal parts between two others.
spec fn is_near_middle(number: Int, from: Int, to: Int, part: Int, parts: Int) -> Bool {
  (2 * parts * (number - from) - (to - from) * (2 * part + 1)).abs() < 2 * parts
}

fn parts_of(leg: Segment) -> Int {
  // Every leg has a part to feel, and no part spans as much as 20 cm of the map's width or height.
  claim max((leg.to.x - leg.from.x).abs(), (leg.to.y - leg.from.y).abs()) < 20 * result

  max((leg.to.x - leg.from.x).abs(), (leg.to.y - leg.from.y).abs()) / part_length + 1
}

// Whether both ends of a part are within reach.
pub fn reaches(body: Point, leg: Segment, part: Int) -> Bool {
  parts = parts_of(leg)
  reaches_point(body, leg, part, parts) and reaches_point(body, leg, part + 1, parts)
}

// Whether the point `share / whole` of the way along a leg is within reach. All lengths are
// multiplied by `whole`, so that nothing is rounded.
fn reaches_point(body: Point, leg: Segment, share: Int, whole: Int) -> Bool {
  dx = (leg.from.x - body.x) * whole + (leg.to.x - leg.from.x) * share
  dy = (leg.from.y - body.y) * whole + (leg.to.y - leg.from.y) * share
  dx * dx + dy * dy <= reach * whole * reach * whole
}

// Whoever reaches both ends of a part reaches each point in it, however finely it's divided.
pub proof fn reaches_all_of_a_part(body: Point, leg: Segment, part: Int, share: Int, whole: Int) {
  require reaches(body, leg, part) and 0 <= share <= whole
  claim is_in_disc(
    (leg.from.x - body.x) * parts_of(leg) * whole
      + (leg.to.x - leg.from.x) * (part * whole + share),
    (leg.from.y - body.y) * parts_of(leg) * whole
      + (leg.to.y - leg.from.y) * (part * whole + share),
    125 * parts_of(leg) * whole,
  )

  parts = parts_of(leg)
  (dx, dy) = (leg.to.x - leg.from.x, leg.to.y - leg.from.y)
  (x, y) = ((leg.from.x - body.x) * parts + dx * part, (leg.from.y - body.y) * parts + dy * part)
  discs_are_convex(x, y, dx, dy, reach * parts, share, whole)
}

// Whoever reaches a point from both ends of a move reaches it all through the move. The point is at
// `x / scale` and `y / scale`, and she's `share / whole` of the way.
pub proof fn reaches_all_through_a_move(
  from: Point,
  to: Point,
  x: Int,
  y: Int,
  scale: Int,
  share: Int,
  whole: Int,
) {
  require is_in_disc(x - from.x * scale, y - from.y * scale, 125 * scale)
  require is_in_disc(x - to.x * scale, y - to.y * scale, 125 * scale)
  require 0 <= share <= whole
  claim is_in_disc(
    (x - from.x * scale) * whole - (to.x - from.x) * scale * share,
    (y - from.y * scale) * whole - (to.y - from.y) * scale * share,
    125 * scale * whole,
  )

  discs_are_convex(
    x - from.x * scale,
    y - from.y * scale,
    (from.x - to.x) * scale,
    (from.y - to.y) * scale,
    125 * scale,
    share,
    whole,
  )
}

spec fn is_in_disc(x: Int, y: Int, radius: Int) -> Bool { x * x + y * y <= radius * radius }

proof fn discs_are_convex(x: Int, y: Int, dx: Int, dy: Int, radius: Int, share: Int, whole: Int) {
  require is_in_disc(x, y, radius) and is_in_disc(x + dx, y + dy, radius) and 0 <= share <= whole
  claim is_in_disc(x * whole + dx * share, y * whole + dy * share, radius * whole)
}
