// What counts as getting out. grope.stet searches for a way, and only this file can accept one.
import ./cave { Cave, diver_radius, reach }
import ./geometry { Point, Segment, keep_distance }
import ./line { Line }

// Each leg of the line is divided into equal parts, about a hand's move long.
const part_length = 20

// Where the diver's body is, while her hand slides along one part of one leg.
pub data Hold { body: Point, leg: Int, part: Int }

// A way from the far end of a line back to its start. The only way to get one is `WayOut.check`.
pub type WayOut { pub readonly holds: List<Hold> }

pub fn WayOut.check(cave: Cave, line: Line, holds: [Hold]) -> WayOut? {
  // There's an unbroken passage from the end of the line, and it's as wide as a diver throughout.
  claim if result is some(way) {
    way.holds[0].body == line.end and every i in 1..way.holds.size {
      every barrier in cave.barriers {
        keep_distance(
          Segment { from: way.holds[i - 1].body, to: way.holds[i].body },
          barrier,
          diver_radius,
        )
      }
    }
  }

  // Every part of every leg is within arm's reach of that passage.
  claim if result is some(way) {
    every leg in 0..line.legs.size {
      every part in 0..parts_of(line.legs[leg]) { is_felt(line, way.holds, leg, part) }
    }
  }

  var previous = try holds.first()
  if previous != (try first_hold(line)) or not is_in_hand(cave, line, previous) { return none }
  for i in 1..holds.size {
    invariant previous == holds[i - 1]
    invariant every leg in previous.leg..line.legs.size {
      every part in 0..parts_of(line.legs[leg]) {
        if leg > previous.leg or part >= previous.part { is_felt(line, holds, leg, part) }
      }
    }

    hold = holds[i]
    if not follows(line, previous, hold) or not is_in_hand(cave, line, hold) { return none }
    if not cave.fits(previous.body, hold.body) { return none }
    previous = hold
  }

  if previous.leg == 0 and previous.part == 0 { WayOut { holds } } else { none }
}

spec fn is_felt(line: Line, holds: [Hold], leg: Int, part: Int) -> Bool {
  any hold in holds { reaches(hold.body, line.legs[leg], part) }
}

pub fn first_hold(line: Line) -> Hold? {
  last = try line.legs.last()
  Hold { body: line.end, leg: line.legs.size - 1, part: parts_of(last) - 1 }
}

// The hold after the hand has moved on by one part, or none at the start of the line.
pub fn Hold.slid_on(self, line: Line) -> Hold? {
  if @part > 0 { return Hold { ..self, part: @part - 1 } }
  Hold { ..self, leg: @leg - 1, part: parts_of(try line.legs.get(@leg - 1)) - 1 }
}

// The body and the hand move by turns, so the line is in reach all through each move.
fn follows(line: Line, before: Hold, after: Hold) -> Bool {
  (after.leg, after.part) == (before.leg, before.part) or before.slid_on(line) == after
}

// An arm can reach into a slot, but not through rock.
fn is_in_hand(cave: Cave, line: Line, hold: Hold) -> Bool {
  reaches(hold.body, line.legs[hold.leg], hold.part)
    and cave.rock.is_clear(Segment { from: hold.body, to: hold.hand(line) })
}

// The middle of the part that's held, to the centimeter.
pub fn Hold.hand(self, line: Line) -> Point {
  (from, to) = (line.legs[@leg].from, line.legs[@leg].to)
  halves = 2 * parts_of(line.legs[@leg])
  Point {
    x: from.x + (to.x - from.x) * (2 * @part + 1) / halves,
    y: from.y + (to.y - from.y) * (2 * @part + 1) / halves,
  }
}

fn parts_of(leg: Segment) -> Int {
  max((leg.to.x - leg.from.x).abs(), (leg.to.y - leg.from.y).abs()) / part_length + 1
}

// Whether both ends of a part are within reach.
pub fn reaches(body: Point, leg: Segment, part: Int) -> Bool {
  parts = parts_of(leg)
  reaches_point(body, leg, part, parts) and reaches_point(body, leg, part + 1, parts)
}

// Whether the point `share / whole` of the way along a leg is within reach. All lengths are
// multiplied by `whole`, so that nothing is rounded.
fn reaches_point(body: Point, leg: Segment, share: Int, whole: Int) -> Bool {
  dx = (leg.from.x - body.x) * whole + (leg.to.x - leg.from.x) * share
  dy = (leg.from.y - body.y) * whole + (leg.to.y - leg.from.y) * share
  dx * dx + dy * dy <= reach * whole * reach * whole
}

// Whoever reaches both ends of a part reaches each point in it, however finely it's divided.
pub proof fn reaches_all_of_a_part(body: Point, leg: Segment, part: Int, share: Int, whole: Int) {
  require reaches(body, leg, part) and 0 <= share <= whole
  claim is_in_disc(
    (leg.from.x - body.x) * parts_of(leg) * whole
      + (leg.to.x - leg.from.x) * (part * whole + share),
    (leg.from.y - body.y) * parts_of(leg) * whole
      + (leg.to.y - leg.from.y) * (part * whole + share),
    reach * parts_of(leg) * whole,
  )

  parts = parts_of(leg)
  (dx, dy) = (leg.to.x - leg.from.x, leg.to.y - leg.from.y)
  (x, y) = ((leg.from.x - body.x) * parts + dx * part, (leg.from.y - body.y) * parts + dy * part)
  discs_are_convex(x, y, dx, dy, reach * parts, share, whole)
}

spec fn is_in_disc(x: Int, y: Int, radius: Int) -> Bool { x * x + y * y <= radius * radius }

proof fn discs_are_convex(x: Int, y: Int, dx: Int, dy: Int, radius: Int, share: Int, whole: Int) {
  require is_in_disc(x, y, radius) and is_in_disc(x + dx, y + dy, radius) and 0 <= share <= whole
  claim is_in_disc(x * whole + dx * share, y * whole + dy * share, radius * whole)
}
