// Exact plane geometry, on whole centimeters. Nothing here rounds, so no rule depends on luck.
import json { Json }

// The limit is far outside any cave. It keeps every product below within 2^53, where a browser's
// arithmetic is fast.
pub type Centimeters = Int where -3300 <= it <= 3300

pub data Point is Json { x: Centimeters, y: Centimeters }
pub data Segment { from: Point, to: Point }

pub fn distance_squared(a: Point, b: Point) -> Int {
  (a.x - b.x) * (a.x - b.x) + (a.y - b.y) * (a.y - b.y)
}

pub fn distance(a: Point, b: Point) -> F64 { F64(distance_squared(a, b)).sqrt() }

pub fn is_within(a: Point, b: Point, limit: Centimeters) -> Bool {
  distance_squared(a, b) <= limit * limit
}

// The sign says which side of the line from a to b the point is on, and zero that it's on the line.
pub fn side(a: Point, b: Point, point: Point) -> Int {
  (b.x - a.x) * (point.y - a.y) - (b.y - a.y) * (point.x - a.x)
}

// Whether the two segments have no point in common, not even an end.
pub fn are_apart(a: Segment, b: Segment) -> Bool {
  have_gap(a, b, 1) or is_beside(a, b) or is_beside(b, a)
}

// Whether the boxes round the segments are at least this far apart, which is quick to find out.
pub fn have_gap(a: Segment, b: Segment, gap: Centimeters) -> Bool {
  max(a.from.x, a.to.x) + gap <= min(b.from.x, b.to.x)
    or max(b.from.x, b.to.x) + gap <= min(a.from.x, a.to.x)
    or max(a.from.y, a.to.y) + gap <= min(b.from.y, b.to.y)
    or max(b.from.y, b.to.y) + gap <= min(a.from.y, a.to.y)
}

// Whether all of `other` is on one side of the line through `segment`.
fn is_beside(segment: Segment, other: Segment) -> Bool {
  first = side(segment.from, segment.to, other.from)
  second = side(segment.from, segment.to, other.to)
  (first > 0 and second > 0) or (first < 0 and second < 0)
}

// Whether no point of one segment is nearer than `room` to a point of the other.
pub fn keep_distance(a: Segment, b: Segment, room: Centimeters) -> Bool {
  if have_gap(a, b, room) { return true }
  are_apart(a, b)
    and stays_off(a.from, b, room)
    and stays_off(a.to, b, room)
    and stays_off(b.from, a, room)
    and stays_off(b.to, a, room)
}

pub fn stays_off(point: Point, segment: Segment, room: Centimeters) -> Bool {
  (a, b) = (segment.from, segment.to)
  along = (point.x - a.x) * (b.x - a.x) + (point.y - a.y) * (b.y - a.y)
  if along <= 0 { return distance_squared(point, a) >= room * room }
  if along >= distance_squared(a, b) { return distance_squared(point, b) >= room * room }
  side(a, b, point) * side(a, b, point) >= room * room * distance_squared(a, b)
}

// Whether the triangle has the point in it or on its edge. A flat triangle has nothing in it.
pub fn encloses(a: Point, b: Point, c: Point, point: Point) -> Bool {
  (first, second, third) = (side(a, b, point), side(b, c, point), side(c, a, point))
  (first > 0 or second > 0 or third > 0) != (first < 0 or second < 0 or third < 0)
}

// How the segment crosses a ray that runs east from the point: 1 southward, -1 northward, or 0.
pub fn crossing(segment: Segment, point: Point) -> Int {
  (a, b) = (segment.from, segment.to)
  if a.y <= point.y < b.y and side(a, b, point) > 0 { return 1 }
  if b.y <= point.y < a.y and side(a, b, point) < 0 { return -1 }
  0
}

// Two paths with the same ends pass a point on different sides if their windings round it differ.
// For closed outlines, the winding is zero for the points that are outside.
pub fn winding(path: [Segment], point: Point) -> Int { path.sum(leg => crossing(leg, point)) }

// A path can be moved across a triangle without changing its side of any point outside it.
pub proof fn shortcut_keeps_side(a: Point, b: Point, c: Point, point: Point) {
  require not encloses(a, b, c, point)
  claim crossing(Segment { from: a, to: b }, point) + crossing(Segment { from: b, to: c }, point)
    == crossing(Segment { from: a, to: c }, point)
}

// A path that's moved across a triangle does change its side of each point inside it.
pub proof fn shortcut_changes_side(a: Point, b: Point, c: Point, point: Point) {
  require encloses(a, b, c, point)
  require side(a, b, point) != 0 and side(b, c, point) != 0 and side(c, a, point) != 0
  claim crossing(Segment { from: a, to: b }, point) + crossing(Segment { from: b, to: c }, point)
    != crossing(Segment { from: a, to: c }, point)
}

// Whether the point `s / whole` of the way along a is the point `t / whole` of the way along b.
spec fn meet(a: Segment, b: Segment, s: Int, t: Int, whole: Int) -> Bool {
  between(a.from.x, a.to.x, s, whole) == between(b.from.x, b.to.x, t, whole)
    and between(a.from.y, a.to.y, s, whole) == between(b.from.y, b.to.y, t, whole)
}

// The number that's `s / whole` of the way from one to the other, multiplied by `whole`.
pub spec fn between(from: Int, to: Int, s: Int, whole: Int) -> Int { from * (whole - s) + to * s }

// Segments that are called apart never meet, anywhere along them.
pub proof fn apart_never_meet(a: Segment, b: Segment, s: Int, t: Int, whole: Int) {
  require are_apart(a, b) and whole > 0 and 0 <= s <= whole and 0 <= t <= whole
  claim not meet(a, b, s, t, whole)

  if is_beside(a, b) {
    beside_never_meet(a, b, s, t, whole)
  } else if is_beside(b, a) {
    beside_never_meet(b, a, t, s, whole)
  } else {
    // Each segment stays in its box, and the boxes have a gap between them.
    stays_between(a.from.y, a.to.y, s, whole)
  }
}

proof fn beside_never_meet(a: Segment, b: Segment, s: Int, t: Int, whole: Int) {
  require is_beside(a, b) and whole > 0 and 0 <= t <= whole
  claim not meet(a, b, s, t, whole)

  (first, second) = (side(a.from, a.to, b.from), side(a.from, a.to, b.to))

  // All of b is on the same side of a as its ends are.
  stays_between(first, second, t, whole)
}

pub proof fn stays_between(from: Int, to: Int, s: Int, whole: Int) {
  require 0 <= s <= whole
  claim min(from, to) * whole <= between(from, to, s, whole) <= max(from, to) * whole
}
