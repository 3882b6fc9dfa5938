// Turns where the player points into strokes that the diver can swim.
import ./geometry { Point, distance }
import ./rig { Rig }
import ./vector { Vector }

pub const stroke_length = 24.0

// A route that closes to within this many centimeters of the chamber's post is finished off. One
// that's led away from the post isn't, so that its last strokes can be redrawn.
const finishing_distance = 110.0

// When the way ahead is blocked, these turns are tried in order, so the route slides along a wall.
const swerves = [0.0, 0.35, -0.35, 0.7, -0.7, 1.05, -1.05, 1.35, -1.35]

// Extends the route toward a target, for as long as each stroke gets closer. Returns false if it
// was stopped short.
pub fn steer(edit rig: Rig, target: Point) -> Bool {
  post = rig.cave.chamber
  while not rig.is_complete() and distance(rig.end(), target) >= stroke_length {
    before = distance(rig.end(), post)
    if not take_stroke(edit rig, target) { return false }
    if distance(rig.end(), post) < min(before, finishing_distance) { finish(edit rig) }
  }

  // A route that was cut right by the post has no room for another stroke toward it.
  if distance(target, post) < stroke_length { finish(edit rig) }
  true
}

fn take_stroke(edit rig: Rig, target: Point) -> Bool {
  from = rig.end()
  heading = (Vector.at(target) - Vector.at(from)).angle()
  for swerve in swerves {
    to = (Vector.at(from) + Vector.heading(heading + swerve) * stroke_length).rounded()
    if distance(to, target) < distance(from, target) - 1.0 and rig.extend(to) { return true }
  }

  false
}

fn finish(edit rig: Rig) {
  for point in strokes_between(rig.end(), rig.cave.chamber) {
    if not rig.extend(point) { return }
  }
}

// Evenly spaced points on the way from one point to another, with the last but not the first.
pub fn strokes_between(from: Point, to: Point) -> List<Point> {
  count = (distance(from, to) / stroke_length).ceil().to_int_clamped(1, 1000)
  List.filled_by(
    count,
    i => Vector.at(from).toward(Vector.at(to), F64(i + 1) / F64(count)).rounded(),
  )
}
