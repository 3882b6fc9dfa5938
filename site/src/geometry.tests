import ./rule_helpers { point }

// On a small grid, segments often touch, overlap or have no length.
type Small = Int where 0 <= it <= 6
data Sample { x: Small, y: Small }

fn segment(from: Sample, to: Sample) -> Segment {
  Segment { from: point(from.x * 10, from.y * 10), to: point(to.x * 10, to.y * 10) }
}

// The least distance between 61 points of one segment and 61 of the other.
fn sampled_gap(a: Segment, b: Segment) -> F64 {
  var least = F64.infinity()
  for s in 0..=60 {
    for t in 0..=60 {
      dx = (a.from.x * (60 - s) + a.to.x * s) - (b.from.x * (60 - t) + b.to.x * t)
      dy = (a.from.y * (60 - s) + a.to.y * s) - (b.from.y * (60 - t) + b.to.y * t)
      least = min(least, F64(dx).hypot(F64(dy)) / 60.0)
    }
  }

  least
}

test "keeping a distance agrees with sampling" (a: Sample, b: Sample, c: Sample, d: Sample) {
  (first, second) = (segment(a, b), segment(c, d))
  gap = sampled_gap(first, second)

  // The samples are under 1.5 apart, so they overstate the gap by less than that.
  for room in 1..40 {
    if gap < F64(room) { expect not keep_distance(first, second, room) }
    if gap >= F64(room) + 1.5 { expect keep_distance(first, second, room) }
  }
}

test "segments that cross, touch or overlap aren't apart" {
  floor = Segment { from: point(0, 0), to: point(10, 0) }
  expect not are_apart(floor, Segment { from: point(5, -5), to: point(5, 5) })
  expect not are_apart(floor, Segment { from: point(5, 0), to: point(5, 5) })
  expect not are_apart(floor, Segment { from: point(10, 0), to: point(20, 0) })
  expect are_apart(floor, Segment { from: point(11, 0), to: point(20, 0) })
  expect are_apart(floor, Segment { from: point(8, 5), to: point(14, -5) })
}

test "a triangle encloses its edge, whichever way round it goes" {
  (a, b, c) = (point(0, 0), point(10, 0), point(0, 10))
  expect encloses(a, b, c, point(5, 5)) and encloses(c, b, a, point(2, 2))
  expect not encloses(a, b, c, point(6, 5)) and not encloses(a, b, c, point(11, 0))
  expect not encloses(a, b, point(20, 0), point(30, 0))
}

test "paths that pass on either side of a point have different windings" {
  (start, end, pillar) = (point(0, 0), point(20, 0), point(10, 0))
  north = [Segment { from: start, to: point(10, -9) }, Segment { from: point(10, -9), to: end }]
  south = [Segment { from: start, to: point(10, 9) }, Segment { from: point(10, 9), to: end }]
  expect winding(north, pillar) != winding(south, pillar)
  expect winding(north, point(10, 20)) == winding(south, point(10, 20))
}
