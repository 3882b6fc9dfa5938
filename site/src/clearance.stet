// Proves that `keep_distance` means what it says, though it only measures from the segments' ends.
// Nothing here is built into the page.
import ./geometry {
  Centimeters, Point, Segment, apart_never_meet, are_apart, between, distance_squared, have_gap,
  keep_distance, side, stays_between, stays_off,
}

// Two points: one that's `s / whole` of the way along a segment a, and one `t / whole` along b.
pub spec data Pair { s: Int, t: Int, whole: Int }

spec fn is_on_both(pair: Pair) -> Bool {
  pair.whole > 0 and 0 <= pair.s <= pair.whole and 0 <= pair.t <= pair.whole
}

// The way from one of the points to the other, multiplied by `whole`.
spec fn across(a: Segment, b: Segment, pair: Pair) -> Int {
  between(a.from.x, a.to.x, pair.s, pair.whole) - between(b.from.x, b.to.x, pair.t, pair.whole)
}

spec fn down(a: Segment, b: Segment, pair: Pair) -> Int {
  between(a.from.y, a.to.y, pair.s, pair.whole) - between(b.from.y, b.to.y, pair.t, pair.whole)
}

spec fn is_far(x: Int, y: Int, room: Int) -> Bool { x * x + y * y >= room * room }

spec fn has_room(a: Segment, b: Segment, room: Int, pair: Pair) -> Bool {
  is_far(across(a, b, pair), down(a, b, pair), room * pair.whole)
}

// Segments that keep a distance are at least that far apart, wherever along them it's measured.
pub proof fn distance_is_kept(a: Segment, b: Segment, room: Centimeters, pair: Pair) {
  require keep_distance(a, b, room) and room >= 0 and is_on_both(pair)
  claim has_room(a, b, room, pair)

  if have_gap(a, b, room) {
    boxes_have_room(a, b, room, pair)
  } else {
    // Sliding both points toward where the segments' lines meet takes them no further apart. The
    // segments themselves don't meet, so one point gets to an end first, and ends were measured.
    meeting = meeting_of(a, b)
    if is_on_both(meeting) { apart_never_meet(a, b, meeting.s, meeting.t, meeting.whole) }
    slide = stopped_on_b(a, b, pair, stopped_on_a(a, b, pair, Slide { to: meeting, scale: 0 }))
    ends_have_room(a, b, room, slide.to)
    nearer_has_room(
      across(a, b, pair),
      down(a, b, pair),
      room,
      pair.whole,
      slide.scale,
      slide.to.whole,
    )
  }
}

// Where the lines through two segments meet. Parallel ones meet at infinity, where `whole` is 0.
spec fn meeting_of(a: Segment, b: Segment) -> Pair {
  claim across(a, b, result) == 0 and down(a, b, result) == 0
  claim result.whole >= 0 and (result.whole != 0 or result.s != 0 or result.t != 0)

  (ax, ay) = (a.to.x - a.from.x, a.to.y - a.from.y)
  (bx, by) = (b.to.x - b.from.x, b.to.y - b.from.y)
  (x, y) = (b.from.x - a.from.x, b.from.y - a.from.y)
  (s, t, whole) = (x * by - y * bx, x * ay - y * ax, ax * by - ay * bx)
  if whole > 0 { return Pair { s, t, whole } }
  if whole < 0 { return Pair { s: -s, t: -t, whole: -whole } }
  if ax != 0 or bx != 0 { return Pair { s: bx, t: ax, whole: 0 } }
  if ay != 0 or by != 0 { return Pair { s: by, t: ay, whole: 0 } }
  Pair { s: 1, t: 0, whole: 0 }
}

// Where a pair has slid to. The way between its points is `scale` times what it was.
spec data Slide { to: Pair, scale: Int }

spec fn is_no_further(a: Segment, b: Segment, from: Pair, slide: Slide) -> Bool {
  across(a, b, slide.to) == slide.scale * across(a, b, from)
    and down(a, b, slide.to) == slide.scale * down(a, b, from)
    and slide.scale >= 0
    and slide.to.whole >= slide.scale * from.whole
}

// Takes back some of a slide. `kept` and `undone` are the weights of its end and its start.
spec fn shortened(
  a: Segment,
  b: Segment,
  from: Pair,
  slide: Slide,
  kept: Int,
  undone: Int,
) -> Slide {
  require is_no_further(a, b, from, slide) and kept >= 0 and undone > 0
  claim is_no_further(a, b, from, result) and result.scale > 0

  Slide {
    to: Pair {
      s: kept * slide.to.s + undone * from.s,
      t: kept * slide.to.t + undone * from.t,
      whole: kept * slide.to.whole + undone * from.whole,
    },
    scale: kept * slide.scale + undone,
  }
}

spec fn stopped_on_a(a: Segment, b: Segment, from: Pair, slide: Slide) -> Slide {
  require is_on_both(from) and is_no_further(a, b, from, slide)
  claim is_no_further(a, b, from, result) and 0 <= result.to.s <= result.to.whole
  claim result == slide
    or (result.scale > 0 and (result.to.s == 0 or result.to.s == result.to.whole))

  to = slide.to
  if to.s < 0 { return shortened(a, b, from, slide, from.s, -to.s) }
  if to.s > to.whole {
    return shortened(a, b, from, slide, from.whole - from.s, to.s - to.whole)
  }

  slide
}

spec fn stopped_on_b(a: Segment, b: Segment, from: Pair, slide: Slide) -> Slide {
  require is_on_both(from)
    and is_no_further(a, b, from, slide)
    and 0 <= slide.to.s <= slide.to.whole
  claim is_no_further(a, b, from, result)
  claim 0 <= result.to.s <= result.to.whole and 0 <= result.to.t <= result.to.whole
  claim result == slide
    or (result.scale > 0 and (result.to.t == 0 or result.to.t == result.to.whole))

  to = slide.to
  if to.t < 0 { return shortened(a, b, from, slide, from.t, -to.t) }
  if to.t > to.whole {
    return shortened(a, b, from, slide, from.whole - from.t, to.t - to.whole)
  }

  slide
}

proof fn nearer_has_room(x: Int, y: Int, room: Int, whole: Int, scale: Int, slid_whole: Int) {
  require room >= 0 and whole > 0 and scale > 0 and slid_whole >= scale * whole
  require is_far(scale * x, scale * y, room * slid_whole)
  claim is_far(x, y, room * whole)

  squares_grow(room * scale * whole, room * slid_whole)
}

proof fn ends_have_room(a: Segment, b: Segment, room: Centimeters, pair: Pair) {
  require stays_off(a.from, b, room) and stays_off(a.to, b, room)
  require stays_off(b.from, a, room) and stays_off(b.to, a, room)
  require is_on_both(pair)
    and (pair.s == 0 or pair.s == pair.whole or pair.t == 0 or pair.t == pair.whole)
  claim has_room(a, b, room, pair)

  if pair.s == 0 {
    point_has_room(a.from, b, room, pair.t, pair.whole)
  } else if pair.s == pair.whole {
    point_has_room(a.to, b, room, pair.t, pair.whole)
  } else if pair.t == 0 {
    point_has_room(b.from, a, room, pair.s, pair.whole)
  } else {
    point_has_room(b.to, a, room, pair.s, pair.whole)
  }
}

proof fn point_has_room(point: Point, segment: Segment, room: Centimeters, t: Int, whole: Int) {
  require stays_off(point, segment, room) and 0 <= t <= whole
  claim is_far(
    point.x * whole - between(segment.from.x, segment.to.x, t, whole),
    point.y * whole - between(segment.from.y, segment.to.y, t, whole),
    room * whole,
  )

  (a, b) = (segment.from, segment.to)
  (dx, dy) = (b.x - a.x, b.y - a.y)
  along = (point.x - a.x) * dx + (point.y - a.y) * dy
  if along <= 0 {
    behind_has_room(point.x - a.x, point.y - a.y, dx, dy, room, t, whole)
  } else if along >= distance_squared(a, b) {
    behind_has_room(point.x - b.x, point.y - b.y, -dx, -dy, room, whole - t, whole)
  } else {
    beside_has_room(point.x - a.x, point.y - a.y, dx, dy, room, t, whole)
  }
}

// A segment that leads away from a point gets no nearer to it.
proof fn behind_has_room(x: Int, y: Int, dx: Int, dy: Int, room: Int, t: Int, whole: Int) {
  require x * dx + y * dy <= 0 and is_far(x, y, room) and 0 <= t <= whole
  claim is_far(x * whole - dx * t, y * whole - dy * t, room * whole)
}

// No point of a line is nearer than the foot of the perpendicular.
proof fn beside_has_room(x: Int, y: Int, dx: Int, dy: Int, room: Int, t: Int, whole: Int) {
  require dx * dx + dy * dy > 0
  require (dx * y - dy * x) * (dx * y - dy * x) >= room * room * (dx * dx + dy * dy)
  claim is_far(x * whole - dx * t, y * whole - dy * t, room * whole)

  (east, south) = (x * whole - dx * t, y * whole - dy * t)
  (length, aside, along) = (dx * dx + dy * dy, dx * y - dy * x, dx * east + dy * south)

  // By Pythagoras, the way to the point is made of a part across the line and a part along it.
  prove (east * east + south * south) * length == aside * aside * whole * whole + along * along
  mul_monotonic(room * room * length, aside * aside, whole * whole)
  squares_grow(0, along)
}

proof fn boxes_have_room(a: Segment, b: Segment, room: Centimeters, pair: Pair) {
  require have_gap(a, b, room) and room >= 0 and is_on_both(pair)
  claim has_room(a, b, room, pair)

  stays_between(a.from.x, a.to.x, pair.s, pair.whole)
  stays_between(a.from.y, a.to.y, pair.s, pair.whole)
  stays_between(b.from.x, b.to.x, pair.t, pair.whole)
  stays_between(b.from.y, b.to.y, pair.t, pair.whole)
  prove across(a, b, pair).abs() >= room * pair.whole or down(a, b, pair).abs() >= room * pair.whole
  one_way_is_far(across(a, b, pair), down(a, b, pair), room * pair.whole)
}

proof fn one_way_is_far(x: Int, y: Int, room: Int) {
  require room >= 0 and (x.abs() >= room or y.abs() >= room)
  claim is_far(x, y, room)
}

proof fn squares_grow(small: Int, large: Int) {
  require 0 <= small <= large.abs()
  claim small * small <= large * large
}
