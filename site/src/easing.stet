// Each edit traces the walls afresh, which can move one by a few centimeters anywhere along it. A
// route that brushes that wall has none to spare, so it's eased off.
import ./cave { Cave, diver_radius, fits_among }
import ./geometry { Centimeters, Point, Segment, distance_squared, have_gap, is_within }
import ./rig { longest_detour, longest_stroke }

// How far a point of the route may move, in centimeters.
const longest_shift = 10

// It spells out README.md's figure, so that no constant can drift.
pub spec fn is_near(route: [Point], other: [Point]) -> Bool {
  route.size == other.size
    and every i in 0..route.size { distance_squared(route[i], other[i]) <= 10 * 10 }
}

// Searches for a route near this one that she can swim, and from which she can get to these knobs.
pub fn eased(route: [Point], knobs: [Int], cave: Cave) -> List<Point>? {
  require not route.is_empty()

  // It starts where it did, and gets to the chamber only if it did.
  claim if result is some(found) {
    is_near(found, route)
      and found[0] == route[0]
      and every i in 0..route.size { (found[i] == cave.chamber) == (route[i] == cave.chamber) }
  }

  var spots = route.map(point => spots_for(point, cave))
  spots[0] = [route[0]]
  spec all_spots = spots
  for knob in knobs {
    invariant is_among(spots, all_spots)

    keep_in_reach(edit spots, cave.knobs[knob].perch, cave)
  }

  way_through(spots, cave)
}

// The places that a point of the route can move to, nearest first.
fn spots_for(point: Point, cave: Cave) -> List<Point> {
  claim every spot in result {
    distance_squared(spot, point) <= 10 * 10 and (spot == cave.chamber) == (point == cave.chamber)
  }

  barriers = barriers_near(point, longest_shift, cave)
  var square = List<Point>()
  for x in point.x - longest_shift..=point.x + longest_shift {
    for y in point.y - longest_shift..=point.y + longest_shift {
      square.push(Point { x: Centimeters.of(x) else continue, y: Centimeters.of(y) else continue })
    }
  }

  square
    .sorted_by(spot => distance_squared(spot, point))
    .filter(
      spot => is_within(spot, point, longest_shift)
        and (spot == cave.chamber) == (point == cave.chamber)
        and fits_among(barriers, spot, spot)
    )
}

// She has to turn off for a knob somewhere. This has her do it where that leaves the most choice.
fn keep_in_reach(edit spots: List<List<Point>>, perch: Point, cave: Cave) {
  claim is_among(spots, old spots)

  barriers = barriers_near(perch, longest_detour, cave)
  turnings = spots.map(
    choice => choice.filter(
      spot => is_within(spot, perch, longest_detour) and fits_among(barriers, spot, perch)
    )
  )
  if List.filled_by(spots.size, i => i).max_by(i => turnings[i].size) is some(index) {
    spots[index] = turnings[index]
  }
}

// Swims by one spot from each list, and backs up at a dead end. No spot is tried twice.
fn way_through(spots: [List<Point>], cave: Cave) -> List<Point>? {
  claim if result is some(route) {
    route.size == spots.size and every i in 0..route.size { spots[i].has(route[i]) }
  }

  if spots.any(choice => choice.is_empty()) { return none }
  nearby = spots.map(choice => barriers_near(choice[0], 2 * longest_shift + longest_stroke, cave))
  var untried = spots.list(), route: List<Point> = [(try spots.first())[0]]
  while route.size < spots.size {
    invariant is_among(untried, spots)

    from = try route.last()
    barriers = nearby[route.size - 1]
    edit choice = untried[route.size]
    next = choice.find_where(
      to => to != from and is_within(from, to, longest_stroke) and fits_among(barriers, from, to)
    )
    if next is some(index) { route.push(choice.remove(index)) } else { _ = route.pop() }
  }

  route
}

spec fn is_among(fewer: [List<Point>], spots: [List<Point>]) -> Bool {
  fewer.size == spots.size and every i in 0..spots.size {
    every spot in fewer[i] { spots[i].has(spot) }
  }
}

// The few barriers that she could touch while she stays this close to a point.
fn barriers_near(point: Point, range: Centimeters, cave: Cave) -> List<Segment> {
  spot = Segment { from: point, to: point }
  cave.barriers.filter(edge => not have_gap(spot, edge, range + diver_radius))
}
