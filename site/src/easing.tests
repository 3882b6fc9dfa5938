import ./cave { Knob }
import ./plan { Plan }
import ./rig { most_strokes }
import ./rule_helpers { block, hall_with, point }
import ./steer { strokes_between }

// It runs straight along the middle of the hall, where y is 500.
const straight: List<Point> =
  [point(200, 500)].list() + strokes_between(point(200, 500), point(1800, 500))

// Whether easing gives a finished plan that keeps every rule.
fn can_be_eased(route: [Point], knobs: [Int], cave: Cave) -> Bool {
  found = eased(route, knobs, cave) else return false
  expect Plan { route: found, ties: knobs }.rigged_in(Frozen.of(cave), 2)?.is_complete() == true
  true
}

test "a route that's clear stays where it is" {
  expect eased(straight, [], hall_with([block(900, 0, 1100, 455)], [])) == straight
}

test "a route gives way to a slot or to rock by 10 cm, and no more" {
  (over, is_rock) = (each(1, 10, 11, 200), each(false, true))
  lip = [block(900, 100, 1100, 455 + over)]
  cave = if is_rock { hall_with([], lip) } else { hall_with(lip, []) }
  expect can_be_eased(straight, [], cave) == (over <= 10)
}

test "it finds the middle of a squeeze that's just wide enough, and not of a narrower one" {
  width = each(89, 90, 91)
  cave = hall_with([block(900, 0, 1100, 461), block(900, 461 + width, 1100, 1000)], [])
  expect can_be_eased(straight, [], cave) == (width >= 90)
}

test "a route also gives way to a wall that's in her way to a knob" {
  // Only the point that's due north of this perch is within 2.6 m of it.
  perch = point(straight[30].x, 760)
  cave = hall_with([block(perch.x + 43, 560, 1100, 600)], [], knobs: [Knob { at: perch, perch }])
  expect Plan { route: straight, ties: [0] }.rigged_in(Frozen.of(cave), 2) is none
  expect can_be_eased(straight, [0], cave)
}

test "the longest route is searched to its very start, when a squeeze stops it at the end" {
  set_time_limit(120s)
  var route: List<Point> = [point(200, 500)]
  while route.size + straight.size <= most_strokes {
    route.push(point(200, if route.size % 2 == 0 { 500 } else { 524 }))
  }

  route += straight[1..]
  pillars = List.filled_by(
    400,
    i => block(10 + i % 40 * 49, 10 + i / 40 * 30, 30 + i % 40 * 49, 30 + i / 40 * 30),
  )
  for width in [89, 90] {
    cave = hall_with([block(1600, 0, 1601, 461), block(1600, 461 + width, 1601, 1000)], pillars)
    expect can_be_eased(route, [], cave) == (width == 90)
  }
}
