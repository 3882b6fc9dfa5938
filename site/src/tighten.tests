import random
import ./geometry { Segment, distance }
import ./rock { Rock }
import ./rule_helpers { block, point, room, way_among }

// The pillars line up, so that the line often runs exactly through pegs.
const hall = Rock([
  room(0, 0, 1000, 1000),
  block(200, 200, 400, 400),
  block(600, 200, 800, 400),
  block(200, 600, 400, 800),
  block(600, 600, 800, 800),
])

const pillars = [point(300, 300), point(700, 300), point(300, 700), point(700, 700)]

fn paid_out(points: [Point]) -> Line {
  var line = Line(hall, points[0])
  for next in points[1..] { expect line.pay_out(next) }
  line
}

fn bends(line: Line) -> List<Point> { line.legs[1..].map(leg => leg.from) }

test "a line with nothing in its way pulls straight" {
  var line =
    paid_out([point(100, 100), point(500, 20), point(500, 500), point(500, 100), point(900, 100)])
  tighten(edit line)
  expect line.legs == [Segment { from: point(100, 100), to: point(900, 100) }]
}

test "a line stays on its side of a pillar, though the other side is shorter" {
  var line = paid_out([point(100, 220), point(100, 500), point(500, 500), point(500, 220)])
  tighten(edit line)
  expect bends(line) == [point(196, 404), point(404, 404)]
}

test "a line that goes right round a pillar stays round it" {
  loop_round = [point(500, 100), point(500, 500), point(100, 500), point(100, 100), point(900, 100)]
  var line = paid_out([point(100, 100)] + loop_round)
  tighten(edit line)
  expect bends(line) == [point(404, 196), point(404, 404), point(196, 404), point(196, 196)]
}

test "a tie holds the line where it is" {
  var line = paid_out([point(100, 100), point(300, 150), point(500, 20)])
  tighten(edit line)
  line.tie_off()
  expect line.pay_out(point(700, 150)) and line.pay_out(point(900, 100))
  tighten(edit line)
  expect bends(line) == [point(500, 20)]
}

test "a line can't be paid out through rock, or bent over a whole pillar" {
  var line = paid_out([point(20, 450), point(580, 450)])
  expect not line.pay_out(point(900, 300))
  expect not line.bend(0, point(300, 10))
  expect line.bend(0, point(300, 500))
}

// Most of these are in the aisles, and some are level with the pegs.
const stops = [100, 150, 196, 404, 500, 596, 850, 900]
type Stop = Int where 0 <= it < 8

// Wanders about the hall, leaving out each step that would hit a pillar or end on a peg.
fn wander(steps: [(Stop, Bool)], pulls_each_step: Bool) -> Line {
  var line = Line(hall, point(500, 500))
  for (stop, is_across) in steps {
    next = if is_across { point(stops[stop], line.end.y) } else { point(line.end.x, stops[stop]) }
    if hall.pegs.any(peg => peg.at == next) { continue }
    if line.pay_out(next) and pulls_each_step { tighten(edit line) }
  }

  tighten(edit line)
  line
}

fn length(legs: [Segment]) -> F64 { legs.sum(leg => distance(leg.from, leg.to)) }

test "a tightened line weaves among the pillars as it was laid" (steps: [(Stop, Bool)]) {
  line = wander(steps, false)
  expect way_among(pillars, line.legs) == way_among(pillars, line.slack)
  expect length(line.legs) <= length(line.slack) + 0.001
}

test "a tightened line bends only on a peg, and only toward its rock" (steps: [(Stop, Bool)]) {
  legs = wander(steps, false).legs
  for i in 1..legs.size {
    peg = hall.pegs.first_where(it => it.at == legs[i].from) else panic("it bends in open water")
    turn = side(legs[i - 1].from, peg.at, legs[i].to)
    expect turn * side(legs[i - 1].from, peg.at, peg.corner) > 0
  }
}

test "pulling as it's paid out comes to the same as pulling at the end" (steps: [(Stop, Bool)]) {
  expect wander(steps, true).legs == wander(steps, false).legs
}

// These are so small and jagged that their pegs often lie in rock, or in the wrong order.
fn rubble(edit rng: random.Rng) -> Rock {
  Rock(List.filled_by(6, _ => {
    (x, y) = (rng.below(100), rng.below(100))
    List.filled_by(4, _ => point(x + rng.below(20), y + rng.below(20)))
  }))
}

test "among rubble that has no sound pegs, pulling still ends, and never lengthens the line" {
  for seed in 0..400 {
    var rng = random.new(seed)
    var line = Line(rubble(edit rng), point(-20, -20))
    for _ in 0..40 {
      if not line.pay_out(point(rng.below(160) - 20, rng.below(160) - 20)) { continue }
      before = length(line.legs)
      tighten(edit line)
      expect length(line.legs) <= before + 0.001
    }
  }
}
