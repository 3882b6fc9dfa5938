import ./geometry { distance }
import ./grope { grope }
import ./rule_helpers { laid, point, rig_round_the_slot, trap_hall }

test "with no tie, the line slides into the slot and snags the diver" {
  line = laid(rig_round_the_slot([])).line
  expect line.legs.map(leg => leg.to) == [point(1800, 500)]
  expect grope(trap_hall, line) is :snagged(_)
}

test "a tie opposite the slot holds the line out of it" {
  line = laid(rig_round_the_slot([0])).line
  expect line.legs.map(leg => leg.to) == [point(1000, 980), point(1800, 500)]
  expect grope(trap_hall, line) is :out(_)
}

test "ties are made in the order that they're swum past, not the order that they were chosen" {
  laying = laid(rig_round_the_slot([1, 2]))
  expect laying.tie_points == [point(600, 980), point(1400, 980)]
  expect laying.line.legs.map(leg => leg.to) == laying.tie_points + [point(1800, 500)]
}

test "the line is paid out along the route, and a detour goes straight out and back" {
  laying = laid(rig_round_the_slot([0]))
  route = rig_round_the_slot([]).route
  paid = [laying.line.start].list() + laying.line.slack.map(leg => leg.to)
  knob = paid.find(point(1000, 980)) else panic("the line gets to the knob")
  strokes = (paid.size - route.size) / 2
  expect paid[knob - 1] == point(1000, 900)
  way_there = laying.line.slack[knob - strokes..knob - 1].sum(leg => distance(leg.from, leg.to))
  expect way_there.is_near(distance(paid[knob - strokes], point(1000, 900)), 1.0)
  expect paid[knob - strokes..knob] == paid[knob + 1..=knob + strokes].reversed()
  expect paid[..knob - strokes].list() + paid[knob + strokes..].list() == route
}
