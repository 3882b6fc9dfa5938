import ./grope { grope }
import ./helpers { point, rig_round_the_slot, trap_hall }

fn laid_with(knobs: [Int]) -> Laying {
  var rig = rig_round_the_slot()
  for knob in knobs { rig.tie(knob) }
  var laying = Laying(rig)
  laying.finish()
  laying
}

test "with no tie, the line slides into the slot and snags the diver" {
  line = laid_with([]).line
  expect line.legs.map(leg => leg.to) == [point(1800, 500)]
  expect grope(trap_hall, line) is :snagged(_)
}

test "a tie opposite the slot holds the line out of it" {
  line = laid_with([0]).line
  expect line.legs.map(leg => leg.to) == [point(1000, 980), point(1800, 500)]
  expect grope(trap_hall, line) is :out(_)
}

test "ties are made in the order that they're swum past, not the order that they were chosen" {
  laying = laid_with([1, 2])
  expect laying.ties == [point(600, 980), point(1400, 980)]
  expect laying.line.legs.map(leg => leg.to) == laying.ties + [point(1800, 500)]
}
