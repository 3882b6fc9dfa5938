import ./cave { Knob }
import ./rock { Outline }
import ./rule_helpers { block, hall_with, point, rig_round_the_slot }
import ./steer { strokes_between }

test "ties run out, and an untied one can be used again" {
  var rig = rig_round_the_slot([])
  rig.tie(0)
  rig.tie(0)
  rig.tie(1)
  expect rig.ties_left == 0
  expect rig.tie(2) fails TieRefusal.none_left
  rig.untie(0)
  rig.untie(0)
  rig.tie(2)
  expect (rig.tied_knobs, rig.ties_left) == ([1, 2], 0)
}

test "a knob that's far from the route, or isn't there, can't be tied" {
  var rig = rig_round_the_slot([])
  expect rig.tie(3) fails TieRefusal.too_far
  expect rig.tie(4) fails TieRefusal.too_far
}

test "cutting the route gives back the ties beyond the cut" {
  var rig = rig_round_the_slot([])
  rig.tie(1)
  rig.tie(2)
  rig.cut_after(rig.route.find_where(it => it.x > 700) else panic("the route goes that far"))
  expect (rig.tied_knobs, rig.ties_left) == ([2], 1)
  expect not rig.is_complete()
}

test "a route doesn't go on past the chamber" {
  var rig = rig_round_the_slot([])
  expect rig.is_complete() and not rig.extend(point(1800, 480))
}

fn swim_by(edit rig: Rig, points: [Point]) {
  for next in points {
    for stroke in strokes_between(rig.end(), next) { expect rig.extend(stroke) }
  }
}

// The route goes by these points, in a hall whose only knob has its perch at (1000, 800).
fn rig_by(points: [Point], slots: [Outline] = [], pillars: [Outline] = []) -> Rig {
  cave = hall_with(slots, pillars, knobs: [Knob { at: point(1000, 880), perch: point(1000, 800) }])
  var rig = Rig(Frozen.of(cave), 1)
  swim_by(edit rig, points)
  rig
}

fn turns_off_at(rig: Rig) -> Point? { rig.turning_for(0).map(index => rig.route[index]) }

test "a stroke moves her, and by no more than 26 cm" {
  var rig = rig_by([])
  expect not rig.extend(point(200, 500)) and not rig.extend(point(227, 500))
  expect rig.extend(point(226, 500))
}

test "no stroke that finishes off a route is too long" {
  start = rig_by([])
  for x in 90..=310 {
    for y in 390..=610 {
      var rig = copy start
      if point(x, y) != rig.end() { swim_by(edit rig, [point(x, y)]) }
    }
  }
}

test "she leaves the route by 2.6 m to make a tie, and no more" {
  expect turns_off_at(rig_by([point(1000, 540)])) == point(1000, 540)
  expect rig_by([point(1000, 539)]).turning_for(0) is none
}

test "she doesn't cross a slot or rock to make a tie, though there's room on both sides" {
  bar = block(900, 660, 1100, 680)
  var rig =
    each(rig_by([point(1000, 560)], slots: [bar]), rig_by([point(1000, 560)], pillars: [bar]))
  expect rig.tie(0) fails TieRefusal.too_far

  // She'll turn off from further away, where the way is clear.
  swim_by(edit rig, [point(1250, 560), point(1250, 800)])
  rig.tie(0)
  expect turns_off_at(rig) == point(1250, 800)
}

test "she turns off at the nearest point" {
  expect turns_off_at(rig_by([point(900, 600), point(1000, 620), point(1100, 600)]))
    == point(1000, 620)
}
