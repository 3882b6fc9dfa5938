import ./cave { Knob }
import ./helpers { block, hall_with, point, rig_round_the_slot }
import ./rock { Outline }

test "ties run out, and an untied one can be used again" {
  var rig = rig_round_the_slot()
  rig.tie(0)
  rig.tie(0)
  rig.tie(1)
  expect rig.ties_left == 0
  expect rig.tie(2) fails TieRefusal.none_left
  rig.untie(0)
  rig.untie(0)
  rig.tie(2)
  expect (rig.ties, rig.ties_left) == ([1, 2], 0)
}

test "a knob that's far from the route, or isn't there, can't be tied" {
  var rig = rig_round_the_slot()
  expect rig.tie(3) fails TieRefusal.too_far
  expect rig.tie(4) fails TieRefusal.too_far
}

test "cutting the route gives back the ties beyond the cut" {
  var rig = rig_round_the_slot()
  rig.tie(1)
  rig.tie(2)
  rig.cut_after(rig.route.find_where(it => it.x > 700) else panic("the route goes that far"))
  expect (rig.ties, rig.ties_left) == ([2], 1)
  expect not rig.is_complete()
}

test "a route doesn't go on past the chamber" {
  var rig = rig_round_the_slot()
  expect rig.is_complete() and not rig.extend(point(1800, 400))
}

// The route goes by these points, in a hall whose only knob has its perch at (1000, 800).
fn rig_by(points: [Point], slots: [Outline] = [], pillars: [Outline] = []) -> Rig {
  cave = hall_with(slots, pillars, knobs: [Knob { at: point(1000, 880), perch: point(1000, 800) }])
  var rig = Rig(Frozen.of(cave), 1)
  for next in points { expect rig.extend(next) }
  rig
}

test "she leaves the route by 2.6 m to make a tie, and no more" {
  expect rig_by([point(1000, 540)]).turning_for(0) == 1
  expect rig_by([point(1000, 539)]).turning_for(0) is none
}

test "she doesn't cross a slot or rock to make a tie, though there's room on both sides" {
  bar = block(900, 660, 1100, 680)
  var rig =
    each(rig_by([point(1000, 560)], slots: [bar]), rig_by([point(1000, 560)], pillars: [bar]))
  expect rig.tie(0) fails TieRefusal.too_far

  // She'll turn off from further away, where the way is clear.
  expect rig.extend(point(1250, 560)) and rig.extend(point(1250, 800))
  rig.tie(0)
  expect rig.turning_for(0) == 3
}

test "she turns off at the nearest point" {
  expect rig_by([point(900, 600), point(1000, 620), point(1100, 600)]).turning_for(0) == 2
}
