import ./helpers { point, rig_round_the_slot }

test "ties run out, and an untied one can be used again" {
  var rig = rig_round_the_slot()
  rig.tie(0)
  rig.tie(0)
  rig.tie(1)
  expect rig.ties_left == 0
  expect rig.tie(2) fails TieRefusal.none_left
  rig.untie(0)
  rig.untie(0)
  rig.tie(2)
  expect (rig.ties, rig.ties_left) == ([1, 2], 0)
}

test "a knob that's far from the route, or isn't there, can't be tied" {
  var rig = rig_round_the_slot()
  expect rig.tie(3) fails TieRefusal.too_far
  expect rig.tie(4) fails TieRefusal.too_far
}

test "cutting the route gives back the ties beyond the cut" {
  var rig = rig_round_the_slot()
  rig.tie(1)
  rig.tie(2)
  rig.cut_after(rig.route.find_where(it => it.x > 700) else panic("the route goes that far"))
  expect (rig.ties, rig.ties_left) == ([2], 1)
  expect not rig.is_complete()
}

test "a route doesn't go on past the chamber" {
  var rig = rig_round_the_slot()
  expect rig.is_complete() and not rig.extend(point(1800, 400))
}
