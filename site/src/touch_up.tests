import ./layout { blank }
import ./own_plan { OwnPlan, plan_of, rig_from }
import ./rule_helpers {
  copy_of, dived, first_bend, paint, painted, plan_over_the_bend, point, rig_along, rig_in_copy,
}

fn won_with(knobs: [Int]) -> OwnCave {
  var own = first_bend()
  own.record(dived(rig_in_copy(own, knobs)))
  own
}

fn changed(own: OwnCave, layout: Layout) -> OwnCave {
  edited(own, layout) else panic("nothing changed")
}

test "a par outlasts just the touch-ups, and no edit gives one to a cave that had none" {
  (layout, route) = (copy_of(0), plan_over_the_bend([]).route)
  (after, is_kept) = each(
    (Layout { ..layout, ties: 6 }, true),
    (Layout { ..layout, ties: 1 }, true),
    (Layout { ..layout, ties: 0 }, false),
    (Layout { ..layout, entrance: point(321, 1220) }, false),
    (Layout { ..layout, chamber: point(2521, 1180) }, false),
    (Layout { ..layout, chamber: route[100] }, false),
    (Layout { ..layout, knobs: layout.knobs + [point(840, 540)] }, true),
    (Layout { ..layout, knobs: layout.knobs + [point(1400, 1320)] }, false),
    (painted(layout, [paint(:water, 2, [(2520, 1000), (2520, 400)])]), true),
    (painted(layout, [paint(:water, 3, [(320, 1220), (2520, 1180)])]), true),
    (painted(layout, [paint(:rock, 1, [(1660, 590)])]), false),
    (painted(layout, [paint(:slot, 1, [(960, 760)])]), false),
    // The tied knob follows its wall for more than a meter.
    (painted(layout, [paint(:water, 3, [(1420, 200)])]), true),
  )
  expect changed(won_with([2]), after).par() == if is_kept { some(1) } else { none }
  expect changed(first_bend(), after).par() is none
}

test "removing a knob that the best dive tied loses the par, even if that tie wasn't needed" {
  (own, removed) = (won_with([3, 2]), each(0..5))
  knobs = own.layout.knobs.filter(it => it != own.layout.knobs[removed])
  after = changed(own, Layout { ..own.layout, knobs })
  expect after.par() == if removed is 2 | 3 { none } else { some(2) }
  if after.best is some(best) {
    expect plan_of(after, best.laying.rig) == plan_of(own, rig_in_copy(own, [3, 2]))
  }
}

test "paint that cuts the best dive off from its knob loses the par, though its route is clear" {
  var own = OwnCave("Hall", Layout { ..blank, knobs: [point(1440, 560)] })
  rig = rig_along(own.cave, [(144, 92)], starting_ties: blank.ties, knobs: [0])
  own.record(dived(rig))
  after = changed(own, painted(own.layout, [paint(:slot, 1, [(1440, 790)])]))
  expect after.fault is none
    and rig_from(after, OwnPlan { route: rig.route, knobs: [] }).is_complete()
  expect own.par() == 1 and after.par() is none
}

test "a par goes if its dive would snag, though its plan still keeps every rule" {
  spur = [(1440, 400), (1440, 840)]
  var own = OwnCave("Spur", painted(blank, [paint(:rock, 1, spur)]))
  rig = rig_along(own.cave, [(144, 99)], starting_ties: blank.ties)
  own.record(dived(rig))
  after = changed(own, painted(own.layout, [paint(:slot, 1, spur)]))
  expect after.fault is none and carry_over(own, after, rig).route == rig.route
  expect own.par() == 0 and after.par() is none
}

test "paint that leaves the map as it was isn't an edit" {
  expect edited(won_with([2]), painted(copy_of(0), [paint(:rock, 1, [(2600, 200)])])) is none
}
