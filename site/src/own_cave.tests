import random
import ./geometry { is_within }
import ./layout { blank }
import ./levels { levels }
import ./rule_helpers {
  copy_of, dived, first_bend, paint, painted, plan_over_the_bend, point, rig_along, rig_in_copy,
  scraping, won_with,
}

test "par is the fewest ties that have got her out" {
  var own = first_bend()
  steps: List<(List<Int>, Int?)> = [([], none), ([0, 2], 2), ([], 2), ([2], 1), ([2, 4], 1)]
  for (knobs, par) in steps {
    own.record(dived(rig_in_copy(own, knobs)))
    expect own.par() == par and own.dive_to_share().map(it => ties_of(it)) == par
  }
}

test "a dive that's under way, or was in the cave before an edit, doesn't count" {
  rig = rig_in_copy(first_bend(), [2])
  var own = first_bend()
  own.record(Dive(rig))
  expect own.par() is none
  for layout in [
    Layout { ..copy_of(0), ties: 3 },
    painted(copy_of(0), [paint(:water, 1, [(300, 150)])]),
  ] {
    var edited = OwnCave("Edited", layout)
    edited.record(dived(rig))
    expect edited.par() is none
  }
}

test "a received cave keeps its par, and is shared on with the better dive" {
  var own = OwnCave.received("Sent", copy_of(0), plan_over_the_bend([0, 2])) else panic("refused")
  expect own.par() == 2 and own.best is none
  own.record(dived(rig_in_copy(own, [2, 4])))
  expect own.dive_to_share()?.laying.rig.tied_knobs == [0, 2]
  own.record(dived(rig_in_copy(own, [2])))
  expect own.par() == 2 and own.dive_to_share()?.laying.rig.tied_knobs == [2]
}

test "whichever knob is removed, a tie stays on its own knob or the plan goes" {
  (own, removed) = (first_bend(), each(0..5))
  rig = rig_in_copy(own, [3, 2])
  knobs = own.layout.knobs.filter(it => it != own.layout.knobs[removed])
  edited = OwnCave("Edited", Layout { ..own.layout, knobs })
  after = edited.carry_over(own, rig)
  if removed is 2 | 3 {
    expect after == edited.empty_rig()
  } else {
    expect after.route == rig.route
    expect after.tied_knobs.map(it => edited.cave.knobs[it])
      == rig.tied_knobs.map(it => own.cave.knobs[it])
  }
}

test "a plan outlasts just the edits that leave it within the rules" {
  own = first_bend()
  (layout, plan) = (own.layout, own.plan_of(rig_in_copy(own, [2])))
  (edited, stays) = each(
    (Layout { ..layout, ties: 1 }, true),
    (Layout { ..layout, ties: 0 }, false),
    (Layout { ..layout, entrance: point(321, 1220) }, false),
    (Layout { ..layout, chamber: point(2560, 1180) }, true),
    (Layout { ..layout, chamber: plan.route[100] }, false),
    (painted(layout, [paint(:rock, 3, [(1420, 1100)])]), true),
    (painted(layout, [paint(:slot, 1, [(960, 760)])]), false),
  )
  after = OwnCave("Edited", edited).rig(plan)
  expect (after.route.size, after.tied_knobs.size)
    == if stays { (plan.route.size, 1) } else { (1, 0) }
}

fn changed(own: OwnCave, layout: Layout) -> OwnCave {
  own.edited(layout) else panic("nothing changed")
}

test "a par outlasts just the touch-ups, and no edit gives one to a cave that had none" {
  (layout, route) = (copy_of(0), plan_over_the_bend([]).route)
  (edited, is_kept) = each(
    (Layout { ..layout, ties: 6 }, true),
    (Layout { ..layout, ties: 1 }, true),
    (Layout { ..layout, ties: 0 }, false),
    (Layout { ..layout, entrance: point(321, 1220) }, false),
    (Layout { ..layout, chamber: point(2521, 1180) }, false),
    (Layout { ..layout, chamber: route[100] }, false),
    (Layout { ..layout, knobs: layout.knobs + [point(840, 540)] }, true),
    (Layout { ..layout, knobs: layout.knobs + [point(1400, 1320)] }, false),
    (painted(layout, [paint(:water, 2, [(2520, 1000), (2520, 400)])]), true),
    (painted(layout, [paint(:water, 3, [(320, 1220), (2520, 1180)])]), true),
    (painted(layout, [paint(:rock, 1, [(1660, 590)])]), false),
    (painted(layout, [paint(:slot, 1, [(960, 760)])]), false),
    // The tied knob follows its wall for more than a meter.
    (painted(layout, [paint(:water, 3, [(1420, 200)])]), true),
  )
  expect changed(won_with([2]), edited).par() == if is_kept { some(1) } else { none }
  expect changed(first_bend(), edited).par() is none
}

test "removing a knob that the best dive tied loses the par, even if that tie wasn't needed" {
  (own, removed) = (won_with([3, 2]), each(0..5))
  knobs = own.layout.knobs.filter(it => it != own.layout.knobs[removed])
  after = changed(own, Layout { ..own.layout, knobs })
  expect after.par() == if removed is 2 | 3 { none } else { some(2) }
  if after.best is some(best) {
    expect after.plan_of(best.laying.rig) == own.plan_of(rig_in_copy(own, [3, 2]))
  }
}

test "paint that cuts the best dive off from its knob loses the par, though its route is clear" {
  var own = OwnCave("Hall", Layout { ..blank, knobs: [point(1440, 560)] })
  rig = rig_along(own.cave, [(144, 92)], starting_ties: blank.ties, knobs: [0])
  own.record(dived(rig))
  after = changed(own, painted(own.layout, [paint(:slot, 1, [(1440, 790)])]))
  expect after.fault is none and after.rig(OwnPlan { route: rig.route, knobs: [] }).is_complete()
  expect own.par() == 1 and after.par() is none
}

test "a par goes if its dive would snag, though its plan still keeps every rule" {
  spur = [(1440, 400), (1440, 840)]
  var own = OwnCave("Spur", painted(blank, [paint(:rock, 1, spur)]))
  rig = rig_along(own.cave, [(144, 99)], starting_ties: blank.ties)
  own.record(dived(rig))
  after = changed(own, painted(own.layout, [paint(:slot, 1, spur)]))
  expect after.fault is none and after.carry_over(own, rig).route == rig.route
  expect own.par() == 0 and after.par() is none
}

test "paint that leaves the map as it was isn't an edit" {
  expect won_with([2]).edited(painted(copy_of(0), [paint(:rock, 1, [(2600, 200)])])) is none
}

fn watered(layout: Layout, seed: Int) -> Layout {
  var rng = random.new(seed)
  (x, y) = (rng.below(2880), rng.below(1620))
  path = List.filled_by(1 + rng.below(2), _ => (x + rng.below(400), y + rng.below(800) - 400))
  painted(layout, [paint(:water, 1 + rng.below(3), path)])
}

// Water may move a knob out of reach, so this gives up those ties.
fn within_reach(rig: Rig, after: Cave) -> Rig {
  var kept = rig
  for knob in rig.tied_knobs {
    perch = after.knobs[knob].perch
    if not rig.route.any(it => is_within(it, perch, 260) and after.fits(it, perch)) {
      kept.untie(knob)
    }
  }

  kept
}

test "water, near or far, leaves a plan its ties, and shifts its route only to stay clear" {
  set_time_limit(120s)
  level = each(0..levels.size)
  var own = OwnCave("Wet", copy_of(level)), shifted = 0
  for seed in 100 * level..100 * level + 30 {
    after = OwnCave("Wet", watered(own.layout, seed))
    if after.fault is not none { continue }
    for hand in 0..10 {
      rig = within_reach(scraping(own, level, 10 * seed + hand), after.cave)
      carried = after.carry_over(own, rig)
      expect carried.route.size == rig.route.size and carried.tied_knobs == rig.tied_knobs
      expect carried.is_complete() == rig.is_complete()
      for i, at in carried.route { expect is_within(at, rig.route[i], 10) }
      is_clear = every i in 1..rig.route.size { after.cave.fits(rig.route[i - 1], rig.route[i]) }
      expect (carried.route == rig.route) == is_clear
      if not is_clear { shifted += 1 }
    }

    if seed % 4 == 0 { own = after }
  }

  expect shifted > 0
}
