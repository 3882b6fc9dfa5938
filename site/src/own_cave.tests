import ./helpers { point }
import ./layout { copy_of, paint, painted }
import ./levels { routes }
import ./steer { steer }

pub fn first_bend() -> OwnCave { OwnCave("First Bend", copy_of(0)) }

// Follows the route that makes par in one of the eight. Knobs are counted from 0.
pub fn rigged(own: OwnCave, knobs: [Int], level: Int = 0) -> Rig {
  var rig = own.empty_rig()
  for (x, y) in routes[level] { expect steer(edit rig, point(x * 10, y * 10)) }
  expect steer(edit rig, own.cave.chamber)
  for knob in knobs { rig.tie(knob) }
  rig
}

pub fn dived(rig: Rig) -> Dive {
  var dive = Dive(rig)
  dive.skip()
  dive
}

pub fn plan_over_the_bend(knobs: [Int]) -> Plan {
  Plan { route: rigged(first_bend(), []).route, ties: knobs }
}

test "par is the fewest ties that have got her out" {
  var own = first_bend()
  steps: List<(List<Int>, Int?)> = [([], none), ([0, 2], 2), ([], 2), ([2], 1), ([2, 4], 1)]
  for (knobs, par) in steps {
    own.record(dived(rigged(own, knobs)))
    expect own.par() == par and own.dive_to_share().map(it => ties_of(it)) == par
  }
}

test "a dive that's under way, or was in the cave before an edit, doesn't count" {
  rig = rigged(first_bend(), [2])
  var own = first_bend()
  own.record(Dive(rig))
  expect own.par() is none
  for layout in [
    Layout { ..copy_of(0), ties: 3 },
    painted(copy_of(0), [paint(:water, 1, [(300, 150)])]),
  ] {
    var edited = OwnCave("Edited", layout)
    edited.record(dived(rig))
    expect edited.par() is none
  }
}

test "a received cave keeps its par, and is shared on with the better dive" {
  var own = OwnCave.received("Sent", copy_of(0), plan_over_the_bend([0, 2])) else panic("refused")
  expect own.par() == 2 and own.best is none
  own.record(dived(rigged(own, [2, 4])))
  expect own.dive_to_share()?.laying.rig.ties == [0, 2]
  own.record(dived(rigged(own, [2])))
  expect own.par() == 2 and own.dive_to_share()?.laying.rig.ties == [2]
}

test "whichever knob is removed, a tie stays on its own knob or the plan goes" {
  (own, removed) = (first_bend(), each(0..5))
  rig = rigged(own, [3, 2])
  knobs = own.layout.knobs.filter(it => it != own.layout.knobs[removed])
  edited = OwnCave("Edited", Layout { ..own.layout, knobs })
  after = edited.carry_over(own, rig)
  if removed is 2 | 3 {
    expect after == edited.empty_rig()
  } else {
    expect after.route == rig.route
    expect after.ties.map(it => edited.cave.knobs[it]) == rig.ties.map(it => own.cave.knobs[it])
  }
}

test "a plan outlasts just the edits that leave it within the rules" {
  own = first_bend()
  (layout, plan) = (own.layout, own.plan_of(rigged(own, [2])))
  (edited, stays) = each(
    (Layout { ..layout, ties: 1 }, true),
    (Layout { ..layout, ties: 0 }, false),
    (Layout { ..layout, entrance: point(321, 1220) }, false),
    (Layout { ..layout, chamber: point(2560, 1180) }, true),
    (Layout { ..layout, chamber: plan.route[100] }, false),
    (painted(layout, [paint(:rock, 3, [(1420, 1100)])]), true),
    (painted(layout, [paint(:slot, 1, [(960, 760)])]), false),
  )
  after = OwnCave("Edited", edited).rig(plan)
  expect (after.route.size, after.ties.size) == if stays { (plan.route.size, 1) } else { (1, 0) }
}
