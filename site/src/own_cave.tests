import ./rule_helpers {
  copy_of, dived, first_bend, paint, painted, plan_over_the_bend, rig_in_copy,
}

test "par is the fewest ties that have got her out" {
  var own = first_bend()
  steps: List<(List<Int>, Int?)> = [([], none), ([0, 2], 2), ([], 2), ([2], 1), ([2, 4], 1)]
  for (knobs, par) in steps {
    own.record(dived(rig_in_copy(own, knobs)))
    expect own.par() == par and own.dive_to_share().map(it => ties_of(it)) == par
  }
}

test "a dive that's under way, or was in the cave before an edit, doesn't count" {
  rig = rig_in_copy(first_bend(), [2])
  var own = first_bend()
  own.record(Dive(rig))
  expect own.par() is none
  for layout in [
    Layout { ..copy_of(0), ties: 3 },
    painted(copy_of(0), [paint(:water, 1, [(300, 150)])]),
  ] {
    var edited = OwnCave("Edited", layout)
    edited.record(dived(rig))
    expect edited.par() is none
  }
}

test "a received cave keeps its par, and is shared on with the better dive" {
  var own = OwnCave.received("Sent", copy_of(0), plan_over_the_bend([0, 2])) else panic("refused")
  expect own.par() == 2 and own.best is none
  own.record(dived(rig_in_copy(own, [2, 4])))
  expect own.dive_to_share()?.laying.rig.tied_knobs == [0, 2]
  own.record(dived(rig_in_copy(own, [2])))
  expect own.par() == 2 and own.dive_to_share()?.laying.rig.tied_knobs == [2]
}
