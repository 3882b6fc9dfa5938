import ./helpers { rig_round_the_slot }

fn dive_with(knobs: [Int]) -> Dive {
  var rig = rig_round_the_slot()
  for knob in knobs { rig.tie(knob) }
  Dive(rig)
}

fn finished_with(knobs: [Int]) -> Dive {
  var dive = dive_with(knobs)
  dive.skip()
  dive
}

test "a dive that snagged, or that's still on its way in, isn't logged" {
  var logbook = Logbook()
  logbook.record("Hall", each(finished_with([]), dive_with([0])))
  expect logbook.standing("Hall", 1) == :not_done
}

test "the logbook keeps the fewest ties that got her out" {
  var logbook = Logbook()
  logbook.record("Hall", finished_with([0, 1]))
  expect logbook.standing("Hall", 1) == :out
  for knobs in [[0].list(), [1, 2].list(), List<Int>()] {
    logbook.record("Hall", finished_with(knobs))
  }

  expect logbook.standing("Hall", 1) == :at_par and logbook.standing("Hall", 0) == :out
  expect logbook.standing("Other", 1) == :not_done
}
