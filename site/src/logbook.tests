import ./rule_helpers { dived, rig_round_the_slot }

test "a dive that snagged, or that's still on its way in, isn't logged" {
  var logbook = Logbook()
  logbook.record("Hall", each(dived(rig_round_the_slot([])), Dive(rig_round_the_slot([0]))))
  expect logbook.standing("Hall", 1) == :not_done
}

test "the logbook keeps the fewest ties that got her out" {
  var logbook = Logbook()
  logbook.record("Hall", dived(rig_round_the_slot([0, 1])))
  expect logbook.standing("Hall", 1) == :out
  for knobs in [[0].list(), [1, 2].list(), List<Int>()] {
    logbook.record("Hall", dived(rig_round_the_slot(knobs)))
  }

  expect logbook.standing("Hall", 1) == :at_par and logbook.standing("Hall", 0) == :out
  expect logbook.standing("Other", 1) == :not_done
}
