import ./rule_helpers { rig_round_the_slot }

// Plays a dive to its end, and returns the phases that it went through.
fn watch(edit dive: Dive) -> List<Phase> {
  var phases: List<Phase> = [dive.phase]
  while dive.phase != :over {
    dive.advance(0.05)
    if phases.last() != dive.phase { phases.push(dive.phase) }
  }

  phases
}

test "a well tied dive goes through every phase, and ends at the entrance" {
  var dive = Dive(rig_round_the_slot([0]))
  expect not dive.is_out()
  expect watch(edit dive) == Phase.all
  expect dive.is_out() and dive.meters_from_entrance() < 0.2

  // Each of the two legs goes 8 m along and 4.8 m across.
  expect dive.meters_of_line().is_near(18.66, 0.01)
}

test "an untied dive ends with an arm in the slot" {
  var dive = Dive(rig_round_the_slot([]))
  _ = watch(edit dive)
  expect not dive.is_out() and dive.is_reaching_into_slot()

  // The slot's lip is 10 m from the entrance, and her hand gets up to 80 cm under it.
  expect 9.2 <= dive.meters_from_entrance() <= 9.6
}

test "skipping at any moment ends the dive as watching it does" {
  knobs = [0, 1][..each(0, 1, 2)]
  var watched = Dive(rig_round_the_slot(knobs)), skipped = Dive(rig_round_the_slot(knobs))
  _ = watch(edit watched)
  for _ in 0..each(0, 30, 100, 200, 900) { skipped.advance(0.05) }
  skipped.skip()
  expect (skipped.phase, skipped.outcome) == (watched.phase, watched.outcome)
  expect skipped.hand() == watched.hand()
}
