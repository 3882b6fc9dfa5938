import ./rule_helpers { rig_round_the_slot }

test "she feels nothing that she hasn't had in reach, and so no line ahead of her hand" {
  var dive = Dive(rig_round_the_slot([]))
  expect touches(dive).is_empty()
  while dive.phase != :over {
    dive.advance(0.1)
    for touch in touches(dive) {
      bodies = dive.holds()[..=dive.holds_done].map(hold => hold.body)
      expect bodies.any(body => is_within(body, touch.to.rounded(), reach + 10))
      if touch.surface == :line { expect touch.to.x >= F64(dive.hand().x) }
    }
  }

  // She ends at the slot's east lip, and has been nowhere near a wall.
  lips = touches(dive).filter(touch => touch.surface != :line)
  expect lips.size > 10 and lips.all(touch => touch.surface == :slot_lip and touch.from.x == 1200.0)
}
