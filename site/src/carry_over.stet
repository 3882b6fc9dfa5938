// Carries a plan over an edit to its cave.
import ./easing { eased, is_near }
import ./fitness { is_fit }
import ./geometry { Point }
import ./own_cave { OwnCave }
import ./own_plan { OwnPlan, plan_of, rig_from }
import ./rig { Rig, passes }

// Gives the whole plan if it can still keep every rule of rigging, and otherwise an empty one.
pub fn carry_over(before: OwnCave, after: OwnCave, rig: Rig) -> Rig {
  claim (result.route == [after.cave.entrance] and result.tied_knobs.is_empty())
    or (is_near(result.route, rig.route) and result.tied_knobs.size == rig.tied_knobs.size)
  claim every i, knob in result.tied_knobs {
    after.layout.knobs[knob] == before.layout.knobs[rig.tied_knobs[i]]
  }

  // Only a change to the walls can shift a route.
  claim if after.cave.barriers == before.cave.barriers {
    result.route == rig.route or result.route == [after.cave.entrance]
  }

  // A finished plan that's left clear is still a finished one.
  claim if rig.is_complete() and identical(rig.cave, before.cave) and after.fault is none {
    (result.is_complete() or not is_left_clear(before, after, rig))
      and if result.is_complete() { is_carried_from(before, rig, after, result) }
  }

  plan = plan_of(before, rig)
  proof ties_can_be_renumbered(before, after, rig, plan.knobs)
  carried = rig_from(after, plan)
  if carried.route == rig.route or after.cave.barriers == before.cave.barriers { return carried }
  knobs = plan.knobs.filter_map(knob => after.layout.knobs.find(knob))
  route = eased(rig.route, knobs, after.cave) else return carried
  rig_from(after, OwnPlan { ..plan, route })
}

// The ends haven't moved, the cave is fit, and the rig still has its ties, its route and its knobs.
pub spec fn is_left_clear(before: OwnCave, after: OwnCave, rig: Rig) -> Bool {
  opaque

  cave = after.cave
  (cave.entrance, cave.chamber) == (before.cave.entrance, before.cave.chamber)
    and is_fit(cave)
    and rig.tied_knobs.size <= after.layout.ties
    and (every i in 1..rig.route.size { cave.fits(rig.route[i - 1], rig.route[i]) })
    and every knob in rig.tied_knobs {
      before.layout.knobs.get(knob) is some(hint)
        and after.layout.knobs.find(hint) is some(number)
        and passes(cave, rig.route, number)
    }
}

// The ends and the tied knobs are the same, and the route has shifted only if it had to.
pub spec fn is_carried_from(before: OwnCave, rig: Rig, after: OwnCave, carried: Rig) -> Bool {
  opaque

  (after.cave.entrance, after.cave.chamber) == (before.cave.entrance, before.cave.chamber)
    and is_near(carried.route, rig.route)
    and (carried.route == rig.route or not is_left_clear(before, after, rig))
    and carried.tied_knobs.size == rig.tied_knobs.size
    and every i, knob in carried.tied_knobs {
      after.layout.knobs.get(knob) is some(hint)
        and before.layout.knobs.get(rig.tied_knobs[i]) == hint
    }
}

// If a plan is left clear, each of its ties still has a knob to itself after the edit. `hints` is
// where those knobs were put.
proof fn ties_can_be_renumbered(before: OwnCave, after: OwnCave, rig: Rig, hints: [Point]) {
  require hints.size == rig.tied_knobs.size
  require every i, knob in rig.tied_knobs { before.layout.knobs.get(knob) == hints[i] }

  spec numbers = hints.map(hint => after.layout.knobs.find(hint) else -1)
  claim if is_left_clear(before, after, rig) {
    hints.all(hint => after.layout.knobs.has(hint))
      and every number in numbers { numbers.count(other => other == number) == 1 }
  }

  // No knob is tied twice, and no two knobs were put in one place.
  ties_differ(rig.tied_knobs)
  prove every i in 0..hints.size {
    every j in 0..i { hints[i] != hints[j] }
  }
}

// Rig's claim counts each knob's ties. This says the same by position, by induction on the last.
proof fn ties_differ(ties: [Int]) {
  require every knob: Int { ties.count(tie => tie == knob) <= 1 }
  claim every i in 0..ties.size {
    every j in 0..i { ties[i] != ties[j] }
  }

  if ties.size > 0 {
    last = ties.size - 1
    ties_differ(ties[..last])

    prove every knob: Int {
      if ties[..last].has(knob) { ties[..last].count(tie => tie == knob) > 0 }
    }

    prove not ties[..last].has(ties[last])
  }
}
