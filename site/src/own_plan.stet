// The plan in a player's own cave, in a form that doesn't depend on how its knobs are numbered.
import json { Json }
import ./geometry { Point }
import ./own_cave { OwnCave }
import ./plan { Plan, suits }
import ./rig { Rig }

// Removing a knob changes the others' numbers, so this knows each tied knob by where it was put.
pub data OwnPlan { route: List<Point>, knobs: List<Point> }
pub OwnPlan is Json { is_saved = true }

pub fn plan_of(own: OwnCave, rig: Rig) -> OwnPlan {
  OwnPlan { route: rig.route, knobs: rig.tied_knobs.map(knob => own.layout.knobs[knob]) }
}

pub fn empty_rig(own: OwnCave) -> Rig { Rig(own.cave, own.layout.ties) }

// Gives the whole plan if it keeps every rule of rigging here, and otherwise an empty one.
pub fn rig_from(own: OwnCave, plan: OwnPlan) -> Rig {
  spec numbers = plan.knobs.map(knob => own.layout.knobs.find(knob) else -1)
  claim identical(result.cave, own.cave) and result.starting_ties == own.layout.ties
  claim if plan.knobs.all(knob => own.layout.knobs.has(knob))
      and suits(plan.route, numbers, own.cave, own.layout.ties) {
    result.route == plan.route and result.tied_knobs == numbers
  } else {
    result.route == [own.cave.entrance] and result.tied_knobs.is_empty()
  }

  // A tie never passes to another knob.
  claim every i, knob in result.tied_knobs { own.layout.knobs[knob] == plan.knobs[i] }

  var ties = List<Int>()
  for done, knob in plan.knobs {
    invariant ties == numbers[..done] and plan.knobs[..done].all(it => own.layout.knobs.has(it))

    ties.push(own.layout.knobs.find(knob) else return empty_rig(own))
  }

  Plan { route: plan.route, ties }.rigged_in(own.cave, own.layout.ties) else empty_rig(own)
}
