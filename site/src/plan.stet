// A plan as it's stored. It may come back damaged, or to a cave that has been reshaped, so it's
// rigged afresh by the rules that a drawn one obeys.
import json { Json }
import ./cave { Cave }
import ./geometry { Point }
import ./rig { Rig, is_route, passes }

// `ties` is the name that a rig's `tied_knobs` are stored under.
pub data Plan { route: List<Point>, ties: List<Int> }
pub Plan is Json { is_saved = true }

pub fn Plan.of(rig: Rig) -> Plan { Plan { route: rig.route, ties: rig.tied_knobs } }

pub fn write_plan(rig: Rig) -> Text { json.encode(Plan.of(rig)) }

pub fn read_plan(text: Str, cave: Frozen<Cave>, starting_ties: Size) -> Rig {
  // Whatever was stored, it can't change the cave or the number of ties.
  claim identical(result.cave, cave) and result.starting_ties == starting_ties

  // It's used whole, or not at all.
  claim json.try_decode<Plan>(text) == Plan { route: result.route, ties: result.tied_knobs }
    or (result.route == [cave.entrance] and result.tied_knobs.is_empty())

  json.try_decode<Plan>(text)?.rigged_in(cave, starting_ties) else Rig(cave, starting_ties)
}

// No plan that a player can make is lost or altered by being stored.
pub proof fn every_plan_comes_back(rig: Rig) {
  claim identical(read_plan(write_plan(rig), rig.cave, rig.starting_ties), rig)
}

pub fn Plan.rigged_in(self, cave: Frozen<Cave>, starting_ties: Size) -> Rig? {
  claim (result is not none) == suits(@route, @ties, cave, starting_ties)
  claim if result is some(rig) {
    rig.route == @route
      and rig.tied_knobs == @ties
      and identical(rig.cave, cave)
      and rig.starting_ties == starting_ties
  }

  if @route.first() != cave.entrance { return none }
  var rig = Rig(cave, starting_ties)
  for i in 1..@route.size {
    invariant rig.route == @route[..i]

    if not rig.extend(@route[i]) { return none }
  }

  for done, knob in @ties {
    invariant rig.tied_knobs == @ties[..done]

    if rig.tied_knobs.has(knob) { return none }
    rig.tie(knob) catch _ { return none }
  }

  rig
}

pub spec fn suits(route: [Point], ties: [Int], cave: Cave, starting_ties: Size) -> Bool {
  is_route(cave, route) and ties.size <= starting_ties and every knob in ties {
    passes(cave, route, knob) and ties.count(tie => tie == knob) == 1
  }
}
