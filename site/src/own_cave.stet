// A cave that the player has made or been sent, with the dives that have got out of it.
import json { Json }
import ./cave { Cave }
import ./dive { Dive }
import ./fitness { Fault, fault_in }
import ./geometry { Point }
import ./layout { Layout, Name }
import ./plan { Plan }
import ./rig { Rig }

// `sent` is the dive that came with a received cave, and `best` is the player's own. The layout
// can't be changed, so an edit makes a new cave, which has neither.
pub type OwnCave {
  pub readonly name: Name,
  pub readonly layout: Layout,
  pub readonly cave: Frozen<Cave>,
  pub readonly fault: Fault?,
  pub readonly sent: Frozen<Dive>? = none,
  pub readonly best: Frozen<Dive>? = none,
}

pub fn OwnCave.new(take name: Name, take layout: Layout) -> OwnCave {
  cave = Frozen.of(layout.carve())
  OwnCave { name, fault: fault_in(cave), layout, cave }
}

// Gives none unless the sender's plan gets her out.
pub fn OwnCave.received(take name: Name, take layout: Layout, plan: Plan) -> OwnCave? {
  own = OwnCave(name, layout)
  sent = try own.win_by(plan)
  OwnCave { ..own, sent: Frozen.of(sent) }
}

// Dives a plan unseen, and gives that dive if the plan keeps every rule and she gets out.
pub fn OwnCave.win_by(self, plan: Plan) -> Dive? {
  if @fault is not none { return none }
  rig = try plan.rigged_in(@cave, @layout.ties)
  if not rig.is_complete() { return none }
  var dive = Dive(rig)
  dive.skip()
  if dive.is_out() { dive } else { none }
}

pub fn OwnCave.rename(edit self, take name: Name) { @name = name }

pub fn OwnCave.record(edit self, dive: Dive) {
  if @fault is not none or not dive.is_out() { return }
  if dive.cave != @cave or dive.laying.rig.starting_ties != @layout.ties { return }
  if @best is some(best) and ties_of(best) <= ties_of(dive) { return }
  @best = Frozen.of(dive)
}

pub fn OwnCave.par(self) -> Int? {
  if @sent is some(sent) { return ties_of(sent) }
  ties_of(try @best)
}

// The dive with the fewest ties that's known, which is the one that a link holds.
pub fn OwnCave.dive_to_share(self) -> Frozen<Dive>? {
  if @sent is some(sent) and not (@best is some(best) and ties_of(best) < ties_of(sent)) {
    return sent
  }

  @best
}

fn ties_of(dive: Dive) -> Int { dive.laying.rig.ties.size }

// A plan that can outlast an edit. Removing a knob changes the others' numbers, so this knows each
// tied knob by where it was put.
pub data OwnPlan { route: List<Point>, knobs: List<Point> }
pub OwnPlan is Json { is_saved = true }

pub fn OwnCave.plan_of(self, rig: Rig) -> OwnPlan {
  OwnPlan { route: rig.route, knobs: rig.ties.map(knob => @layout.knobs[knob]) }
}

pub fn OwnCave.empty_rig(self) -> Rig { Rig(@cave, @layout.ties) }

// Gives the whole plan if it keeps every rule of rigging here, and otherwise an empty one.
pub fn OwnCave.rig(self, plan: OwnPlan) -> Rig {
  var ties = List<Int>()
  for knob in plan.knobs { ties.push(@layout.knobs.find(knob) else return @empty_rig()) }
  Plan { route: plan.route, ties }.rigged_in(@cave, @layout.ties) else @empty_rig()
}
