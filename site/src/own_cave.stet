// A cave that the player has made or been sent, with the dives that have got out of it.
import json { Json }
import ./cave { Cave }
import ./dive { Dive }
import ./easing { eased, is_near }
import ./fitness { Fault, fault_in, is_fit }
import ./geometry { Point }
import ./layout { Layout, Name }
import ./plan { Plan, suits }
import ./rig { Rig, passes }

// `sent` is the dive that came with a received cave, and `best` is the player's own. The layout
// can't be changed, so an edit makes a new cave, in which a dive has to get out afresh.
pub type OwnCave {
  pub readonly name: Name,
  pub readonly layout: Layout,
  pub readonly cave: Frozen<Cave>,
  pub readonly fault: Fault?,
  pub readonly sent: Frozen<Dive>? = none,
  pub readonly best: Frozen<Dive>? = none,
}
  // Only its name and its record can change, so a received cave keeps its par.
  claim every method {
    identical((@layout, @cave, @sent), old (@layout, @cave, @sent))
  }
  claim (@fault is none) == is_fit(@cave)
  // Whatever gives it a par or a done mark did get out of this very cave, and it's a fit one.
  claim if @sent is some(dive) { is_win_in(dive, @cave, @layout.ties) and @fault is none }
  claim if @best is some(dive) { is_win_in(dive, @cave, @layout.ties) and @fault is none }

// Rig's claims say that its plan keeps the rules, and Dive's that it got out along that plan's
// line.
pub spec fn is_win_in(dive: Dive, cave: Frozen<Cave>, starting_ties: Int) -> Bool {
  identical(dive.cave, cave)
    and dive.laying.rig.starting_ties == starting_ties
    and dive.outcome is some(:out(_))
}

pub fn OwnCave.new(take name: Name, take layout: Layout) -> OwnCave {
  claim result.name == name and result.layout == layout
  claim result.sent is none and result.best is none

  cave = Frozen.of(layout.carve())
  OwnCave { name, fault: fault_in(cave), layout, cave }
}

// Gives none unless the sender's plan gets her out.
pub fn OwnCave.received(take name: Name, take layout: Layout, plan: Plan) -> OwnCave? {
  claim if result is some(own) {
    own.name == name
      and own.layout == layout
      and own.best is none
      and own.sent is some(dive)
      and Plan.of(dive.laying.rig) == plan
  }

  own = OwnCave(name, layout)
  sent = try own.win_by(plan)
  OwnCave { ..own, sent: Frozen.of(sent) }
}

// Dives a plan unseen, and gives that dive if the plan keeps every rule and she gets out.
pub fn OwnCave.win_by(self, plan: Plan) -> Dive? {
  claim if result is some(dive) {
    @fault is none and is_win_in(dive, @cave, @layout.ties) and Plan.of(dive.laying.rig) == plan
  }

  if @fault is not none { return none }
  win_with(try plan.rigged_in(@cave, @layout.ties))
}

fn win_with(rig: Rig) -> Dive? {
  claim if result is some(dive) {
    dive.outcome is some(:out(_)) and identical(dive.laying.rig, rig)
  }

  // A finished plan is given up on only once it has been dived to the end.
  claim if result is none and rig.is_complete() {
    any Dive.is_out(tried) returned false {
      tried.phase == :over and identical(tried.laying.rig, rig)
    }
  }

  if not rig.is_complete() { return none }
  var dive = Dive(rig)
  dive.skip()
  if dive.is_out() { dive } else { none }
}

// The cave after an edit, or none if that changes nothing, as when rock is painted on rock.
pub fn OwnCave.edited(self, take layout: Layout) -> OwnCave? {
  require @sent is none
  claim if result is some(after) {
    after.name == @name and after.layout == layout and after.sent is none
  } else {
    layout.carve() == @cave and (layout.ties, layout.knobs) == (@layout.ties, @layout.knobs)
  }

  // No edit gives a par to a cave that had none, or changes a par to another number.
  claim if result is some(after) { after.par() is none or after.par() == @par() }

  // A par is kept only by a dive with the same ends and knobs, and all but the same route.
  claim if result is some(after) and after.best is some(kept) {
    @best is some(best) and is_same_plan(self, best.laying.rig, after, kept.laying.rig)
  }

  // An edit that leaves the dive clear loses the par only if it's been tried, and hasn't got out.
  claim if result is some(after) and @best is some(best) and after.best is none {
    if is_left_clear(self, after, best.laying.rig) {
      any win_with(tried) returned none {
        identical(tried.cave, after.cave)
          and tried.is_complete()
          and is_same_plan(self, best.laying.rig, after, tried)
      }
    }
  }

  after = OwnCave(@name, layout)
  if after.cave == @cave and (layout.ties, layout.knobs) == (@layout.ties, @layout.knobs) {
    return none
  }

  if after.fault is not none { return after }
  best = @best else return after

  // A route that's still clear isn't enough, since paint can take away what held its line.
  rig = after.carry_over(self, best.laying.rig)
  prove identical(rig.cave, after.cave)
  prove if rig.is_complete() { is_same_plan(self, best.laying.rig, after, rig) }
  again = win_with(rig) else return after
  OwnCave { ..after, best: Frozen.of(again) }
}

// The ends haven't moved, the cave is fit, and the rig still has its ties, its route and its knobs.
spec fn is_left_clear(before: OwnCave, after: OwnCave, rig: Rig) -> Bool {
  opaque

  cave = after.cave
  (cave.entrance, cave.chamber) == (before.cave.entrance, before.cave.chamber)
    and is_fit(cave)
    and rig.tied_knobs.size <= after.layout.ties
    and (every i in 1..rig.route.size { cave.fits(rig.route[i - 1], rig.route[i]) })
    and every knob in rig.tied_knobs {
      before.layout.knobs.get(knob) is some(hint)
        and after.layout.knobs.find(hint) is some(number)
        and passes(cave, rig.route, number)
    }
}

// The ends and the tied knobs are the same, and the route has shifted only if it had to.
spec fn is_same_plan(before: OwnCave, rig: Rig, after: OwnCave, carried: Rig) -> Bool {
  opaque

  (after.cave.entrance, after.cave.chamber) == (before.cave.entrance, before.cave.chamber)
    and is_near(carried.route, rig.route)
    and (carried.route == rig.route or not is_left_clear(before, after, rig))
    and carried.tied_knobs.size == rig.tied_knobs.size
    and every i, knob in carried.tied_knobs {
      after.layout.knobs.get(knob) is some(hint)
        and before.layout.knobs.get(rig.tied_knobs[i]) == hint
    }
}

pub fn OwnCave.rename(edit self, take name: Name) {
  claim identical(self, OwnCave { ..old self, name })

  @name = name
}

pub fn OwnCave.record(edit self, dive: Dive) {
  // The record is this dive if it's a win with fewer ties, and is otherwise left alone.
  spec is_better = old @best is none or (old @best is some(best) and ties_of(dive) < ties_of(best))
  claim if @fault is none and is_win_in(dive, @cave, @layout.ties) and is_better {
    identical(@best, some(Frozen.of(dive)))
  } else {
    identical(self, old self)
  }

  if @fault is not none or not dive.is_out() { return }
  if dive.cave != @cave or dive.laying.rig.starting_ties != @layout.ties { return }
  if @best is some(best) and ties_of(best) <= ties_of(dive) { return }
  @best = Frozen.of(dive)
}

pub fn OwnCave.par(self) -> Int? {
  claim (result is none) == (@sent is none and @best is none)
  claim if (if @sent is none { @best } else { @sent }) is some(dive) {
    result == dive.laying.tie_points.size
  }

  if @sent is some(sent) { return ties_of(sent) }
  ties_of(try @best)
}

// The dive with the fewest ties that's known, which is the one that a link holds.
pub fn OwnCave.dive_to_share(self) -> Frozen<Dive>? {
  claim identical(result, @sent) or identical(result, @best)
  claim if @sent is some(sent) { result is some(dive) and ties_of(dive) <= ties_of(sent) }
  claim if @best is some(best) { result is some(dive) and ties_of(dive) <= ties_of(best) }

  if @sent is some(sent) and not (@best is some(best) and ties_of(best) < ties_of(sent)) {
    return sent
  }

  @best
}

fn ties_of(dive: Dive) -> Int { dive.laying.rig.tied_knobs.size }

// A plan that can outlast an edit. Removing a knob changes the others' numbers, so this knows each
// tied knob by where it was put.
pub data OwnPlan { route: List<Point>, knobs: List<Point> }
pub OwnPlan is Json { is_saved = true }

pub fn OwnCave.plan_of(self, rig: Rig) -> OwnPlan {
  OwnPlan { route: rig.route, knobs: rig.tied_knobs.map(knob => @layout.knobs[knob]) }
}

pub fn OwnCave.empty_rig(self) -> Rig { Rig(@cave, @layout.ties) }

// Gives the whole plan if it keeps every rule of rigging here, and otherwise an empty one.
pub fn OwnCave.rig(self, plan: OwnPlan) -> Rig {
  spec numbers = plan.knobs.map(knob => @layout.knobs.find(knob) else -1)
  claim identical(result.cave, @cave) and result.starting_ties == @layout.ties
  claim if plan.knobs.all(knob => @layout.knobs.has(knob))
      and suits(plan.route, numbers, @cave, @layout.ties) {
    result.route == plan.route and result.tied_knobs == numbers
  } else {
    result.route == [@cave.entrance] and result.tied_knobs.is_empty()
  }

  // A tie never passes to another knob.
  claim every i, knob in result.tied_knobs { @layout.knobs[knob] == plan.knobs[i] }

  var ties = List<Int>()
  for done, knob in plan.knobs {
    invariant ties == numbers[..done] and plan.knobs[..done].all(it => @layout.knobs.has(it))

    ties.push(@layout.knobs.find(knob) else return @empty_rig())
  }

  Plan { route: plan.route, ties }.rigged_in(@cave, @layout.ties) else @empty_rig()
}

// Brings a plan over from the cave that this one was before an edit.
pub fn OwnCave.carry_over(self, before: OwnCave, rig: Rig) -> Rig {
  claim (result.route == [@cave.entrance] and result.tied_knobs.is_empty())
    or (is_near(result.route, rig.route) and result.tied_knobs.size == rig.tied_knobs.size)
  claim every i, knob in result.tied_knobs {
    @layout.knobs[knob] == before.layout.knobs[rig.tied_knobs[i]]
  }

  // Only a change to the walls can shift a route.
  claim if @cave.barriers == before.cave.barriers {
    result.route == rig.route or result.route == [@cave.entrance]
  }

  // A finished plan that's left clear is still a finished one.
  claim if rig.is_complete() and identical(rig.cave, before.cave) and @fault is none {
    (result.is_complete() or not is_left_clear(before, self, rig))
      and if result.is_complete() { is_same_plan(before, rig, self, result) }
  }

  plan = before.plan_of(rig)

  // No two knobs were put in one place, so the ties are still on different knobs when renumbered.
  spec numbers = plan.knobs.map(knob => @layout.knobs.find(knob) else -1)
  prove every i, knob in rig.tied_knobs {
    0 <= knob < before.layout.knobs.size and plan.knobs[i] == before.layout.knobs[knob]
  }

  prove every i in 0..rig.tied_knobs.size {
    every j in 0..i { rig.tied_knobs[i] != rig.tied_knobs[j] }
  } by {
    ties_differ(rig.tied_knobs)
  }

  prove every i in 0..rig.tied_knobs.size {
    every j in 0..i { plan.knobs[i] != plan.knobs[j] }
  }

  prove if is_left_clear(before, self, rig) { plan.knobs.all(knob => @layout.knobs.has(knob)) }
  prove if is_left_clear(before, self, rig) {
    every n in numbers { numbers.count(tie => tie == n) == 1 }
  }

  var carried = @rig(plan)
  prove if is_left_clear(before, self, rig)
      and rig.is_complete()
      and identical(rig.cave, before.cave) {
    carried.route == rig.route
  }

  if carried.route != rig.route and @cave.barriers != before.cave.barriers {
    knobs = plan.knobs.filter_map(knob => @layout.knobs.find(knob))
    if eased(rig.route, knobs, @cave) is some(route) { carried = @rig(OwnPlan { ..plan, route }) }
  }

  prove if rig.is_complete()
      and identical(rig.cave, before.cave)
      and @fault is none
      and carried.is_complete() {
    is_same_plan(before, rig, self, carried)
  }

  carried
}

proof fn ties_differ(ties: [Int]) {
  require every knob: Int { ties.count(tie => tie == knob) <= 1 }
  claim every i in 0..ties.size {
    every j in 0..i { ties[i] != ties[j] }
  }

  if ties.size > 0 {
    last = ties.size - 1
    ties_differ(ties[..last])

    prove every knob: Int {
      if ties[..last].has(knob) { ties[..last].count(tie => tie == knob) > 0 }
    }

    prove not ties[..last].has(ties[last])
  }
}
