// A cave that the player has made or been sent, with the dives that have got out of it.
import ./cave { Cave }
import ./dive { Dive }
import ./fitness { Fault, fault_in, is_fit }
import ./layout { Layout, Name }
import ./plan { Plan }
import ./rig { Rig }

// `sent` is the dive that came with a received cave, and `best` is the player's own. The layout
// can't be changed, so an edit makes a new cave, in which a dive has to get out afresh.
pub type OwnCave {
  pub readonly name: Name,
  pub readonly layout: Layout,
  pub readonly cave: Frozen<Cave>,
  pub readonly fault: Fault?,
  pub readonly sent: Frozen<Dive>? = none,
  pub readonly best: Frozen<Dive>? = none,
}
  // Only its name and its record can change, so a received cave keeps its par.
  claim every method {
    identical((@layout, @cave, @sent), old (@layout, @cave, @sent))
  }
  claim (@fault is none) == is_fit(@cave)
  // Whatever gives it a par or a done mark did get out of this very cave, and it's a fit one.
  claim if @sent is some(dive) { is_win_in(dive, @cave, @layout.ties) and @fault is none }
  claim if @best is some(dive) { is_win_in(dive, @cave, @layout.ties) and @fault is none }

// Rig's claims say that its plan keeps the rules, and Dive's that it got out along that plan's
// line.
pub spec fn is_win_in(dive: Dive, cave: Frozen<Cave>, starting_ties: Int) -> Bool {
  identical(dive.cave, cave)
    and dive.laying.rig.starting_ties == starting_ties
    and dive.outcome is some(:out(_))
}

pub fn OwnCave.new(take name: Name, take layout: Layout) -> OwnCave {
  claim result.name == name and result.layout == layout
  claim result.sent is none and result.best is none

  cave = Frozen.of(layout.carve())
  OwnCave { name, fault: fault_in(cave), layout, cave }
}

// Gives none unless the sender's plan gets her out.
pub fn OwnCave.received(take name: Name, take layout: Layout, plan: Plan) -> OwnCave? {
  claim if result is some(own) {
    own.name == name
      and own.layout == layout
      and own.best is none
      and own.sent is some(dive)
      and Plan.of(dive.laying.rig) == plan
  }

  own = OwnCave(name, layout)
  sent = try own.win_by(plan)
  OwnCave { ..own, sent: Frozen.of(sent) }
}

// Dives a plan unseen, and gives that dive if the plan keeps every rule and she gets out.
pub fn OwnCave.win_by(self, plan: Plan) -> Dive? {
  claim if result is some(dive) {
    @fault is none and is_win_in(dive, @cave, @layout.ties) and Plan.of(dive.laying.rig) == plan
  }

  if @fault is not none { return none }
  win_with(try plan.rigged_in(@cave, @layout.ties))
}

pub fn win_with(rig: Rig) -> Dive? {
  claim if result is some(dive) {
    dive.outcome is some(:out(_)) and identical(dive.laying.rig, rig)
  }

  // A finished plan is given up on only once it has been dived to the end.
  claim if result is none and rig.is_complete() {
    any Dive.is_out(tried) returned false {
      tried.phase == :over and identical(tried.laying.rig, rig)
    }
  }

  if not rig.is_complete() { return none }
  var dive = Dive(rig)
  dive.skip()
  if dive.is_out() { dive } else { none }
}

pub fn OwnCave.rename(edit self, take name: Name) {
  claim identical(self, OwnCave { ..old self, name })

  @name = name
}

pub fn OwnCave.record(edit self, take dive: Dive) {
  // The record is this dive if it's a win with fewer ties, and is otherwise left alone.
  spec is_better =
    old @best is none or (old @best is some(best) and ties_of(old dive) < ties_of(best))
  claim if @fault is none and is_win_in(old dive, @cave, @layout.ties) and is_better {
    identical(@best, some(Frozen.of(old dive)))
  } else {
    identical(self, old self)
  }

  if @fault is not none or not dive.is_out() { return }
  if dive.cave != @cave or dive.laying.rig.starting_ties != @layout.ties { return }
  if @best is some(best) and ties_of(best) <= ties_of(dive) { return }
  @best = Frozen.of(dive)
}

pub fn OwnCave.par(self) -> Int? {
  claim (result is none) == (@sent is none and @best is none)
  claim if (if @sent is none { @best } else { @sent }) is some(dive) {
    result == dive.laying.tie_points.size
  }

  if @sent is some(sent) { return ties_of(sent) }
  ties_of(try @best)
}

// The dive with the fewest ties that's known, which is the one that a link holds.
pub fn OwnCave.dive_to_share(self) -> Frozen<Dive>? {
  claim identical(result, @sent) or identical(result, @best)
  claim if @sent is some(sent) { result is some(dive) and ties_of(dive) <= ties_of(sent) }
  claim if @best is some(best) { result is some(dive) and ties_of(dive) <= ties_of(best) }

  if @sent is some(sent) and not (@best is some(best) and ties_of(best) < ties_of(sent)) {
    return sent
  }

  @best
}

fn ties_of(dive: Dive) -> Int { dive.laying.rig.tied_knobs.size }
