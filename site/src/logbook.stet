// The caves that the player has got out of.
import json { Json }
import ./dive { Dive }
import ./laying { is_as_planned }
import ./way_out { leads_out }

// `fewest_ties` is keyed by the cave's name, so that caves can be added or moved.
pub type Logbook { pub readonly fewest_ties: Map<Text, Int> = Map() }
  // No record is ever lost, or replaced by a worse one.
  claim every method {
    every cave, best in old @fewest_ties { @fewest_ties.get(cave) is some(now) and now <= best }
  }

pub Logbook is Json

pub fn Logbook.new() -> Logbook {
  claim result.fewest_ties.is_empty()

  Logbook {}
}

pub fn Logbook.record(edit self, cave: Str, dive: Dive) {
  spec rig = dive.laying.rig
  spec line = dive.laying.line
  spec placed = rig.starting_ties - rig.ties_left

  // Nothing is written unless the planned line reached the chamber, and led back out.
  claim identical(self, old self)
    or (line.end == rig.cave.chamber
      and is_as_planned(line, dive.laying.tie_points, rig)
      and dive.outcome is some(:out(way))
      and leads_out(dive.cave, line, way.holds)
      and identical(dive.cave, rig.cave))

  // Such a dive counts for the ties that it spent, and other caves' records are left alone.
  claim if dive.outcome is some(:out(_)) {
    @fewest_ties.get(cave) == min(placed, (old @fewest_ties).get(cave) else placed)
  }

  claim every other: Text {
    other == cave or @fewest_ties.get(other) == (old @fewest_ties).get(other)
  }

  if not dive.is_out() { return }
  ties = dive.laying.tie_points.size
  @fewest_ties[cave] = min(ties, @fewest_ties.get(cave) else ties)
}

pub type Standing = not_done | out | at_par

pub fn Logbook.standing(self, cave: Str, par: Int) -> Standing {
  best = @fewest_ties.get(cave) else return :not_done
  if best <= par { :at_par } else { :out }
}
