// The caves that the player has got out of.
import json { Json }

// `fewest_ties` is keyed by the cave's name, so that caves can be added or moved.
pub data Logbook { fewest_ties: Map<Text, Int> = Map() }
pub Logbook is Json

pub fn Logbook.record(edit self, cave: Str, ties: Int) {
  // A worse dive never replaces a better one, and other caves' records are left alone.
  claim @fewest_ties.get(cave) == min(ties, (old @fewest_ties).get(cave) else ties)
  claim every other, best in old @fewest_ties { other == cave or @fewest_ties.get(other) == best }

  @fewest_ties[cave] = min(ties, @fewest_ties.get(cave) else ties)
}

pub type Standing = not_done | out | at_par

pub fn Logbook.standing(self, cave: Str, par: Int) -> Standing {
  best = @fewest_ties.get(cave) else return :not_done
  if best <= par { :at_par } else { :out }
}
