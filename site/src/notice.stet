// Why the last thing that the player tried didn't work. The status shows it until their next move.
import ./rig { TieRefusal }

pub type EditRefusal = bad_name | too_many_knobs | knob_is_there | out_of_paint

pub type Notice =
  | too_tight
  | route_is_done
  | cannot_tie(TieRefusal)
  | cannot_edit(EditRefusal)
  | bad_link

pub var latest: Notice? = none

pub fn show(problem: Notice) { @latest = problem }

pub fn clear() { @latest = none }
