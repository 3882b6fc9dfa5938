// What the page says to the player.
import ./game { Notice }
import ./rig { Rig }

pub fn while_rigging(rig: Rig, notice: Notice?) -> Text {
  if rig.is_out_of_air() and not rig.is_complete() {
    return "That's as far as your air will go. Undo, or clear the route."
  }

  if notice is some(problem) { return about(problem) }
  if rig.route.size == 1 {
    return "Drag from the entrance to draw your route to the chamber."
  }

  if not rig.is_complete() { return "Carry the route on to the chamber." }
  "Picture the line pulled taut. Press knobs to tie it clear of the slots, and then dive."
}

fn about(notice: Notice) -> Str {
  match notice {
    :too_tight => "A diver can't get through there. Keep to the blue water."
    :route_is_done => "The route is finished. To change it, drag from any point on it."
    :cannot_tie(:too_far) => "Your route doesn't pass close enough to that knob."
    :cannot_tie(:none_left) => "You have no ties left. Press a tied knob to take its tie back."
  }
}
