// What the page says to the player.
import ./dive { Dive }
import ./editing { Tool }
import ./fitness { Flaw }
import ./kept_caves { Entry }
import ./layout { most_dabs, most_knobs }
import ./notice { Notice }
import ./own_cave { OwnCave }
import ./rig { Rig }

pub fn while_rigging(rig: Rig, notice: Notice?, snag: Dive?) -> Text {
  if rig.is_out_of_air() and not rig.is_complete() {
    return "That's as far as your air will go. Undo, or clear the route."
  }

  if notice is some(problem) { return about(problem) }
  if rig.route.size == 1 {
    return "Drag from the entrance to draw your route to the chamber."
  }

  if not rig.is_complete() { return "Carry the route on to the chamber." }
  if snag is some(dive) {
    return "You lost the line at the cross, {meters(dive.meters_from_entrance())} from the entrance. Rig it again."
  }

  "Picture the line pulled taut. Press knobs to tie it clear of the slots, and then dive."
}

pub fn about(notice: Notice) -> Text {
  match notice {
    :too_tight => "A diver can't get through there. Keep to the blue water."
    :route_is_done => "The route is finished. To change it, drag from any point on it."
    :cannot_tie(:too_far) => "Your route doesn't pass close enough to that knob."
    :cannot_tie(:none_left) => "You have no ties left. Press a tied knob to take its tie back."
    :bad_link => "That link isn't a cave that can be dived."
    :cannot_edit(:bad_name) => "A cave's name needs 1 to 30 characters."
    :cannot_edit(:too_many_knobs) =>
      "A cave can have only {most_knobs} knobs. Press one to remove it."
    :cannot_edit(:knob_is_there) => "You've put a knob there already."
    :cannot_edit(:out_of_paint) => "A cave holds {most_dabs.with_commas()} dabs of paint, and this one is full. Undo gives some back."
  }
}

pub fn while_editing(own: OwnCave, notice: Notice?, tool: Tool) -> Text {
  if notice is some(problem) { return about(problem) }
  if own.fault is some(fault) { return about_flaw(fault.flaw) }
  match tool {
    :brush(ground) => "Drag to paint {ground.name}. There's paint left for {own.layout.dabs_left().with_commas()} of {most_dabs.with_commas()} dabs."
    :knob => "Press by a wall to add a knob, or press a knob to remove it."
    :entrance => "Press where the entrance should be."
    :chamber => "Press where the chamber should be."
  }
}

fn about_flaw(flaw: Flaw) -> Text {
  match flaw {
    :no_room_at_entrance => "The entrance needs room for a diver, in open water."
    :no_room_at_chamber => "The chamber needs room for a diver, in open water."
    :ends_too_close => "The chamber has to be at least 5 m from the entrance."
    :no_room_at_knob(number) => "A diver has no room in open water to tie Knob {number + 1}."
    :crossed_walls => "Two walls run into each other at the mark. Paint over them."
  }
}

pub fn while_diving(dive: Dive) -> Text {
  match dive.phase {
    :swimming_in => "The way in is clear. The line pulls taut behind you."
    :silting => "You make the line fast and turn for home. The silt has followed you in."
    :groping if dive.is_reaching_into_slot() =>
      "The line runs under a ledge. You follow it at arm's length."
    :groping if dive.is_at_tie() => "A tie, just where you left it."
    :groping => "You can't see your own hand. You keep it on the line."
    :stopped | :clearing if dive.is_out() => "The water turns gray, and then green. Daylight."
    :stopped | :clearing => "The line goes on into a crack, and you can't."
    :over => "You followed {meters(dive.meters_of_line())} of line out, by touch alone."
  }
}

pub fn about_entry(entry: Entry) -> Str {
  if kept_caves.is_unstored(entry) { return "Not saved. It lasts until you reload." }
  if entry.own.sent is not none { return "This came by a link." }
  if entry.own.best is none { "Get out once, and you can share it." } else { "You made this." }
}

pub fn meters(length: F64) -> Text { "{length.to_fixed(0)} m" }

pub fn about_par(ties: Int?) -> Text { ties.map(it => "Par {it}") else "No par yet" }

pub fn against_par(ties: Int, par: Int) -> Text {
  used = "You used {ties.with_noun("tie", "ties")}"
  if ties > par { return "{used}. It can be done with {par}." }
  if ties == par { "{used}, which is par." } else { "{used}, which beats par!" }
}

expect against_par(0, 1) == "You used 0 ties, which beats par!"
