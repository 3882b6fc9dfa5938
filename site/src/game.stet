// Takes the player from cave to cave, and between editing, rigging and diving. A control that does
// a different job in each of those comes here to have it chosen.
import page
import ./diving
import ./editing
import ./geometry { Point }
import ./kept_caves { Entry }
import ./kept_levels
import ./layout { Layout, Name }
import ./levels { levels }
import ./notice
import ./opened { Opened }
import ./own_cave { OwnCave }
import ./rigging

// After a dive that got out, she's `surfaced` until the player moves on.
pub type Mode = editing(Entry) | rigging | diving | surfaced

// What a pointer does on the map. A press is `mistaken` if it turns out not to be meant for it.
pub type Motion = down(Point) | moved(Point) | lifted | mistaken

var is_editing = should_edit(kept_caves.bookmark()?.is_editing == true)

pub live mode: Mode = match opened.cave {
  :own(mine) if @is_editing => :editing(mine)
  _ if diving.dive is none => :rigging
  _ if diving.is_under_way => :diving
  else => :surfaced
}

pub live is_rigging = @mode is :rigging

pub live can_undo = match @mode {
  :editing(_) => editing.can_undo
  :rigging => rigging.can_undo
  :diving | :surfaced => false
}

pub live can_go_on = match @mode {
  :editing(_) => not opened.is_unfit
  :rigging => rigging.rig.is_complete()
  :diving | :surfaced => true
}

// The plan is for the cave that's open, and a dive is of the plan that the tally shows. So a dive
// is logged under its own cave's name.
tested claim match opened.cave {
  :level(number) => rigging.rig.starting_ties == levels[number].starting_ties
    and rigging.rig.cave.entrance == levels[number].sketch.entrance()
  :own(mine) =>
    rigging.rig.starting_ties == mine.own.layout.ties and rigging.rig.cave == mine.own.cave
}

tested claim if diving.dive is some(dive) { dive.laying.rig == rigging.rig }

// An unfit cave is never rigged or dived, and a received one is never edited.
tested claim if @is_editing {
  opened.can_be_edited and diving.dive is none
} else {
  not opened.is_unfit
}

pub fn point(pointer: Int, motion: Motion) {
  match @mode {
    :editing(_) => match motion {
      :down(at) => editing.begin_gesture(pointer, at)
      :moved(at) => editing.move_gesture(pointer, at)
      :lifted => editing.end_gesture(pointer)
      :mistaken => editing.drop_gesture()
    }
    :rigging => match motion {
      :down(at) => rigging.begin_drag(pointer, at)
      :moved(at) => rigging.move_drag(pointer, at)
      :lifted => rigging.lift(pointer)
      :mistaken => rigging.cancel_drag()
    }
    :diving | :surfaced => {}
  }
}

pub fn undo() {
  match @mode {
    :editing(_) => editing.undo_edit()
    :rigging => rigging.undo_step()
    :diving | :surfaced => {}
  }
}

pub fn go_on() {
  settle()
  match @mode {
    :editing(_) => set_editing(false)
    :rigging => if @can_go_on { diving.start(rigging.rig) }
    :diving => diving.skip()
    :surfaced => diving.forget()
  }
}

pub fn set_editing(is_wanted: Bool) {
  settle()
  diving.forget()
  editing.drop_gesture()
  @is_editing = should_edit(is_wanted)
  kept_caves.set_bookmark(opened.entry, @is_editing)
}

fn should_edit(is_wanted: Bool) -> Bool { opened.is_unfit or (is_wanted and opened.can_be_edited) }

// Choosing the cave that's already open keeps the dive and Undo, in case it was a slip.
pub fn enter(number: Int) {
  if opened.level_number != number { move_to(:level(number)) }
}

// Returns false if the entry can't be read.
pub fn enter_own(id: Str) -> Bool {
  if opened.entry?.id != id { move_to(:own(kept_caves.open(id) else return false)) }
  true
}

pub fn make(cave_name: Name, cave_layout: Layout) {
  made = Entry { id: page.uuid(), own: OwnCave(cave_name, cave_layout) }
  move_to(:own(kept_caves.add(made)))
  set_editing(true)
}

pub fn receive(sent: Entry) { move_to(:own(kept_caves.add(sent))) }

pub fn delete(id: Str) {
  if opened.entry?.id == id { enter(kept_levels.first_not_done()) }
  kept_caves.delete(id)
}

fn move_to(take cave: Opened) {
  settle()
  editing.forget()
  opened.set(cave)
  rigging.start_from(opened.kept_plan())
  set_editing(false)
}

// A drag that's still under way is kept in the cave where it began.
fn settle() {
  rigging.end_drag()
  notice.clear()
}
