// What the page knows, and the things that a player can do to it.
import page
import ./diving
import ./editing
import ./kept_caves { Bookmark, Entry }
import ./kept_levels
import ./layout { Layout, Name }
import ./levels { levels }
import ./notice
import ./opened { Opened }
import ./rigging
import ./own_cave

pub var is_editing =
  opened.is_unfit or (opened.can_be_edited and kept_caves.bookmark()?.is_editing == true)

pub live is_rigging = diving.dive is none and not @is_editing
pub live can_clear = @is_rigging and rigging.can_clear
pub live can_undo = @is_rigging and rigging.can_undo

// The plan is for the cave that's open, and a dive is of the plan that the tally shows. So a dive
// is logged under its own cave's name.
tested claim match opened.cave {
  :level(number) => rigging.rig.starting_ties == levels[number].starting_ties
    and rigging.rig.cave.entrance == levels[number].sketch.entrance()
  :own(mine) =>
    rigging.rig.starting_ties == mine.own.layout.ties and rigging.rig.cave == mine.own.cave
}

tested claim if diving.dive is some(dive) { dive.laying.rig == rigging.rig }

// An unfit cave is never rigged or dived, and a received one is never edited.
tested claim if @is_editing {
  opened.can_be_edited and diving.dive is none
} else {
  not opened.is_unfit
}

// Tries a cave, starts a dive, skips to the end of one, or goes back to rigging after one.
pub fn go_on() {
  settle()
  if @is_editing {
    set_editing(false)
  } else if diving.is_under_way {
    diving.skip()
  } else if not @is_rigging {
    diving.forget()
  } else if rigging.rig.is_complete() {
    diving.start(rigging.rig)
  }
}

// Choosing the cave that's already open keeps the dive and Undo, in case it was a slip.
pub fn enter(number: Int) {
  if opened.level_number != number { move_to(:level(number)) }
}

// Returns false if the entry can't be read.
pub fn enter_own(id: Str) -> Bool {
  if opened.entry?.id != id { move_to(:own(kept_caves.open(id) else return false)) }
  true
}

pub fn make(cave_name: Name, cave_layout: Layout) {
  made = Entry { id: page.uuid(), own: own_cave.OwnCave(cave_name, cave_layout) }
  move_to(:own(kept_caves.add(made)))
  set_editing(true)
}

pub fn receive(sent: Entry) { move_to(:own(kept_caves.add(sent))) }

pub fn set_editing(is_wanted: Bool) {
  settle()
  diving.forget()
  editing.cancel_drag()
  @is_editing = opened.is_unfit or (is_wanted and opened.can_be_edited)
  is_editing_now = @is_editing
  kept_caves.set_bookmark(opened.entry.map(mine => Bookmark {
    id: mine.id,
    is_editing: is_editing_now,
  }))
}

pub fn delete(id: Str) {
  if opened.entry?.id == id { enter(kept_levels.first_not_done()) }
  kept_caves.delete(id)
}

fn move_to(take cave: Opened) {
  settle()
  editing.forget()
  opened.set(cave)
  rigging.start_from(opened.kept_plan())
  set_editing(false)
}

// A drag that's still under way is kept in the cave where it began.
fn settle() {
  rigging.end_drag()
  notice.clear()
}
