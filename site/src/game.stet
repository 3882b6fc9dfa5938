// What the page knows, and the things that a player can do to it.
import page
import extra/undo
import ./dive { Dive }
import ./diving
import ./editing
import ./geometry { Point, distance_squared, is_within }
import ./kept_caves { Bookmark, Entry }
import ./kept_levels
import ./layout { Layout, Name }
import ./levels { levels }
import ./notice
import ./opened { Opened }
import ./own_cave { OwnCave }
import ./rig { Rig }
import ./steer { steer }
import ./vector { Vector }

// A press that's this close to the route takes hold of it, in centimeters.
const grab_distance = 60
const end_grab_distance = 130

// How far an arrow key takes the route, in centimeters.
const key_step = 60.0

// A drag on the map. It's undone as one step, so it remembers the rig from when it began.
// `grabbed` is the point of the route that was pressed, until the route has been cut there.
data Drag { pointer: Int, before: Rig, pressed_at: Point, grabbed: Int? }

pub var rig = opened.kept_plan()

pub var is_editing =
  opened.is_unfit or (opened.can_be_edited and kept_caves.bookmark()?.is_editing == true)

var history = undo.History<Rig>.new(max_steps: 200)
var drag: Drag? = none

pub live is_rigging = diving.dive is none and not @is_editing
pub live can_clear = @is_rigging and (@rig.route.size > 1 or not @rig.tied_knobs.is_empty())
pub live can_undo = @is_rigging and @history.can_undo()

// The plan is for the cave that's open, and a dive is of the plan that the tally shows. So a dive
// is logged under its own cave's name.
tested claim match opened.cave {
  :level(number) => @rig.starting_ties == levels[number].starting_ties
    and @rig.cave.entrance == levels[number].sketch.entrance()
  :own(mine) => @rig.starting_ties == mine.own.layout.ties and @rig.cave == mine.own.cave
}

tested claim if diving.dive is some(dive) { dive.laying.rig == @rig }

// An unfit cave is never rigged or dived, and a received one is never edited.
tested claim if @is_editing {
  opened.can_be_edited and diving.dive is none
} else {
  not opened.is_unfit
}

// A drag from a point on the route redraws it from there, and a press anywhere else leads it on.
pub fn begin_drag(pointer: Int, at: Point) {
  if not @is_rigging { return }
  if @drag is some(other) and other.pointer != pointer { return }
  before = begin_step()
  grabbed = grabbed_point(before, at)
  @drag = Drag { pointer, before, pressed_at: at, grabbed }
  if @rig.is_complete() { notice.show(:route_is_done) } else if grabbed is none { lead_to(at) }
}

pub fn move_drag(pointer: Int, at: Point) {
  if edit @drag is some(current) and current.pointer == pointer {
    if current.grabbed is some(index) {
      // A press that just misses a knob mustn't cut the route, so the pointer has to move first.
      if is_within(current.pressed_at, at, grab_distance) { return }
      current.grabbed = none
      @rig.cut_after(index)
    }

    if not @rig.is_complete() { lead_to(at) }
  }
}

pub fn lift(pointer: Int) {
  if @drag?.pointer == pointer { end_drag() }
}

// Takes back a press on the map that turns out not to have been meant for it.
pub fn cancel_drag() {
  canceled = @drag.take() else return
  @rig = canceled.before
  notice.clear()
}

fn end_drag() {
  if @drag.take() is some(ended) { remember(ended.before) }
}

// A plan is stored only when it changes, since another tab may have stored a later one.
fn remember(before: Rig) {
  if (before.route, before.tied_knobs) == (@rig.route, @rig.tied_knobs) { return }
  @history.record(before)
  opened.keep_plan(@rig)
}

fn grabbed_point(plan: Rig, at: Point) -> Int? {
  if not plan.is_complete() and is_within(plan.end(), at, end_grab_distance) { return none }
  nearest = try plan.route.min_by(point => distance_squared(point, at))
  if not is_within(nearest, at, grab_distance) { return none }

  // A cut at the post would leave the route finished, so it's made a stroke before.
  min(try plan.route.find(nearest), plan.route.size - 2)
}

fn lead_to(target: Point) {
  if steer(edit @rig, target) { notice.clear() } else { notice.show(:too_tight) }
}

// Readies the game for a change that's one step of Undo, and returns what to remember.
fn begin_step() -> Rig {
  end_drag()
  notice.clear()
  @rig
}

pub fn nudge(direction: Vector) {
  before = begin_step()
  if @rig.is_complete() {
    notice.show(:route_is_done)
    return
  }

  lead_to((Vector.at(@rig.end()) + direction * key_step).rounded())
  remember(before)
}

pub fn back_up() {
  before = begin_step()
  @rig.cut_after(max(@rig.route.size - 5, 0))
  remember(before)
}

pub fn clear() {
  before = begin_step()
  @rig = Rig(before.cave, before.starting_ties)
  remember(before)
}

pub fn toggle_tie(knob: Int) {
  before = begin_step()
  if @rig.tied_knobs.has(knob) {
    @rig.untie(knob)
  } else {
    @rig.tie(knob) catch refusal { notice.show(:cannot_tie(refusal)) }
  }

  remember(before)
}

pub fn take_back() {
  _ = begin_step()
  if @history.undo(edit @rig) { opened.keep_plan(@rig) }
}

// Tries a cave, starts a dive, skips to the end of one, or goes back to rigging after one.
pub fn go_on() {
  _ = begin_step()
  if @is_editing {
    set_editing(false)
  } else if diving.is_under_way {
    diving.skip()
  } else if not @is_rigging {
    diving.forget()
  } else if @rig.is_complete() {
    diving.start(@rig)
  }
}

// Choosing the cave that's already open keeps the dive and Undo, in case it was a slip.
pub fn enter(number: Int) {
  if opened.level_number != number { move_to(:level(number)) }
}

// Returns false if the entry can't be read.
pub fn enter_own(id: Str) -> Bool {
  if opened.entry?.id != id { move_to(:own(kept_caves.open(id) else return false)) }
  true
}

pub fn make(cave_name: Name, cave_layout: Layout) {
  made = Entry { id: page.uuid(), own: OwnCave(cave_name, cave_layout) }
  move_to(:own(kept_caves.add(made)))
  set_editing(true)
}

pub fn receive(sent: Entry) { move_to(:own(kept_caves.add(sent))) }

pub fn set_editing(is_wanted: Bool) {
  _ = begin_step()
  diving.forget()
  editing.cancel_drag()
  @is_editing = opened.is_unfit or (is_wanted and opened.can_be_edited)
  is_editing_now = @is_editing
  kept_caves.set_bookmark(opened.entry.map(mine => Bookmark {
    id: mine.id,
    is_editing: is_editing_now,
  }))
}

// Puts another version of the open cave in its place. The plan's steps of Undo were in the old one.
pub fn reshape(take own: OwnCave, take plan: Rig) {
  opened.keep_edit(own, plan)
  @history.clear()
  @rig = plan
}

pub fn delete(id: Str) {
  if opened.entry?.id == id { enter(kept_levels.first_not_done()) }
  kept_caves.delete(id)
}

fn move_to(take cave: Opened) {
  _ = begin_step()
  editing.forget()
  @history.clear()
  opened.set(cave)
  @rig = opened.kept_plan()
  set_editing(false)
}
