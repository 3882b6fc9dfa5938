// The plan on show, and the player's drawing of its route and tying of its knobs, with their Undo.
import extra/undo
import ./geometry { Point, distance_squared, is_within }
import ./notice
import ./opened
import ./rig { Rig }
import ./steer { steer }
import ./vector { Vector }

// A press that's this close to the route takes hold of it, in centimeters.
const grab_distance = 60
const end_grab_distance = 130

// How far an arrow key takes the route, in centimeters.
const key_step = 60.0

// A drag on the map. It's undone as one step, so it remembers the rig from when it began.
// `grabbed` is the point of the route that was pressed, until the route has been cut there.
data Drag { pointer: Int, before: Rig, pressed_at: Point, grabbed: Int? }

pub var rig = opened.kept_plan()
var history = undo.History<Rig>.new(max_steps: 200)
var drag: Drag? = none

pub live can_clear = @rig.route.size > 1 or not @rig.tied_knobs.is_empty()
pub live can_undo = @history.can_undo()

// Shows the plan of another cave, or of an edited one. The steps of Undo were in the old cave.
pub fn start_from(take plan: Rig) {
  @history.clear()
  @rig = plan
}

// A drag from a point on the route redraws it from there, and a press anywhere else leads it on.
pub fn begin_drag(pointer: Int, at: Point) {
  if @drag is some(other) and other.pointer != pointer { return }
  before = begin_step()
  grabbed = grabbed_point(before, at)
  @drag = Drag { pointer, before, pressed_at: at, grabbed }
  if @rig.is_complete() { notice.show(:route_is_done) } else if grabbed is none { lead_to(at) }
}

pub fn move_drag(pointer: Int, at: Point) {
  if edit @drag is some(current) and current.pointer == pointer {
    if current.grabbed is some(index) {
      // A press that just misses a knob mustn't cut the route, so the pointer has to move first.
      if is_within(current.pressed_at, at, grab_distance) { return }
      current.grabbed = none
      @rig.cut_after(index)
    }

    if not @rig.is_complete() { lead_to(at) }
  }
}

pub fn lift(pointer: Int) {
  if @drag?.pointer == pointer { end_drag() }
}

pub fn end_drag() {
  if @drag.take() is some(ended) { remember(ended.before) }
}

// Takes back a press on the map that turns out not to have been meant for it.
pub fn cancel_drag() {
  canceled = @drag.take() else return
  @rig = canceled.before
  notice.clear()
}

pub fn nudge(direction: Vector) {
  before = begin_step()
  if @rig.is_complete() {
    notice.show(:route_is_done)
    return
  }

  lead_to((Vector.at(@rig.end()) + direction * key_step).rounded())
  remember(before)
}

pub fn back_up() {
  before = begin_step()
  @rig.cut_after(max(@rig.route.size - 5, 0))
  remember(before)
}

pub fn clear() {
  before = begin_step()
  @rig = Rig(before.cave, before.starting_ties)
  remember(before)
}

pub fn toggle_tie(knob: Int) {
  before = begin_step()
  if @rig.tied_knobs.has(knob) {
    @rig.untie(knob)
  } else {
    @rig.tie(knob) catch refusal { notice.show(:cannot_tie(refusal)) }
  }

  remember(before)
}

pub fn undo_step() {
  _ = begin_step()
  if @history.undo(edit @rig) { opened.keep_plan(@rig) }
}

// Readies the game for a change that's one step of Undo, and returns what to remember.
fn begin_step() -> Rig {
  end_drag()
  notice.clear()
  @rig
}

// A plan is stored only when it changes, since another tab may have stored a later one.
fn remember(before: Rig) {
  if (before.route, before.tied_knobs) == (@rig.route, @rig.tied_knobs) { return }
  @history.record(before)
  opened.keep_plan(@rig)
}

fn grabbed_point(plan: Rig, at: Point) -> Int? {
  if not plan.is_complete() and is_within(plan.end(), at, end_grab_distance) { return none }
  nearest = try plan.route.min_by(point => distance_squared(point, at))
  if not is_within(nearest, at, grab_distance) { return none }

  // A cut at the post would leave the route finished, so it's made a stroke before.
  min(try plan.route.find(nearest), plan.route.size - 2)
}

fn lead_to(target: Point) {
  if steer(edit @rig, target) { notice.clear() } else { notice.show(:too_tight) }
}
