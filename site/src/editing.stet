// The changes that a player can make to their own cave, with their Undo.
import unicode
import extra/undo
import ./carry_over { carry_over }
import ./carve { Ground, Paint, Width, map_height, map_width }
import ./geometry { Point, is_within }
import ./kept_caves
import ./layout { Layout, Name, TieCount, most_knobs }
import ./notice
import ./opened
import ./own_cave { OwnCave }
import ./rig { Rig }
import ./rigging
import ./touch_up { edited }

pub type Tool = brush(Ground) | knob | entrance | chamber

// A drag lays a dab each time that it has gone this many centimeters.
const dab_spacing = 40

// What Undo goes back to. The cave has its par and its done mark in it.
data Step { own: OwnCave, rig: Rig }

// A press or a drag on the map, which changes nothing until it ends. Only a brush has `dabs`.
pub data Gesture { pointer: Int, tool: Tool, at: Point, dabs: List<Point> = [] }

pub var tool = Tool.brush(:water)
pub var width: Width = 2
pub var gesture: Gesture? = none
var history = undo.History<Step>.new(max_steps: 200)

pub live can_undo = @history.can_undo()
live dabs_left = opened.entry?.own.layout.dabs_left() else 0

pub fn choose(chosen: Tool) {
  notice.clear()
  @tool = chosen
}

pub fn set_width(chosen: Width) { @width = chosen }

pub fn begin_gesture(pointer: Int, at: Point) {
  if @gesture is some(other) and other.pointer != pointer { return }
  notice.clear()
  @gesture = Gesture { pointer, tool: @tool, at }
  move_gesture(pointer, at)
}

pub fn move_gesture(pointer: Int, at: Point) {
  if edit @gesture is some(current) and current.pointer == pointer { current.at = at }
  if @gesture?.pointer == pointer { lay_dab(dab_spacing) }
}

fn lay_dab(spacing: Int) {
  left = @dabs_left
  if edit @gesture is some(current) and current.tool is :brush(_) {
    if current.dabs.last() is some(last) and is_within(last, current.at, spacing) { return }
    if current.dabs.size < left { return current.dabs.push(current.at) }
    notice.show(:cannot_edit(:out_of_paint))
  }
}

pub fn end_gesture(pointer: Int) {
  if @gesture?.pointer != pointer { return }
  lay_dab(0)
  ended = @gesture.take() else return
  (layout, at) = (opened.layout(), on_the_map(ended.at))
  match ended.tool {
    :brush(ground) => if not ended.dabs.is_empty() {
      paint = Paint { ground, width: @width, path: ended.dabs }
      reshape(Layout { ..layout, paints: layout.paints + [paint] })
    }
    :knob => add_knob(at)
    :entrance => reshape(Layout { ..layout, entrance: at })
    :chamber => reshape(Layout { ..layout, chamber: at })
  }
}

pub fn drop_gesture() { @gesture = none }

// A drag can end outside the map, where nothing could be seen.
fn on_the_map(at: Point) -> Point {
  (east, south) = (map_width.to_int_clamped(0, 3300), map_height.to_int_clamped(0, 3300))
  Point { x: at.x.clamp(0, east), y: at.y.clamp(0, south) }
}

fn add_knob(at: Point) {
  layout = opened.layout()
  if layout.knobs.size == most_knobs { return notice.show(:cannot_edit(:too_many_knobs)) }
  if layout.knobs.has(at) { return notice.show(:cannot_edit(:knob_is_there)) }
  reshape(Layout { ..layout, knobs: layout.knobs + [at] })
}

pub fn remove_knob(hint: Point) {
  notice.clear()
  reshape(Layout { ..opened.layout(), knobs: opened.layout().knobs.filter(it => it != hint) })
}

pub fn set_ties(ties: TieCount) {
  notice.clear()
  reshape(Layout { ..opened.layout(), ties })
}

pub fn rename(typed: Str) {
  notice.clear()
  name = Name.of(unicode.trim(typed)) else return notice.show(:cannot_edit(:bad_name))
  entry = opened.entry else return
  if name == entry.own.name { return }
  @history.record(Step { own: entry.own, rig: rigging.rig })
  opened.keep_name(name)
}

fn reshape(layout: Layout) {
  before = kept_caves.with_stored_record(opened.entry else return).own
  after = edited(before, layout) else return
  @history.record(Step { own: before, rig: rigging.rig })
  put_in_place(after, carry_over(before, after, rigging.rig))
}

pub fn undo_edit() {
  notice.clear()
  if @gesture.take() is not none { return }
  own = opened.entry?.own else return
  var step = Step { own, rig: rigging.rig }
  if not @history.undo(edit step) { return }

  // To undo a new name keeps the plan and the par, which may have been won since.
  if step.own.layout == own.layout {
    opened.keep_name(step.own.name)
  } else {
    put_in_place(step.own, step.rig)
  }
}

pub fn forget() {
  @gesture = none
  @history.clear()
  @tool = :brush(:water)
}

fn put_in_place(take own: OwnCave, take plan: Rig) {
  opened.keep_edit(own, plan)
  rigging.start_from(plan)
}
