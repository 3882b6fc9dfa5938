// What a press on the map, or on a knob's ring, is taken to mean.
import browser
import ./double_press
import ./game
import ./geometry { Point }
import ./pointer { pixel_under, place_at, place_under }
import ./rigging
import ./scene
import ./vector { Vector }

// Rings can overlap, so it's the knob nearest the pointer that lights up and takes a press,
// whichever ring is on top.
var pointer_at = Point { x: 0, y: 0 }
live aimed_knob = rigging.rig.cave.nearest_knob(@pointer_at)

// The knob that the coming click is for. It's none if the press began on the map, since a finger's
// click goes to whatever is there once it has lifted, which may be a knob that it has just added.
var pressed_knob: Int? = none

pub fn aim(event: PointerEvent) { @pointer_at = place_under(event) }

// Every press begins here. Returns false for one that doesn't count.
fn begin_press(event: PointerEvent) -> Bool {
  // The name field gives up what's typed when it loses the focus. A mouse takes that as it comes
  // down, but a finger only once a tap is over, and not at all for a drag.
  if document.get_element_by_id("cave-name") is some(field) { field.blur() }

  @pressed_knob = none
  event.button == 0 and not double_press.is_second(event)
}

pub view MapCanvas(...canvas) {
  <canvas
    ...
    on.pointerdown={if begin_press(event) { game.point(event.id, :down(place_under(event))) }}
    on.mousedown={if double_press.is_second(event) { game.point(event.id, :mistaken) }}
    on.pointermove={game.point(event.id, :moved(place_under(event)))}
    on.pointerup={game.point(event.id, :lifted)}
    on.pointercancel={game.point(event.id, :lifted)}
    on.mount={await scene.keep_rendered(element)}
  ></canvas>
}

// A press that strays by half the ring's width leaves the knob alone. A ring can lie over the
// route, so if it `can_draw`, that press becomes a drag on the map from where it began.
pub view KnobRing(number: Int, can_draw: Bool, on.press: Int, ...button) {
  // Each ring has its own, so that one finger isn't measured from where another came down.
  var held_at: Vector? = none

  fn come_down(event: PointerEvent) {
    if not begin_press(event) { return give_up() }
    aim(event)
    @pressed_knob = @aimed_knob
    @held_at = pixel_under(event)
  }

  fn move(event: PointerEvent) {
    if @held_at is some(start) and (pixel_under(event) - start).length() > event.width / 2.0 {
      give_up()
      if can_draw { game.point(event.id, :down(place_at(start))) }
    }

    if can_draw { game.point(event.id, :moved(place_under(event))) }
  }

  fn lift(event: PointerEvent) {
    @held_at = none
    if can_draw { game.point(event.id, :lifted) }
  }

  fn click(event: PointerEvent) {
    // A key's click has no count, and doesn't come from a press.
    knob = if event.click_count == 0 { number } else { @pressed_knob.take() else return }

    // The click counts as one on that knob's own ring, which may lie under this one.
    ring = document.get_element_by_id("ring-{knob}") else panic("each knob has a ring")
    ring.focus()
    double_press.note_click_for(ring, event)
    on.press(knob)
  }

  fn give_up() {
    @pressed_knob = none
    @held_at = none
  }

  <button
    ...
    id="ring-{number}"
    class="plain knob"
    class.nearest={@aimed_knob == number}
    on.pointerdown={come_down(event)}
    on.mousedown={if double_press.is_second(event) { give_up() }}
    on.pointermove={move(event)}
    on.pointerup={lift(event)}
    on.pointercancel={lift(event)}
    on.click={click(event)}
  ></button>
}
