// A double click or tap counts once if its first press removes what it hit, as Next cave does. Stet
// sees to that for a click on another button, but the map acts before there's any click.
import browser
import ./pointer { pixel_under }
import ./vector { Vector }

// A second press comes within this many milliseconds of the first, and this many pixels.
const longest_gap = 500.0
const mouse_slip = 10.0
const finger_slip = 48.0

data Click { control: Element, at: Vector, time: F64 }

var latest: Click? = none

// Whatever lies over the map reports its clicks here.
pub fn note_click(event: PointerEvent) {
  note_click_for(browser.event_of(event.handle)?.target_element?.closest("button, dialog"), event)
}

// A click can be for another control than the one that it hit.
pub fn note_click_for(meant: Element?, event: PointerEvent) {
  @latest = meant.map(control => Click { control, at: pixel_under(event), time: event.time_stamp })
}

// This goes by when the events happened, since opening a cave can hold up their handlers. A mouse
// may be set to a slower double click, which shows only in the count of its mousedown.
pub fn is_second(event: PointerEvent) -> Bool {
  first = @latest else return false
  slip = if event.touch or event.pen { finger_slip } else { mouse_slip }
  is_near = (pixel_under(event) - first.at).length() <= slip
  is_soon = event.time_stamp - first.time <= longest_gap or event.click_count > 1
  if is_near and is_soon and not first.control.is_connected { return true }

  // The browser has begun counting again, so a later count of two is of some other double click.
  if event.click_count == 1 { @latest = none }
  false
}
