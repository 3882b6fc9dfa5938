import test_tabs { BrowserTab, TestColor, becomes_true, css, wait }
import ./page_helpers {
  color_at, draw, is_yellow, map, open_game, over_the_bend, pixel_of, status, tally,
}

with test_tabs

fn dive_with(knobs: [Int]) -> BrowserTab {
  tab = open_game()
  draw(tab, over_the_bend)
  for knob in knobs { tab.click("Knob {knob}") }
  tab.click("Dive")
  tab
}

test "there's no diving until the route reaches the chamber" {
  set_time_limit(120s)
  tab = open_game()
  draw(tab, over_the_bend[..5])
  expect tab.is_disabled("Dive")
  draw(tab, over_the_bend[4..])
  tab.double_click("Dive")
  expect status(tab) == "The way in is clear. The line pulls taut behind you."
}

// With no ties, the line runs straight from (32, 122) to (252, 118). It meets the slot's eastern
// lip about 17 m along, and an arm gets a little further.
test "a snag goes back to rigging, and shows where the line lay" {
  set_time_limit(120s)
  tab = dive_with([])
  tab.click("Skip")
  wait(400ms)
  expect status(tab) == "You lost the line at the cross, 17 m from the entrance. Rig it again."
  expect color_at(tab, 142, 120).r > 200 and color_at(tab, 142, 116).r < 150
  expect any x in 197..206 {
    color_at(tab, x, 119) == TestColor { r: 255, g: 93, b: 71, a: 255 }
  }

  tab.click("Knob 3")
  tab.click("Dive")
  tab.click("Skip")
  expect status(tab) == "You followed 29 m of line out, by touch alone."
}

test "nothing can be changed during a dive" {
  set_time_limit(120s)
  tab = dive_with([3])
  expect tab.is_disabled("Undo") and tab.is_disabled("Clear") and not tab.is_visible("Knob 3")
  draw(tab, [(96, 76), (106, 76)])
  for key in ["backspace", "ctrl+z"] { tab.press(key) }
  tab.click("Skip")
  tab.click("Rig it again")
  expect tally(tab) == "1 tie left, 1 placed"
    and tab.is_visible("Knob 3")
    and not tab.is_disabled("Dive")
}

fn is_black(tab: BrowserTab, x: Int, y: Int) -> Bool {
  color = color_at(tab, x, y)
  color.r + color.g + color.b < 15
}

fn meters_to_go(tab: BrowserTab) -> Int {
  tab.texts(css(".to-go b"))[0].strip_suffix(" m")?.to_int() else panic("it isn't a length")
}

test "the way out is black, and counts down to daylight" {
  set_time_limit(120s)
  tab = dive_with([3])
  expect becomes_true(20s, () => tab.is_visible(css(".to-go")))
  expect 28 <= meters_to_go(tab) <= 29
  expect becomes_true(20s, () => status(tab) == "A tie, just where you left it.")
  expect 14 <= meters_to_go(tab) <= 16
  expect is_black(tab, 20, 20) and is_black(tab, 32, 122) and is_black(tab, 270, 80)
  expect becomes_true(20s, () => tab.is_visible("Rig it again"))

  // The line is shown again, and runs from the knob at (141.6, 27.4) to the chamber at (252, 118).
  wait(400ms)
  expect is_yellow(color_at(tab, 186, 64)) and not is_yellow(color_at(tab, 142, 120))
}

test "a snag that's watched to the end sends the player back by itself" {
  set_time_limit(120s)
  tab = dive_with([])
  expect becomes_true(30s, () => status(tab) == "The line goes on into a crack, and you can't.")
  expect meters_to_go(tab) == 17
  expect becomes_true(5s, () => tab.is_visible("Dive"))
  expect status(tab) == "You lost the line at the cross, 17 m from the entrance. Rig it again."
}

// With less motion the camera stays back, so the dark has the same places as the map.
test "the dark shows the line that she has felt, and none that's ahead of her" {
  set_time_limit(120s)
  tab = dive_with([])
  tab.set_reduced_motion(true)
  expect becomes_true(30s, () => status(tab) == "The line goes on into a crack, and you can't.")

  // The line is under two pixels wide, and passes between two of the map's whole decimeters.
  (left, top) = pixel_of(tab, 220, 118)
  expect any down in 0..4 { tab.color_at(map, left, top + F64(down)).g > 70 }
  expect color_at(tab, 220, 114).g < 40
  expect color_at(tab, 142, 120).g < 10
}
