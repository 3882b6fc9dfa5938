import test_tabs { BrowserTab, wait }
import ./playing { color_at, draw, is_yellow, open_game, over_the_bend, status, tally }

with test_tabs

fn dive_with(knobs: [Int]) -> BrowserTab {
  tab = open_game()
  draw(tab, over_the_bend)
  for knob in knobs { tab.click("Knob {knob}") }
  tab.click("Dive")
  tab
}

test "there's no diving until the route reaches the chamber" {
  tab = open_game()
  draw(tab, over_the_bend[..5])
  expect tab.is_disabled("Dive")
  draw(tab, over_the_bend[4..])
  tab.double_click("Dive")
  expect status(tab) == "The way in is clear. The line pulls taut behind you."
}

// With no ties, the line runs straight from (32, 122) to (252, 118). It meets the slot's eastern
// lip about 17 m along, and an arm gets a little further.
test "a snag goes back to rigging, and shows where the line lay" {
  tab = dive_with([])
  tab.click("Skip")
  wait(400ms)
  expect status(tab) == "You lost the line at the cross, 17 m from the entrance. Rig it again."
  expect color_at(tab, 142, 120).r > 200 and color_at(tab, 142, 116).r < 150
  tab.click("Knob 3")
  tab.click("Dive")
  tab.click("Skip")
  expect status(tab) == "You followed 29 m of line out, by touch alone."
}

test "nothing can be changed during a dive" {
  tab = dive_with([3])
  expect tab.is_disabled("Undo") and tab.is_disabled("Clear") and not tab.is_visible("Knob 3")
  draw(tab, [(96, 76)])
  for key in ["backspace", "ctrl+z"] { tab.press(key) }
  tab.click("Skip")
  tab.click("Rig it again")
  expect tally(tab) == "1 tie left, 1 placed"
    and tab.is_visible("Knob 3")
    and not tab.is_disabled("Dive")
}
