// Going between rigging, diving and the editor.
import test_tabs
import ./page_helpers {
  draw, edit_a_won_copy, open_game, over_the_bend, press, status, tally, visit,
}

with test_tabs

test "the plan and the editor each have their own Undo, and an edit empties the plan's" {
  set_time_limit(120s)
  tab = edit_a_won_copy()
  press(tab, ["Try it", "Knob 1"])
  expect tally(tab) == "0 ties left, 2 placed"
  press(tab, ["Edit"])
  expect tab.is_disabled("Undo")
  press(tab, ["Try it"])
  expect tab.is_enabled("Undo")

  press(tab, ["Edit"])
  tab.type("Ties", "3 ties")
  press(tab, ["Try it"])
  expect tally(tab) == "1 tie left, 2 placed" and tab.is_disabled("Undo")
  tab.press("ctrl+z")
  expect tally(tab) == "1 tie left, 2 placed"
  press(tab, ["Edit"])
  tab.press("ctrl+z")
  expect tally(tab) == "0 ties left, 2 placed"
}

test "a bad link is refused in the middle of a dive, which goes on" {
  set_time_limit(120s)
  tab = open_game()
  draw(tab, over_the_bend)
  press(tab, ["Knob 3", "Dive"])
  visit(tab, "/#nonsense")
  expect status(tab) == "That link isn't a cave that can be dived."
  press(tab, ["Skip"])
  expect status(tab) == "You followed 29 m of line out, by touch alone."
  expect tab.is_visible("You used 1 tie, which is par.")
}
