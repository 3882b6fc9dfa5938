// What one press on the map or a knob does, by mouse or finger.
import test_tabs { BrowserTab, css, wait }
import ./editing { edit_a_won_copy, expect_no_par, expect_par, expect_the_win, use_tool }
import ./playing { press, slide, status }

with test_tabs

fn resize(tab: BrowserTab, width: Int, height: Int) {
  tab.resize(width, height)
  wait(200ms)
}

fn tap(tab: BrowserTab, x: Int, y: Int) { slide(tab, true, [(x, y)]) }

fn knob_count(tab: BrowserTab) -> Int { tab.count(css(".remove")) }

test "a tap by a wall adds a knob, as one step of Undo" {
  set_time_limit(120s)
  (width, height) = each((390, 844), (1024, 768))
  tab = edit_a_won_copy()
  resize(tab, width, height)
  use_tool(tab, "Knob")
  tap(tab, 84, 54)
  expect knob_count(tab) == 6
  expect_par(tab, 1)
  wait(1s)
  tab.tap("Remove Knob 6")
  expect knob_count(tab) == 5

  tap(tab, 140, 132)
  expect knob_count(tab) == 6 and status(tab) == "A diver has no room in open water to tie Knob 6."
  expect_no_par(tab)
  press(tab, ["Undo"])
  expect knob_count(tab) == 5
  expect_the_win(tab)
}
