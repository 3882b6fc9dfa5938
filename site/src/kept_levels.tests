import json
import test_tabs { BrowserTab, becomes_true, css, wait }
import ./geometry { Point }
import ./page_helpers {
  dive_after, draw, finished, move_to, not_begun, open_game, over_the_bend, shows_route_at, status,
  tally, under_way,
}
import ./plan { Plan }
import ./rule_helpers { point }
import ./steer { strokes_between }

with test_tabs

const down_the_meander = [(26, 34), (60, 38), (76, 78), (100, 124)]

fn rig_first_bend() -> BrowserTab {
  tab = open_game()
  draw(tab, over_the_bend)
  tab.click("Knob 3")
  tab
}

// This leaves First Bend open.
fn rig_both_caves() -> BrowserTab {
  tab = rig_first_bend()
  tab.click("The Meander")
  draw(tab, down_the_meander)
  tab.click("Knob 3")
  tab.click("First Bend")
  tab
}

fn expect_first_bends_plan(tab: BrowserTab) {
  expect status(tab) == finished and shows_route_at(tab, 119, 59) and tab.is_enabled("Dive")
  expect tally(tab) == "1 tie left, 1 placed" and tab.attribute("Knob 3", "aria-pressed") == "true"
  expect tab.is_disabled("Undo")
}

fn expect_meanders_plan(tab: BrowserTab) {
  expect status(tab) == under_way and shows_route_at(tab, 76, 78)
  expect tally(tab) == "2 ties left, 1 placed" and tab.attribute("Knob 3", "aria-pressed") == "true"
  expect tab.is_disabled("Undo")
}

const out_of_first_bend = "You followed 29 m of line out, by touch alone."

test "each cave keeps its plan, and an unfinished one can be carried on after a reload" {
  set_time_limit(120s)
  tab = rig_both_caves()
  expect_first_bends_plan(tab)
  tab.reload()
  expect_first_bends_plan(tab)
  tab.click("The Meander")
  expect_meanders_plan(tab)
  draw(tab, [(100, 124), (132, 90), (148, 44), (176, 28), (202, 66), (212, 122), (236, 132)])
  draw(tab, [(260, 112)])
  tab.click("Knob 6")
  dive_after(tab, [])
  expect tab.is_visible("You used 2 ties, which is par.")
}

test "a plan that won or snagged comes back ready for rigging, and gives the same dive" {
  set_time_limit(120s)
  tab = rig_first_bend()
  wins = each(true, false)
  if not wins { tab.click("Knob 3") }
  dive_after(tab, [])
  (ending, ties) = (status(tab), tally(tab))
  expect (ending == out_of_first_bend) == wins and tab.is_visible(css(".result")) == wins
  tab.reload()
  expect tab.texts(css("h2")) == [if wins { "The Meander" } else { "First Bend" }]
  if wins { tab.click("First Bend, done at par") }
  expect status(tab) == finished and tally(tab) == ties and not tab.is_visible(css(".result"))
  dive_after(tab, [])
  expect status(tab) == ending
}

test "a dive that's left isn't kept or logged, but its plan is" {
  set_time_limit(120s)
  tab = rig_first_bend()
  tab.click("Dive")
  expect becomes_true(20s, () => tab.is_visible(css(".to-go")))
  for cave in ["The Meander", "First Bend"] { tab.click(cave) }
  expect_first_bends_plan(tab)
  expect tab.count(css(".caves .standing-not_done")) == 8
}

test "a double click on Next cave leaves that cave's plan as it was" {
  set_time_limit(120s)
  tab = rig_both_caves()
  dive_after(tab, [])
  tab.double_click("Next cave")
  expect_meanders_plan(tab)
}

test "Clear empties only the open cave's plan, and Undo brings it back for good" {
  set_time_limit(120s)
  tab = rig_both_caves()
  tab.click("Clear")
  is_undone = each(false, true)
  if is_undone { tab.click("Undo") }
  tab.reload()
  if is_undone {
    expect_first_bends_plan(tab)
  } else {
    expect status(tab) == not_begun and tally(tab) == "2 ties left, 0 placed"
  }

  tab.click("The Meander")
  expect_meanders_plan(tab)
}

test "a drag that's ended by a change of cave is kept in the cave where it began" {
  set_time_limit(120s)
  tab = open_game()
  move_to(tab, 32, 122)
  tab.pointer_down()
  move_to(tab, 62, 114)
  tab.press_in("The Meander", "enter")
  move_to(tab, 60, 38)
  tab.pointer_up()
  expect status(tab) == not_begun
  tab.reload()
  expect status(tab) == under_way
}

// A route straight from each place to the next, whatever is in the way.
fn route_by(places: [(Int, Int)]) -> List<Point> {
  corners = places.map(((x, y)) => point(x * 10, y * 10))
  var route: List<Point> = [corners[0]]
  for i in 1..corners.size { route += strokes_between(corners[i - 1], corners[i]) }
  route
}

fn plan_text(places: [(Int, Int)], ties: [Int]) -> Text {
  json.encode(Plan { route: route_by(places), ties })
}

test "a stored plan that's damaged or breaks a rule is dropped whole, and nothing else is" {
  set_time_limit(120s)
  tab = rig_both_caves()
  tab.store(:local, "plan/First Bend", plan_text(over_the_bend, [0, 2]))
  tab.reload()
  expect tally(tab) == "0 ties left, 2 placed"
  dive_after(tab, [])
  to_and_fro = List.filled_by(100, i => over_the_bend[i % 2])
  texts: List<Text> = [
    "[not a plan",
    plan_text([(32, 122), (252, 118)], []),
    plan_text(over_the_bend[1..], [2]),
    plan_text(to_and_fro, []),
    json.encode(Plan { route: to_and_fro.map(((x, y)) => point(x * 10, y * 10)), ties: [] }),
    plan_text(over_the_bend, [0, 2, 4]),
    plan_text(over_the_bend, [2, 2]),
    plan_text(over_the_bend, [2, 5]),
    plan_text([(32, 122), (42, 122)], [4]),
  ]

  for text in texts {
    tab.store(:local, "plan/First Bend", text)
    tab.reload()
    expect_meanders_plan(tab)
    tab.click("First Bend, done")
    expect status(tab) == not_begun and tally(tab) == "2 ties left, 0 placed"
  }
}

test "two tabs that rig different caves keep both plans" {
  set_time_limit(120s)
  other = open_game()
  first = rig_first_bend()
  other.click("The Meander")
  draw(other, down_the_meander)
  other.click("Knob 3")
  for tab in [other, first] {
    tab.reload()
    expect_first_bends_plan(tab)
    tab.click("The Meander")
    expect_meanders_plan(tab)
  }
}

test "another tab's change leaves a dive alone, and the dive's end doesn't undo that change" {
  set_time_limit(120s)
  tab = rig_first_bend()
  other = open_game()
  tab.click("Dive")
  other.click("Clear")
  wait(1s)
  tab.click("Skip")
  expect status(tab) == out_of_first_bend and tally(tab) == "1 tie left, 1 placed"
  for button in ["Next cave", "First Bend, done at par"] { tab.click(button) }
  expect status(tab) == not_begun
}

test "with the browser's storage full, a plan lasts until the page is reloaded" {
  set_time_limit(120s)
  tab = open_game()
  tab.set_storage_full(true)
  draw(tab, over_the_bend)
  for button in ["Knob 3", "The Meander", "First Bend"] { tab.click(button) }
  expect_first_bends_plan(tab)
  dive_after(tab, [])
  expect status(tab) == out_of_first_bend
  tab.reload()
  expect tab.texts(css("h2")) == ["First Bend"] and status(tab) == not_begun
}

test "a plan that couldn't be stored outranks an older one that was, but not a later one" {
  set_time_limit(120s)
  tab = rig_first_bend()
  tab.set_storage_full(true)
  for button in ["Knob 1", "The Meander", "First Bend"] { tab.click(button) }
  expect tally(tab) == "0 ties left, 2 placed"
  tab.set_storage_full(false)
  is_elsewhere = each(false, true)
  if is_elsewhere { open_game().click("Knob 3") } else { tab.click("Knob 1") }
  for cave in ["The Meander", "First Bend"] { tab.click(cave) }
  expect tally(tab) == if is_elsewhere { "2 ties left, 0 placed" } else { "1 tie left, 1 placed" }
}

test "every kind of change is stored as it's made, and only in its own cave" {
  set_time_limit(120s)
  tab = rig_both_caves()
  meanders = tab.stored(:local, "plan/The Meander")
  watcher = open_game()
  for change in ["Knob 1", "Knob 3", "backspace", "ctrl+z", "drag", "Undo", "Clear", "right"] {
    before = (status(tab), tally(tab))
    match change {
      "drag" => draw(tab, [(96, 76), (106, 76)])
      "backspace" | "ctrl+z" | "right" => tab.press(change)
      else => tab.click(change)
    }

    watcher.reload()
    expect (status(tab), tally(tab)) != before
    expect (status(watcher), tally(watcher)) == (status(tab), tally(tab))
    expect tab.stored(:local, "plan/The Meander") == meanders
  }
}

test "a tab that changes nothing stores nothing over another's later plan" {
  set_time_limit(120s)
  tab = rig_both_caves()
  other = open_game()
  other.click("Knob 1")
  latest = other.stored(:local, "plan/First Bend")
  for key in ["right", "ctrl+z"] { tab.press(key) }
  for place in [(30, 30), (96, 76)] { draw(tab, [place]) }
  for button in ["First Bend", "Dive", "Skip", "Rig it again"] { tab.click(button) }
  expect_first_bends_plan(tab)
  tab.click("The Meander")
  tab.reload()
  expect latest is not none and tab.stored(:local, "plan/First Bend") == latest
}
