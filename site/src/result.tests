import test_tabs { BrowserTab, becomes_true, css, wait }
import ./page_helpers { dive_after, draw, not_begun, open_game, over_the_bend, status, tally }

with test_tabs

fn verdict(tab: BrowserTab) -> List<Text> { tab.texts(css(".result p")) }

test "the logbook keeps the best dive, and a reload picks up at the next cave" {
  set_time_limit(120s)
  tab = open_game()
  draw(tab, over_the_bend)
  dive_after(tab, [])
  expect verdict(tab).is_empty() and tab.is_visible(css(".caves [aria-label='First Bend']"))

  dive_after(tab, [1, 3])
  expect verdict(tab) == ["You used 2 ties. It can be done with 1."]
    and tab.is_visible("First Bend, done")
  tab.click("Rig it again")
  dive_after(tab, [1])
  expect verdict(tab) == ["You used 1 tie, which is par."]
  tab.click("Rig it again")
  dive_after(tab, [5])
  tab.reload()
  expect tab.is_visible("First Bend, done at par") and tab.texts(css("h2")) == ["The Meander"]
}

test "Next cave goes on to the next" {
  set_time_limit(120s)
  tab = open_game()
  draw(tab, over_the_bend)
  dive_after(tab, [3])
  tab.click("Next cave")
  expect tab.texts(css("h2")) == ["The Meander"] and verdict(tab).is_empty()
}

test "a double click on Next cave draws nothing in the next" {
  set_time_limit(120s)
  tab = open_game()
  draw(tab, over_the_bend)
  dive_after(tab, [3])
  tab.double_click("Next cave")
  expect tab.texts(css("h2")) == ["The Meander"] and tally(tab) == "3 ties left, 0 placed"
  expect status(tab) == not_begun
  expect tab.is_disabled("Undo") and tab.is_disabled("Clear")
}

test "the last cave ends with a count of those done at par" {
  set_time_limit(120s)
  tab = open_game()
  tab.store(
    :local,
    "logbook",
    `{"fewest_ties": {"First Bend": 1, "The Meander": 3, "The Colonnade": 1, `
      + `"Two Ways": 3, "The Hairpins": 4, "The Bedding Plane": 4, "The Ammonite": 5}}`,
  )
  tab.click("The Last Sump")
  draw(tab, [(22, 136), (22, 70), (46, 26), (92, 36), (122, 24), (150, 30), (172, 40), (176, 84)])
  draw(tab, [(212, 88), (242, 124), (266, 98), (260, 30)])
  dive_after(tab, [2, 10])
  expect verdict(tab)
    == ["You used 2 ties, which is par.", "You're out of all 8 caves, 3 of them at par."]
  expect not tab.is_visible("Next cave")
}

test "a logbook that can't be read is no obstacle" {
  set_time_limit(120s)
  tab = open_game()
  tab.store(:local, "logbook", "[not a logbook")
  tab.reload()
  expect tab.texts(css("h2")) == ["First Bend"]
}

test "a dive that's left for another cave is logged in neither" {
  set_time_limit(120s)
  tab = open_game()
  draw(tab, over_the_bend)
  tab.click("Knob 3")
  tab.click("Dive")
  expect becomes_true(20s, () => tab.is_visible(css(".to-go")))
  tab.click("The Meander")
  wait(20s)
  expect tab.count(css(".caves .standing-not_done")) == 8
}

test "a dive that's watched to the end is logged in its own cave, and not before" {
  set_time_limit(120s)
  tab = open_game()
  draw(tab, over_the_bend)
  tab.click("Knob 3")
  tab.click("Dive")
  expect becomes_true(20s, () => tab.is_visible(css(".to-go")))
  expect tab.count(css(".caves .standing-not_done")) == 8
  expect becomes_true(30s, () => tab.is_visible("First Bend, done at par"))
  expect tab.count(css(".caves .standing-not_done")) == 7
}

test "a dive that has reached daylight is kept, though the player leaves before the silt clears" {
  set_time_limit(120s)
  tab = open_game()
  draw(tab, over_the_bend)
  tab.click("Knob 3")
  tab.click("Dive")
  expect becomes_true(40s, () => status(tab) == "The water turns gray, and then green. Daylight.")
  if each(false, true) { tab.reload() } else { tab.click("The Meander") }
  expect tab.is_visible("First Bend, done at par")
}
