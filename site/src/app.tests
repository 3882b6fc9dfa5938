import test_tabs { css, open_tab, wait }
import ./playing { draw, ground_at, open_game, over_the_bend, status, tally }

with test_tabs

test "the map shows the first cave's water, slot and rock" {
  set_time_limit(120s)
  tab = open_tab("/")
  wait(100ms)
  expect tab.texts(css("h2")) == ["First Bend"]
  expect ground_at(tab, 142, 40) == :water
  expect ground_at(tab, 142, 105) == :slot
  expect ground_at(tab, 30, 30) == :rock
}

test "another cave starts afresh, even in the middle of a dive" {
  set_time_limit(120s)
  tab = open_game()
  draw(tab, over_the_bend)
  tab.click("Knob 3")
  tab.click("First Bend")
  tab.click("Dive")
  tab.click("The Meander")
  wait(400ms)
  expect tab.texts(css("h2")) == ["The Meander"] and tally(tab) == "3 ties left, 0 placed"
  expect status(tab) == "Drag from the entrance to draw your route to the chamber."
  expect tab.texts(css(".par")) == ["Par 2"]
  expect tab.is_disabled("Undo") and tab.count(css(".knob")) == 8
  expect ground_at(tab, 206, 100) == :water and ground_at(tab, 110, 40) == :rock
}

test "the help opens and closes, and keys pressed in it don't move the route" {
  set_time_limit(120s)
  tab = open_game()
  tab.click("How to play")
  tab.press("right")
  expect tab.is_visible("Open water, where you swim") and tab.is_visible("Got it")
  tab.click("Got it")
  expect not tab.is_visible("Got it") and tab.is_disabled("Clear")
}

test "the whole game fits on a phone, either way up" {
  set_time_limit(120s)
  (width, height) = each((360, 640), (740, 360))
  tab = open_game()
  tab.resize(width, height)
  expect not tab.overflows_horizontally(css("html"))
  for part in [css("canvas"), css(".caves"), css(".main")] {
    box = tab.bounding_box(part)
    expect box.x + box.width <= F64(width) and box.y + box.height <= F64(height)
  }
}

test "sound that's turned off stays off" {
  set_time_limit(120s)
  tab = open_game()
  expect tab.attribute("Sound", "aria-pressed") == "true"
  tab.click("Sound")
  tab.reload()
  expect tab.attribute("Sound", "aria-pressed") == "false"
}

test "pressing things at random breaks nothing" {
  set_time_limit(120s)
  tab = open_game()
  draw(tab, over_the_bend)
  tab.run_random_steps(60)
}

test "resting on a cave's number shows its name" {
  set_time_limit(120s)
  tab = open_game()
  tab.hover("Two Ways")
  wait(1s)
  expect tab.texts(css("[role=tooltip]")) == ["Two Ways"]
}

test "a small phone that's held sideways has a map that's big enough to play on" {
  set_time_limit(120s)
  tab = open_game()
  tab.resize(568, 320)
  expect tab.bounding_box(css("canvas")).width >= 300.0
}

// These are on both sides of each size at which the layout changes.
const screens = [
  (320, 568), (360, 640), (544, 320), (568, 320), (639, 360), (640, 360), (639, 479), (639, 480),
  (740, 300), (740, 479), (740, 480), (768, 1024), (991, 600), (992, 600),
]

test "on every screen the game fits, the map is big enough, and no knob lies under another" {
  set_time_limit(120s)
  tab = open_game()
  tab.click("The Ammonite")
  for (width, height) in screens {
    tab.resize(width, height)
    for part in [css("canvas"), css(".caves"), css(".main")] {
      box = tab.bounding_box(part)
      expect box.x + box.width <= F64(width) and box.y + box.height <= F64(height)
    }

    // That's a pixel for each decimeter of the cave.
    map = tab.bounding_box(css("canvas"))
    expect max(map.width, map.height) >= 288.0
    knobs = tab.bounding_boxes(css(".knob"))
    for i, knob in knobs {
      for other in knobs[..i] {
        expect max((knob.x - other.x).abs(), (knob.y - other.y).abs()) > knob.width / 2.0
      }
    }
  }
}

test "the keyboard can find out what par means" {
  set_time_limit(120s)
  tab = open_game()
  tab.press_in("Knob 5", "tab")
  wait(1s)
  expect tab.texts(css("[role=tooltip]")) == ["The fewest ties that are known to work"]
}

test "Tab brings up every tooltip on the page" {
  set_time_limit(120s)
  tab = open_game()
  var tips = Set<Text>()
  for _ in 0..tab.count(css("button, [data-tip]")) {
    tab.press("tab")
    wait(400ms)
    for tip in tab.texts(css("[role=tooltip]")) { tips.add(tip) }
  }

  expect tips.size == tab.count(css("[data-tip]"))
}
