import test_tabs { BrowserTab, css, open_tab, wait }
import ./page_helpers {
  dive_after, draw, ground_at, not_begun, open_game, over_the_bend, press_at, screens, status,
  tally, under_way,
}

with test_tabs

test "the map shows the first cave's water, slot and rock" {
  set_time_limit(120s)
  tab = open_tab("/")
  wait(100ms)
  expect tab.texts(css("h2")) == ["First Bend"]
  expect ground_at(tab, 142, 40) == :water
  expect ground_at(tab, 142, 105) == :slot
  expect ground_at(tab, 30, 30) == :rock
}

test "another cave starts afresh, even in the middle of a dive" {
  set_time_limit(120s)
  tab = open_game()
  draw(tab, over_the_bend)
  tab.click("Knob 3")
  tab.click("First Bend")
  tab.click("Dive")
  tab.click("The Meander")
  wait(400ms)
  expect tab.texts(css("h2")) == ["The Meander"] and tally(tab) == "3 ties left, 0 placed"
  expect status(tab) == "Drag from the entrance to draw your route to the chamber."
  expect tab.texts(css(".par")) == ["Par 2"]
  expect tab.is_disabled("Undo") and tab.count(css(".knob")) == 8
  expect ground_at(tab, 206, 100) == :water and ground_at(tab, 110, 40) == :rock
}

test "the help opens and closes, and keys pressed in it don't move the route" {
  set_time_limit(120s)
  tab = open_game()
  tab.click("How to play")
  tab.press("right")
  expect tab.is_visible("Open water, where you swim") and tab.is_visible("Got it")
  tab.click("Got it")
  expect not tab.is_visible("Got it") and tab.is_disabled("Clear")
}

test "the whole game fits on a phone, either way up" {
  set_time_limit(120s)
  (width, height) = each((360, 640), (740, 360))
  tab = open_game()
  tab.resize(width, height)
  expect not tab.overflows_horizontally(css("html"))
  for part in [css("canvas"), css(".caves"), css(".main")] {
    box = tab.bounding_box(part)
    expect box.x + box.width <= F64(width) and box.y + box.height <= F64(height)
  }
}

test "sound that's turned off stays off" {
  set_time_limit(120s)
  tab = open_game()
  expect tab.attribute("Sound", "aria-pressed") == "true"
  tab.click("Sound")
  tab.reload()
  expect tab.attribute("Sound", "aria-pressed") == "false"
}

test "pressing things at random breaks nothing" {
  set_time_limit(120s)
  tab = open_game()
  draw(tab, over_the_bend)
  tab.run_random_steps(60)
}

test "resting on a cave's number shows its name" {
  set_time_limit(120s)
  tab = open_game()
  tab.hover("Two Ways")
  wait(1s)
  expect tab.texts(css("[role=tooltip]")) == ["Two Ways"]
}

test "a small phone that's held sideways has a map that's big enough to play on" {
  set_time_limit(120s)
  tab = open_game()
  tab.resize(568, 320)
  expect tab.bounding_box(css("canvas")).width >= 300.0
}

test "on every screen the game fits, the map is big enough, and no knob lies under another" {
  set_time_limit(120s)
  tab = open_game()
  tab.click("The Ammonite")
  for (width, height) in screens {
    tab.resize(width, height)
    for part in [css("canvas"), css(".caves"), css(".main")] {
      box = tab.bounding_box(part)
      expect box.x + box.width <= F64(width) and box.y + box.height <= F64(height)
    }

    // That's a pixel for each decimeter of the cave.
    map = tab.bounding_box(css("canvas"))
    expect max(map.width, map.height) >= 288.0
    knobs = tab.bounding_boxes(css(".knob"))
    for i, knob in knobs {
      for other in knobs[..i] {
        expect max((knob.x - other.x).abs(), (knob.y - other.y).abs()) > knob.width / 2.0
      }
    }
  }
}

test "the notice that a win couldn't be saved covers nothing, on any screen" {
  set_time_limit(120s)
  tab = open_game()
  tab.set_storage_full(true)
  draw(tab, over_the_bend)
  dive_after(tab, [3])
  wait(1s)
  expect tab.has_text(css(".notices"), "couldn't be saved")
  for (width, height) in screens {
    tab.resize(width, height)
    notice = tab.bounding_box(css(".notices"))
    expect tab.bounding_box(css("h2")).width > 60.0
    for box in tab.bounding_boxes(css("footer [role=status], canvas, h2, .caves, .tools, .main")) {
      expect not notice.overlaps(box) and box.y + box.height <= F64(height)
    }
  }

  tab.click("Dismiss")
  expect not tab.is_visible(css(".notices"))
}

test "the keyboard can find out what par means" {
  set_time_limit(120s)
  tab = open_game()
  tab.press_in("Knob 5", "tab")
  wait(1s)
  expect tab.texts(css("[role=tooltip]")) == ["The fewest ties that are known to work"]
}

test "Tab brings up every tooltip on the page" {
  set_time_limit(120s)
  tab = open_game()
  var tips = Set<Text>()
  for _ in 0..tab.count(css("button, [data-tip]")) {
    tab.press("tab")
    wait(400ms)
    for tip in tab.texts(css("[role=tooltip]")) { tips.add(tip) }
  }

  expect tips.size == tab.count(css("[data-tip]"))
}

// Everything that lies over the map, and goes when it's pressed.
type Cover = next_cave | got_it | outside_the_help

// Brings up a cover, and returns the pixel of the window at which to press it.
fn bring_up(tab: BrowserTab, cover: Cover) -> (F64, F64) {
  if cover == :next_cave {
    draw(tab, over_the_bend)
    dive_after(tab, [3])
  } else {
    tab.click("How to play")
    tab.hover("Got it")
  }

  wait(1s)
  box = tab.bounding_box(match cover {
    :next_cave => "Next cave"
    :got_it => "Got it"
    :outside_the_help => css("canvas")
  })

  (box.x + box.width - 50.0, box.y + box.height / 2.0)
}

// On the sideways phone, one of The Meander's knobs lies under Next cave.
test "a double press that uncovers the map leaves it alone, and a later press there doesn't" {
  set_time_limit(120s)
  (cover, width, height, slip) = each(
    (Cover.next_cave, 1000, 680, 0.0),
    (Cover.next_cave, 360, 640, 0.0),
    (Cover.next_cave, 740, 360, 0.0),
    (Cover.next_cave, 740, 360, 30.0),
    (Cover.got_it, 1000, 680, 30.0),
    (Cover.outside_the_help, 1000, 680, 0.0),
  )
  by_finger = each(false, true)
  tab = open_game()
  tab.resize(width, height)
  wait(200ms)
  (x, y) = bring_up(tab, cover)
  press_at(tab, by_finger, (x, y))
  expect not tab.is_visible("Next cave") and not tab.is_visible("Got it")
  wait(200ms)
  press_at(tab, by_finger, (x + if by_finger { 14.0 } else { 2.0 }, y), slip: slip)
  expect status(tab) == not_begun and tab.is_disabled("Undo") and tab.is_disabled("Clear")

  wait(600ms)
  press_at(tab, by_finger, (x, y))
  expect status(tab) != not_begun
}

test "after a single press uncovers the map, one that's later or elsewhere works as usual" {
  set_time_limit(120s)
  by_finger = each(false, true)
  tab = open_game()
  (x, y) = bring_up(tab, :next_cave)
  press_at(tab, by_finger, (x, y))
  if each(false, true) {
    wait(600ms)
    press_at(tab, by_finger, (x, y))
    expect not tab.is_disabled("Clear")
  } else {
    draw(tab, [(26, 34), (60, 38)])
    expect status(tab) == under_way
  }
}
