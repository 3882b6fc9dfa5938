import test_tabs { css, wait }
import ./page_helpers {
  color_at, draw, finished, is_yellow, map, move_to, not_begun, open_game, over_the_bend, pixel_of,
  shows_route_at, slide, status, tally, under_way,
}

with test_tabs

test "a drag draws the route where the pointer goes" {
  set_time_limit(120s)
  tab = open_game()
  expect status(tab) == not_begun and not shows_route_at(tab, 119, 59)
  draw(tab, over_the_bend[..4])
  expect status(tab) == under_way
  expect shows_route_at(tab, 119, 59) and not shows_route_at(tab, 166, 59)
  draw(tab, over_the_bend[3..])
  expect status(tab) == finished and shows_route_at(tab, 166, 59)
}

test "single clicks draw it too, and moving with the button up draws nothing" {
  set_time_limit(120s)
  tab = open_game()
  move_to(tab, 62, 114)
  expect status(tab) == not_begun
  for place in over_the_bend[1..] { draw(tab, [place]) }
  expect status(tab) == finished
  draw(tab, [(30, 30)])
  expect status(tab) == "The route is finished. To change it, drag from any point on it."
}

test "the route can't be drawn into a slot" {
  set_time_limit(120s)
  tab = open_game()
  draw(tab, [(32, 122), (142, 120)])
  expect status(tab) == "A diver can't get through there. Keep to the blue water."
}

test "a drag from the route cuts it there, a mere press doesn't, and Undo brings it back" {
  set_time_limit(120s)
  tab = open_game()
  draw(tab, over_the_bend)
  draw(tab, [(142, 42), (144, 42)])
  expect not tab.is_disabled("Dive")
  draw(tab, [(142, 42), (154, 42)])
  expect status(tab) == under_way
  expect shows_route_at(tab, 119, 59) and not shows_route_at(tab, 190, 76)
  tab.click("Undo")
  expect status(tab) == finished and shows_route_at(tab, 190, 76)
  tab.click("Clear")
  expect status(tab) == not_begun and tab.is_disabled("Clear")
  tab.click("Undo")
  tab.click("Undo")
  expect status(tab) == not_begun and tab.is_disabled("Undo")
}

test "Undo in the middle of a drag takes back that drag, and ends it" {
  set_time_limit(120s)
  tab = open_game()
  move_to(tab, 32, 122)
  tab.pointer_down()
  move_to(tab, 62, 114)
  tab.press("ctrl+z")
  move_to(tab, 96, 76)
  tab.pointer_up()
  expect status(tab) == not_begun and tab.is_disabled("Undo")
}

test "the arrow keys lead the route, and Backspace shortens it" {
  set_time_limit(120s)
  tab = open_game()
  for _ in 0..2 { tab.press("right") }
  expect status(tab) == under_way
  tab.press("backspace")
  expect status(tab) == not_begun
}

test "on a phone the map is turned, and a second finger doesn't take the route away" {
  set_time_limit(120s)
  tab = open_game()
  tab.resize(390, 800)
  wait(200ms)
  (x, y) = pixel_of(tab, 32, 122)
  tab.finger_down(map, x, y)
  tab.finger_down(map, 20.0, 20.0, finger: 2)
  tab.finger_up(finger: 2)
  for (east, south) in over_the_bend[1..] {
    (left, top) = pixel_of(tab, east, south)
    tab.finger_move(map, left, top)
  }

  tab.finger_up()
  expect status(tab) == finished and shows_route_at(tab, 119, 59)
}

test "knobs take ties until they run out, and give them back" {
  set_time_limit(120s)
  tab = open_game()
  draw(tab, over_the_bend)
  expect tally(tab) == "2 ties left, 0 placed"
  tab.click("Knob 3")
  expect tally(tab) == "1 tie left, 1 placed" and tab.count(css(".loops .spent")) == 1
  wait(400ms)
  expect is_yellow(color_at(tab, 142, 27)) and not is_yellow(color_at(tab, 59, 130))
  tab.click("Knob 1")
  tab.click("Knob 2")
  expect status(tab) == "You have no ties left. Press a tied knob to take its tie back."
  expect tally(tab) == "0 ties left, 2 placed"
    and tab.attribute("Knob 2", "aria-pressed") == "false"
  tab.click("Knob 3")
  expect tally(tab) == "1 tie left, 1 placed" and tab.attribute("Knob 1", "aria-pressed") == "true"
  tab.click("Undo")
  expect tally(tab) == "0 ties left, 2 placed"
}

test "only a knob near the route can be tied, and cutting the route frees those beyond" {
  set_time_limit(120s)
  tab = open_game()
  tab.click("Knob 4")
  expect status(tab) == "Your route doesn't pass close enough to that knob."
  expect tally(tab) == "2 ties left, 0 placed"
  draw(tab, over_the_bend)
  tab.click("Knob 1")
  tab.click("Knob 4")
  draw(tab, [(96, 76), (106, 76)])
  expect tally(tab) == "1 tie left, 1 placed" and tab.attribute("Knob 1", "aria-pressed") == "true"
  tab.click("Clear")
  expect tally(tab) == "2 ties left, 0 placed"
}

test "a scribble runs out of air, and can be undone" {
  set_time_limit(120s)
  tab = open_game()
  draw(tab, List.filled_by(40, i => if i % 2 == 0 { (62, 114) } else { (142, 42) }))
  expect status(tab) == "That's as far as your air will go. Undo, or clear the route."
  tab.click("Undo")
  expect status(tab) == not_begun
}

test "on a turned map, the arrow keys go the way that they point on the screen" {
  set_time_limit(120s)
  tab = open_game()
  tab.resize(390, 800)
  wait(400ms)
  draw(tab, over_the_bend[..3] + [(124, 50)])
  expect not shows_route_at(tab, 142, 50)
  for _ in 0..5 { tab.press("down") }
  expect shows_route_at(tab, 142, 50)
}

test "on any screen the Chamber label lies on rock, and the Knob sign is right by its knob" {
  set_time_limit(120s)
  tab = open_game()
  for (width, height) in [(1400, 900), (1000, 680), (360, 640), (568, 320)] {
    tab.resize(width, height)
    wait(400ms)
    (canvas, label) = (tab.bounding_box(map), tab.bounding_box(css(".chamber")))
    for i in 0..15 {
      x = label.x - canvas.x + 2.0 + (label.width - 4.0) * F64(i % 5) / 4.0
      color =
        tab.color_at(map, x, label.y - canvas.y + 2.0 + (label.height - 4.0) * F64(i / 5) / 2.0)
      expect color.b < color.r + 20
    }

    (sign, knob) = (tab.bounding_box(css(".over-knob")), tab.bounding_box("Knob 3"))
    expect sign.overlaps(knob) and sign.y + sign.height < knob.y + knob.height / 4.0
    expect sign.x < knob.x + knob.width / 2.0 < sign.x + sign.width
    expect sign.y >= canvas.y and sign.x + sign.width <= canvas.x + canvas.width
  }
}

test "a Chamber label that has to lie on water goes once there's a route" {
  set_time_limit(120s)
  tab = open_game()
  tab.resize(360, 640)
  tab.click("The Last Sump")
  wait(400ms)
  expect tab.is_visible("Chamber")
  draw(tab, [(22, 136), (22, 100)])
  expect not tab.is_visible("Chamber")
}

test "the route's last meter can be redrawn, by a drag or by the keys" {
  set_time_limit(120s)
  tab = open_game()
  draw(tab, over_the_bend)
  for x in [246, 252] {
    draw(tab, [(x, 118), (x - 8, 118), (222, 114)])
    expect status(tab) == under_way
    tab.click("Undo")
  }

  tab.press("backspace")
  tab.press("left")
  expect status(tab) == under_way
}

test "a route that was left beside a knob can be dragged on" {
  set_time_limit(120s)
  tab = open_game()
  draw(tab, over_the_bend[..3] + [(142, 20)])
  draw(tab, [(141, 31), (160, 50)] + over_the_bend[4..])
  expect status(tab) == finished and tally(tab) == "2 ties left, 0 placed"
}

// A route that brushes every knob in First Bend, with a point at each of them and between them.
const by_the_knobs = [
  (32, 122), (58, 125), (82, 92), (108, 51), (125, 42), (142, 31), (170, 48), (196, 68), (208, 98),
  (222, 122), (252, 118),
]

test "a drag from any point on the route redraws it, and is one step of Undo that spends no tie" {
  set_time_limit(120s)
  is_phone = each(false, true)
  tab = open_game()
  if is_phone { tab.resize(360, 640) }
  wait(200ms)
  draw(tab, by_the_knobs)
  for i, from in by_the_knobs {
    slide(tab, is_phone, [from, by_the_knobs[if i == 0 { 1 } else { i - 1 }]])
    expect tab.is_disabled("Dive") and tally(tab) == "2 ties left, 0 placed"
    tab.click("Undo")
    expect status(tab) == finished
  }
}

test "a shaky press on a knob ties it and leaves the route, as does Enter after a drag from it" {
  set_time_limit(120s)
  is_phone = each(false, true)
  tab = open_game()
  if is_phone { tab.resize(360, 640) }
  wait(200ms)
  draw(tab, by_the_knobs)
  slide(tab, is_phone, [(142, 28), (145, 30)])
  expect status(tab) == finished and tally(tab) == "1 tie left, 1 placed"
  slide(tab, is_phone, [(142, 31), (125, 42)])
  tab.press_in("Knob 3", "enter")
  expect status(tab) == under_way and tally(tab) == "2 ties left, 0 placed"
}
