import test_tabs { BrowserTab, css, wait }
import ./page_helpers {
  across_the_blank, color_at, delete_row, dive_after, draw, edit_a_won_copy, expect_no_par,
  expect_par, expect_the_win, fill_with_paint, finished, ground_at, is_yellow, listed, lose_the_par,
  move_to, not_begun, not_won, open_game, open_row, over_the_bend, par, pixel_of, press, screens,
  shows_route_at, slide, start, status, tally, use_brush, use_tool, won_copy_of_first_bend,
}

with test_tabs

fn rename_to(tab: BrowserTab, name: Str) {
  tab.type("Name", name)
  tab.press_in("Name", "enter")
}

test "a new name keeps the par and the plan, and has 1 to 30 characters" {
  set_time_limit(120s)
  tab = edit_a_won_copy()
  for name in ["", "  ", "é".repeat(31)] {
    rename_to(tab, name)
    expect status(tab) == "A cave's name needs 1 to 30 characters."
    expect tab.value("Name") == "First Bend" and tab.is_disabled("Undo")
  }

  rename_to(tab, "é".repeat(30))
  expect_the_win(tab)
  tab.reload()
  expect tab.value("Name") == "é".repeat(30)
  expect_the_win(tab)
}

test "undoing a name keeps a win that came after it" {
  set_time_limit(120s)
  tab = open_game()
  start(tab, "Copy this cave")
  rename_to(tab, "Mine")
  press(tab, ["Try it"])
  draw(tab, over_the_bend)
  dive_after(tab, [3])
  press(tab, ["Edit", "Undo"])
  expect tab.value("Name") == "First Bend"
  expect_the_win(tab)
}

test "only an edit that spoils the best dive loses the par, and one Undo brings back the plan too" {
  set_time_limit(120s)
  tab = edit_a_won_copy()
  use_tool(tab, "Knob")
  for change in ["Remove Knob 1", "Remove Knob 3", "0 ties"] {
    if change == "0 ties" { tab.type("Ties", change) } else { press(tab, [change]) }
    if change == "Remove Knob 1" { expect_par(tab, 1) } else { expect_no_par(tab) }
    expect (shows_route_at(tab, 119, 59), tally(tab)[..]) == match change {
      "Remove Knob 1" => (true, "1 tie left, 1 placed")
      "Remove Knob 3" => (false, "2 ties left, 0 placed")
      else => (false, "0 ties left, 0 placed")
    }

    expect is_yellow(color_at(tab, 142, 27)) == (change == "Remove Knob 1")
    expect not is_yellow(color_at(tab, 199, 65))
    tab.click("Undo")
    expect_the_win(tab)
  }

  expect tab.is_disabled("Undo")
  tab.reload()
  expect_the_win(tab)
}

test "paint that changes nothing isn't a step, and Undo in a drag takes back just that drag" {
  set_time_limit(120s)
  tab = edit_a_won_copy()
  use_brush(tab, "Rock", 1, [(260, 20)])
  expect tab.is_disabled("Undo")
  expect_the_win(tab)
  use_brush(tab, "Water", 2, [(260, 20)])
  move_to(tab, 20, 20)
  tab.pointer_down()
  tab.press("ctrl+z")
  tab.pointer_up()
  wait(200ms)
  expect ground_at(tab, 260, 20) == :water and ground_at(tab, 20, 20) == :rock
  tab.press("ctrl+z")
  expect_the_win(tab)
}

test "a new cave keeps the brush's width but not the tool, and a reload keeps only the paint" {
  set_time_limit(120s)
  tab = edit_a_won_copy()
  use_tool(tab, "Rock")
  tab.click("3 m")
  start(tab, "Blank cave")
  chosen = css(".toolbar [aria-pressed=true]")
  expect tab.texts(chosen) == ["Water", "3 m"]
  use_tool(tab, "Rock")
  draw(tab, [(144, 81)])
  tab.reload()
  wait(200ms)
  expect tab.texts(chosen) == ["Water", "2 m"] and ground_at(tab, 144, 81) == :rock
  expect status(tab) == "Drag to paint water. There's paint left for 2,999 of 3,000 dabs."
  expect tab.is_disabled("Undo")
}

// Whether the line passes the middle of the blank cave between these two places.
fn has_line_between(tab: BrowserTab, north: Int, south: Int) -> Bool {
  wait(400ms)
  (from, to) = (pixel_of(tab, 144, north), pixel_of(tab, 144, south))
  any step in 0..=30 {
    tab.color_at(
      css("canvas"),
      from.0 + (to.0 - from.0) * F64(step) / 30.0,
      from.1 + (to.1 - from.1) * F64(step) / 30.0,
    ).r > 160
  }
}

test "a dab of rock is a pillar that the line keeps its side of, and a slot bars the way" {
  set_time_limit(120s)
  is_phone = each(false, true)
  tab = open_game()
  if is_phone { tab.resize(360, 640, pixel_ratio: 2.0) }
  start(tab, "Blank cave")
  expect tally(tab) == "2 ties left, 0 placed" and ground_at(tab, 144, 81) == :water
  use_tool(tab, "Rock")
  tab.click("1 m")
  slide(tab, is_phone, [(144, 81)])
  press(tab, ["Try it"])
  expect ground_at(tab, 144, 81) == :rock and ground_at(tab, 154, 81) == :water

  for y in [66, 96] {
    if y == 96 { press(tab, ["Rig it again", "Clear"]) }
    slide(tab, is_phone, [(44, 81), (144, y), (244, 81)])
    dive_after(tab, [])
    expect status(tab) == "You followed 20 m of line out, by touch alone." and par(tab) == "Par 0"
    expect has_line_between(tab, 72, 79) == (y == 66) and has_line_between(tab, 83, 90) == (y == 96)
  }

  press(tab, ["Edit"])
  use_tool(tab, "Slot")
  tab.click("2 m")
  slide(tab, is_phone, [(94, 45), (94, 117)])
  press(tab, ["Try it"])
  expect status(tab) == not_begun and ground_at(tab, 94, 81) == :slot
  slide(tab, is_phone, across_the_blank)
  expect status(tab) == "A diver can't get through there. Keep to the blue water."
}

fn is_marked_near(tab: BrowserTab, x: Int, y: Int) -> Bool {
  (mark, map, (left, top)) =
    (tab.bounding_box(css(".fault")), tab.bounding_box(css("canvas")), pixel_of(tab, x, y))
  mark.x < map.x + left < mark.x + mark.width and mark.y < map.y + top < mark.y + mark.height
}

test "an unfit cave can't be tried, says why and where, and is kept" {
  set_time_limit(120s)
  (label, x, y, why) = each(
    ("Rock", 252, 118, "The chamber needs room for a diver, in open water."),
    ("Slot", 32, 122, "The entrance needs room for a diver, in open water."),
    ("Chamber", 62, 114, "The chamber has to be at least 5 m from the entrance."),
    ("Knob", 140, 132, "A diver has no room in open water to tie Knob 6."),
    ("Entrance", 30, 15, "The entrance needs room for a diver, in open water."),
  )
  tab = open_game()
  start(tab, "Copy this cave")
  tab.click("3 m")
  use_tool(tab, label)
  for is_undone in [true, false] {
    draw(tab, [(x, y)])
    if is_undone { tab.click("Undo") } else { tab.reload() }
    expect tab.is_enabled("Try it") == is_undone and tab.is_visible(css(".fault")) != is_undone
  }

  expect status(tab) == why and is_marked_near(tab, x, y)
  press(tab, ["The Meander"])
  open_row(tab, 1)
  expect status(tab) == why and tab.is_disabled("Try it")
}

test "a 17th knob is refused, and a double click on a knob removes just that one" {
  set_time_limit(120s)
  tab = open_game()
  start(tab, "Blank cave")
  use_tool(tab, "Knob")
  for i in 0..16 { draw(tab, [(60 + 22 * (i / 2), 62 + 38 * (i % 2))]) }
  expect tab.count(css(".remove")) == 16 and tab.is_enabled("Try it")
  draw(tab, [(240, 62)])
  expect status(tab) == "A cave can have only 16 knobs. Press one to remove it."
  expect tab.count(css(".remove")) == 16
  tab.click("Undo")
  expect tab.count(css(".remove")) == 15
  tab.double_click("Remove Knob 1")
  expect tab.count(css(".remove")) == 14
}

test "paint stops at its limit, and the page says so" {
  set_time_limit(120s)
  tab = open_game()
  start(tab, "Blank cave")
  expect status(tab) == "Drag to paint water. There's paint left for 3,000 of 3,000 dabs."
  fill_with_paint(tab)
  use_brush(tab, "Water", 2, [(40, 20), (80, 20), (120, 20)])
  expect ground_at(tab, 80, 20) == :water and ground_at(tab, 110, 20) == :rock
  expect status(tab).starts_with("A cave holds 3,000 dabs of paint, and this one is full.")
  use_brush(tab, "Water", 2, [(200, 20)])
  expect ground_at(tab, 200, 20) == :rock
  tab.click("Undo")
  expect status(tab) == "Drag to paint water. There's paint left for 2 of 3,000 dabs."
}

test "two tabs' caves are kept apart, from each other and from the eight, whatever their names" {
  set_time_limit(120s)
  (tab, other) = (open_game(), open_game())
  for each_tab in [tab, other] {
    start(each_tab, "Blank cave")
    rename_to(each_tab, "First Bend")
    press(each_tab, ["Try it"])
  }

  draw(tab, across_the_blank)
  dive_after(tab, [])
  for each_tab in [tab, other] {
    each_tab.reload()
    expect listed(each_tab) == [not_won, "First Bend Made by you · Par 0 Done"]
  }

  expect status(tab) == finished and status(other) == not_begun
  delete_row(tab, 2)
  expect status(tab) == not_begun and tab.count(css(".caves .standing-not_done")) == 8
  other.reload()
  expect listed(other) == [not_won] and status(other) == not_begun and par(other) == "No par yet"
}

test "rigging, winning or renaming in a tab that's out of date doesn't undo an edit" {
  set_time_limit(120s)
  stale = won_copy_of_first_bend()
  tab = open_game()
  open_row(tab, 1)
  press(tab, ["Edit"])
  use_tool(tab, "Knob")
  press(tab, ["Remove Knob 1"])
  is_touch_up = each(false, true)
  if not is_touch_up { lose_the_par(tab) }

  press(stale, ["Rig it again"])
  dive_after(stale, [4])
  press(stale, ["Edit"])
  rename_to(stale, "Renamed")
  expect par(stale) == "Par 1"
  press(tab, ["Try it"])
  tab.reload()
  standing = if is_touch_up { "Par 1 Done" } else { "No par yet" }
  expect listed(tab) == ["Renamed Made by you · {standing}"] and tab.count(css(".knob")) == 4
  expect tab.attribute("Knob 2", "aria-pressed") == "true"
  expect tab.attribute("Knob 3", "aria-pressed") == "true"
}

test "on every screen the editor fits, and its map is big enough" {
  set_time_limit(120s)
  tab = edit_a_won_copy()
  rename_to(tab, "W".repeat(30))
  tab.type("Ties", "6 ties")
  for button in ["Try it", "Edit"] {
    for (across, down) in screens {
      tab.resize(across, down)
      for box in tab.bounding_boxes(css("canvas, header button, header select, footer button")) {
        expect box.x + box.width <= F64(across) and box.y + box.height <= F64(down)
      }

      expect not tab.overflows_horizontally(css("html"))
      map = tab.bounding_box(css("canvas"))
      expect max(map.width, map.height) >= 288.0
    }

    press(tab, [button])
  }
}

test "pressing things at random in the editor breaks nothing" {
  set_time_limit(120s)
  edit_a_won_copy().run_random_steps(60)
}

test "a cave that's all rock, with an end off the map, can still be opened and mended" {
  set_time_limit(120s)
  tab = open_game()
  start(tab, "Copy this cave")
  use_brush(
    tab,
    "Rock",
    3,
    List.filled_by(22, i => (if (i + 1) % 4 < 2 { 8 } else { 287 }, 1 + i / 2 * 16)),
  )
  [key] = tab.stored_keys(:local).filter(it => it.contains("cave/")) else panic("it's stored")
  tab.store(:local, key, tab.stored(:local, key)?.replace(`"x":2520`, `"x":-3300`))
  tab.reload()
  wait(200ms)
  expect ground_at(tab, 142, 40) == :rock and tab.is_disabled("Try it")
  use_brush(tab, "Water", 3, [(32, 122), (252, 122)])
  expect status(tab) == "The chamber needs room for a diver, in open water."
  use_tool(tab, "Chamber")
  draw(tab, [(100, 30), (250, 122)])
  expect tab.is_enabled("Try it")
}
