// Which edits keep a cave's par, as the player sees it.
import test_tabs { BrowserTab, css }
import ./geometry { Point }
import ./levels { levels }
import ./page_helpers {
  across_the_blank, dive_after, draw, edit_a_won_copy, expect_no_par, expect_par, expect_the_win,
  finished, ground_at, listed, lose_the_par, not_begun, not_won, open_elsewhere, open_game,
  open_row, over_the_bend, par, press, put_knob, share, shows_route_at, start, status, tally,
  try_a_copy, use_brush, use_tool, visit, won,
}

with test_tabs

fn remove(tab: BrowserTab, knob: Int) {
  use_tool(tab, "Knob")
  press(tab, ["Remove Knob {knob}"])
}

fn paint_a_side_passage(tab: BrowserTab) { use_brush(tab, "Water", 2, [(252, 100), (252, 40)]) }

test "a spare knob, a decoy and fewer ties keep the par, and the link has them all" {
  set_time_limit(120s)
  tab = edit_a_won_copy()
  remove(tab, 1)
  expect_par(tab, 1)
  put_knob(tab, 84, 54)
  expect_par(tab, 1)
  tab.type("Ties", "1 tie")
  expect_par(tab, 1)
  expect tally(tab) == "0 ties left, 1 placed" and not tab.is_visible(css(".diving"))

  friend = open_elsewhere(share(tab))
  expect (status(friend), tally(friend), par(friend))
    == (not_begun, "1 tie left, 0 placed", "Par 1")
  expect friend.bounding_boxes(css(".knob")).size == 5 and not shows_route_at(friend, 119, 59)
  expect friend.bounding_box("Knob 5").x < friend.bounding_box("Knob 1").x
  draw(friend, over_the_bend)
  dive_after(friend, [2])
  expect status(friend) == "You followed 29 m of line out, by touch alone."
  expect friend.is_visible(css(".diving"))
}

test "a side passage keeps the par through a reload, and is in the new link but not the old" {
  set_time_limit(120s)
  tab = edit_a_won_copy()
  earlier = share(tab)
  paint_a_side_passage(tab)
  expect_par(tab, 1)
  tab.reload()
  expect_par(tab, 1)
  expect listed(tab) == [won]

  friend = open_elsewhere(share(tab))
  expect par(friend) == "Par 1" and ground_at(friend, 252, 50) == :water
  visit(friend, earlier)
  expect par(friend) == "Par 1" and ground_at(friend, 252, 50) == :rock

  remove(tab, 1)
  expect_par(tab, 1)
  start(tab, "Copy this cave")
  expect_no_par(tab)
}

test "each edit that spoils the best dive loses the par, and one Undo gives it back" {
  set_time_limit(120s)
  tab = edit_a_won_copy()
  for change in ["knob", "ties", "rock", "Chamber", "Entrance", "unfit"] {
    match change {
      "knob" => remove(tab, 3)
      "ties" => tab.type("Ties", "0 ties")
      "rock" => use_brush(tab, "Rock", 1, [(166, 59)])
      "unfit" => put_knob(tab, 140, 132)
      else => {
        use_tool(tab, change)
        draw(tab, [if change == "Chamber" { (260, 110) } else { (30, 120) }])
      }
    }

    expect_no_par(tab)
    expect tab.is_enabled("Try it") == (change != "unfit")
    press(tab, ["Undo"])
    expect_the_win(tab)
    expect tab.is_disabled("Undo")
  }
}

test "a par that's lost comes back by a win, and not by putting the cave back" {
  set_time_limit(120s)
  tab = edit_a_won_copy()
  lose_the_par(tab)
  expect tab.is_enabled("Try it")
  expect_no_par(tab)
  tab.type("Ties", "6 ties")
  expect_no_par(tab)
  press(tab, ["Try it"])
  dive_after(tab, [])
  expect_par(tab, 1)
}

test "the par stays when only the plan on show is spoiled" {
  set_time_limit(120s)
  tab = edit_a_won_copy()
  press(tab, ["Try it", "Knob 1", "Edit"])
  remove(tab, 1)
  expect tally(tab) == "2 ties left, 0 placed" and not shows_route_at(tab, 119, 59)
  expect_par(tab, 1)
  expect par(open_elsewhere(share(tab))) == "Par 1"
  press(tab, ["Undo"])
  expect tally(tab) == "0 ties left, 2 placed" and shows_route_at(tab, 119, 59)
  expect_par(tab, 1)
}

test "the plan on show stays when only the best dive is spoiled" {
  set_time_limit(120s)
  tab = edit_a_won_copy()
  press(tab, ["Try it", "Knob 3", "Knob 1", "Edit"])
  remove(tab, 3)
  expect tally(tab) == "1 tie left, 1 placed" and shows_route_at(tab, 119, 59)
  expect_no_par(tab)
}

test "a win with fewer ties lowers a kept par, and Undo goes back to the earlier one" {
  set_time_limit(120s)
  tab = edit_a_won_copy()
  use_brush(tab, "Water", 3, [(32, 122), (252, 118)])
  expect_par(tab, 1)
  press(tab, ["Try it", "Clear"])
  draw(tab, [(32, 122), (252, 118)])
  dive_after(tab, [])
  expect status(tab) == "You followed 22 m of line out, by touch alone."
  expect_par(tab, 0)
  press(tab, ["Edit", "Undo"])
  expect_the_win(tab)
  expect ground_at(tab, 142, 120) == :slot and listed(tab) == [won]
}

test "paint that makes the best dive snag loses the par, so there's no link that wouldn't open" {
  set_time_limit(120s)
  (tab, spur) = (open_game(), [(144, 40), (144, 84)])
  start(tab, "Blank cave")
  use_brush(tab, "Rock", 1, spur)
  press(tab, ["Try it"])
  draw(tab, [(44, 81), (144, 99), (244, 81)])
  dive_after(tab, [])
  expect_par(tab, 0)
  press(tab, ["Edit"])
  use_brush(tab, "Slot", 1, spur)
  expect_no_par(tab)
  press(tab, ["Try it"])
  expect status(tab) == finished
  dive_after(tab, [])
  expect status(tab).starts_with("You lost the line")
}

test "with the browser's storage full, putting the cave back doesn't bring back a lost par" {
  set_time_limit(120s)
  tab = edit_a_won_copy()
  tab.set_storage_full(true)
  lose_the_par(tab)
  expect_no_par(tab)
  tab.type("Ties", "6 ties")
  expect_no_par(tab)
  expect listed(tab) == [not_won]
  press(tab, ["Undo", "Undo", "Undo"])
  expect_the_win(tab)
}

test "a touch-up that isn't stored leaves the stored cave its par, and is stored with it later" {
  set_time_limit(120s)
  (tab, has_room_again) = (edit_a_won_copy(), each(false, true))
  tab.set_storage_full(true)
  paint_a_side_passage(tab)
  expect_par(tab, 1)
  expect listed(tab) == [won]
  tab.set_storage_full(not has_room_again)
  press(tab, ["Try it", "Knob 1"])
  tab.reload()
  open_row(tab, 1)
  expect_par(tab, 1)
  expect listed(tab) == [won] and (ground_at(tab, 252, 50) == :water) == has_room_again
}

// Chromium gives a site this many characters, keys and all.
const quota = 5 * 1024 * 1024

test "a touch-up that there's no room for doesn't replace the record, though that would fit" {
  set_time_limit(120s)
  tab = edit_a_won_copy()
  used = tab.stored_keys(:local).sum(key => key.size + (tab.stored(:local, key)?.size else 0))
  tab.store(:local, "filler", "x".repeat(quota - used - 30))
  paint_a_side_passage(tab)
  press(tab, ["Try it", "Knob 3"])
  expect tab.is_visible("Not saved. It lasts until you reload.")
  expect_par(tab, 1)
  tab.reload()
  expect_par(tab, 1)
  expect listed(tab) == [won] and ground_at(tab, 252, 50) == :rock
}

test "a touch-up keeps a better win from another tab, and so does its Undo" {
  set_time_limit(120s)
  tab = open_game()
  try_a_copy(tab)
  draw(tab, over_the_bend)
  dive_after(tab, [1, 3])
  other = open_game()
  open_row(other, 1)
  dive_after(other, [1])
  expect listed(tab) == [won]
  press(tab, ["Edit"])
  remove(tab, 1)
  expect_par(tab, 1)
  other.reload()
  expect par(other) == "Par 1" and other.count(css(".knob")) == 4
  press(tab, ["Undo"])
  expect listed(other) == [won]
}

test "the same touch-up in a tab that's out of date doesn't replace a better win" {
  set_time_limit(120s)
  (stale, tab) = (edit_a_won_copy(), open_game())
  open_row(tab, 1)
  press(tab, ["Edit"])
  use_brush(tab, "Water", 3, [(32, 122), (252, 118)])
  press(tab, ["Try it"])
  dive_after(tab, [3])
  use_brush(stale, "Water", 3, [(32, 122), (252, 118)])
  expect listed(tab) == ["First Bend Made by you · Par 0 Done"]
}

test "water far from where the route brushes a wall keeps the par and the plan" {
  set_time_limit(120s)
  tab = open_game()
  press(tab, ["The Colonnade"])
  try_a_copy(tab)
  route = [
    (35, 114), (63, 43), (66, 40), (79, 9), (135, 31), (125, 60), (156, 114), (202, 147), (241, 98),
  ]
  sketch = levels[2].sketch
  draw(tab, [decimeters(sketch.entrance())].list() + route + [decimeters(sketch.chamber())])
  dive_after(tab, [5])
  expect_par(tab, 1)
  press(tab, ["Edit"])
  use_brush(tab, "Water", 2, [(270, 20)])
  for is_reloaded in [false, true] {
    if is_reloaded { tab.reload() }
    expect_par(tab, 1)
    expect tally(tab) == "0 ties left, 1 placed" and shows_route_at(tab, 156, 114)
    expect ground_at(tab, 270, 20) == :water
  }

  expect par(open_elsewhere(share(tab))) == "Par 1"
  press(tab, ["Try it"])
  dive_after(tab, [])
  expect tab.is_visible("You used 1 tie, which is par.")
}

fn decimeters(at: Point) -> (Int, Int) { (at.x / 10, at.y / 10) }

test "a side passage beside the route keeps the par and the plan, and rock across it doesn't" {
  set_time_limit(120s)
  tab = open_game()
  try_a_copy(tab)
  draw(tab, [(32, 122), (96, 76), (142, 42), (190, 76), (252, 118)])
  dive_after(tab, [3])
  press(tab, ["Edit"])
  use_brush(tab, "Water", 2, [(240, 100), (240, 40)])
  expect_the_win(tab)
  expect par(open_elsewhere(share(tab))) == "Par 1"
  use_brush(tab, "Rock", 1, [(166, 59)])
  expect_no_par(tab)
  expect tally(tab) == "2 ties left, 0 placed" and not shows_route_at(tab, 119, 59)
  press(tab, ["Undo"])
  expect_the_win(tab)
  expect ground_at(tab, 240, 50) == :water
}

test "rock that only grazes the route keeps the par and the plan, and rock 20 cm closer doesn't" {
  set_time_limit(120s)
  tab = open_game()
  start(tab, "Blank cave")
  press(tab, ["Try it"])
  draw(tab, across_the_blank)
  dive_after(tab, [])
  press(tab, ["Edit"])
  use_brush(tab, "Rock", 1, [(144, 71)])
  expect_par(tab, 0)
  expect par(open_elsewhere(share(tab))) == "Par 0"
  press(tab, ["Try it"])
  expect status(tab) == finished

  press(tab, ["Edit", "Undo"])
  use_brush(tab, "Rock", 1, [(144, 73)])
  expect_no_par(tab)
  press(tab, ["Try it"])
  expect status(tab) == not_begun
}

test "a second win with as few ties doesn't protect the par, but can be dived again" {
  set_time_limit(120s)
  tab = edit_a_won_copy()
  put_knob(tab, 152, 29)
  press(tab, ["Try it"])
  dive_after(tab, [3, 6])
  expect tab.is_visible("You used 1 tie, which is par.")
  press(tab, ["Edit"])
  remove(tab, 3)
  expect_no_par(tab)
  expect tally(tab) == "1 tie left, 1 placed"
  press(tab, ["Try it"])
  dive_after(tab, [])
  expect_par(tab, 1)
}
