// Helpers for the page tests. Places on the map are in decimeters, as they are in levels.stet.
import test_tabs { BrowserTab, TestColor, css, open_tab, role, wait }

pub const map = css("canvas")

// The map with all that lies over it, which is what a real pointer meets.
pub const stage = css(".stage")

pub fn pixel_of(tab: BrowserTab, x: Int, y: Int) -> (F64, F64) {
  box = tab.bounding_box(map)
  (east, south) = (F64(x) / 288.0, F64(y) / 162.0)
  if box.width > box.height { return (east * box.width, south * box.height) }
  ((1.0 - south) * box.width, east * box.height)
}

pub fn color_at(tab: BrowserTab, x: Int, y: Int) -> TestColor {
  (left, top) = pixel_of(tab, x, y)
  tab.color_at(map, left, top)
}

pub type Ground = water | slot | rock

pub fn ground_at(tab: BrowserTab, x: Int, y: Int) -> Ground {
  color = color_at(tab, x, y)
  if color.b > color.r + 40 { :water } else if color.r > color.b + 20 { :slot } else { :rock }
}

// A way over First Bend's slot, from its entrance to its chamber.
pub const over_the_bend = [
  (32, 122), (62, 114), (96, 76), (142, 42), (190, 76), (222, 114), (252, 118),
]

// These are on both sides of each size at which the layout changes.
pub const screens = [
  (320, 568), (360, 640), (544, 320), (568, 320), (639, 360), (640, 360), (639, 479), (639, 480),
  (703, 480), (704, 480), (992, 479), (740, 300), (740, 479), (740, 480), (768, 1024), (991, 600),
  (992, 600),
]

// Few frames keep the tests quick.
pub fn open_game() -> BrowserTab {
  tab = open_tab("/")
  tab.resize(1000, 680)
  tab.set_frame_rate(5)
  wait(200ms)
  tab
}

pub fn move_to(tab: BrowserTab, x: Int, y: Int) {
  (left, top) = pixel_of(tab, x, y)
  tab.point_at(stage, left, top)
}

pub fn draw(tab: BrowserTab, points: [(Int, Int)]) {
  move_to(tab, points[0].0, points[0].1)
  tab.pointer_down()
  for (x, y) in points[1..] { move_to(tab, x, y) }
  tab.pointer_up()
}

pub fn slide(tab: BrowserTab, by_finger: Bool, path: [(Int, Int)]) {
  if not by_finger { return draw(tab, path) }
  for i, (x, y) in path {
    (left, top) = pixel_of(tab, x, y)
    if i == 0 { tab.finger_down(stage, left, top) } else { tab.finger_move(stage, left, top) }
  }

  tab.finger_up()
}

pub const not_begun = "Drag from the entrance to draw your route to the chamber."
pub const under_way = "Carry the route on to the chamber."

pub const finished =
  "Picture the line pulled taut. Press knobs to tie it clear of the slots, and then dive."

pub fn status(tab: BrowserTab) -> Text { tab.texts(css("footer [role=status]")).join(" ") }

// Open water has very little red in it, until the pale band of the route is painted over it.
pub fn shows_route_at(tab: BrowserTab, x: Int, y: Int) -> Bool {
  wait(200ms)
  color_at(tab, x, y).r > 45
}

pub fn tally(tab: BrowserTab) -> Text { tab.texts(css(".tally")).join(" ") }

pub fn is_yellow(color: TestColor) -> Bool { color.r > 200 and color.g > 160 and color.b < 120 }

pub fn par(tab: BrowserTab) -> Text { tab.texts(css(".par")).join(" ") }

pub fn is_done(tab: BrowserTab) -> Bool { tab.is_visible(css("header .name .done")) }

pub fn all_stored(tab: BrowserTab) -> List<(Text, Text?)> {
  tab.stored_keys(:local).map(key => (copy key, tab.stored(:local, key)))
}

// Presses these knobs, and dives to the end.
pub fn dive_after(tab: BrowserTab, knobs: [Int]) {
  for knob in knobs { tab.click("Knob {knob}") }
  for button in ["Dive", "Skip"] { tab.click(button) }
}

// The wait keeps the next press from counting as the second of a double click.
pub fn press(tab: BrowserTab, buttons: [Str]) {
  for button in buttons {
    tab.click(button)
    wait(600ms)
  }
}

pub const my_caves_button = css(".my-caves")

// Each row of My caves, as it reads.
pub fn listed(tab: BrowserTab) -> List<Text> {
  press(tab, [my_caves_button])
  rows = tab.texts(css(".entries li"))
  press(tab, ["Close"])
  rows
}

// Rows are counted from 1.
pub fn open_row(tab: BrowserTab, row: Int) {
  press(tab, [my_caves_button, css(".entries li:nth-child({row}) .open")])
}

pub fn delete_row(tab: BrowserTab, row: Int) {
  press(tab, [my_caves_button, css(".entries li:nth-child({row}) .icon"), "Delete", "Close"])
}

// Copies the open cave, and gets it ready to be rigged.
pub fn try_a_copy(tab: BrowserTab) { press(tab, [my_caves_button, "Copy this cave", "Try it"]) }

// This leaves the result on show.
pub fn won_copy_of_first_bend() -> BrowserTab {
  tab = open_game()
  try_a_copy(tab)
  draw(tab, over_the_bend)
  dive_after(tab, [3])
  tab
}
