// The helpers that the page's tests share. Places on the map are in decimeters, as they are in
// levels.stet, and knobs are counted from 1, as they are in their labels.
import json
import test_tabs { BrowserTab, TestColor, css, open_tab, wait }
import ./carve { Ground }
import ./rule_helpers { point }

// Opening the page

// These are on both sides of each size at which the layout changes.
pub const screens = [
  (320, 568), (360, 640), (544, 320), (568, 320), (639, 360), (640, 360), (639, 479), (639, 480),
  (703, 480), (704, 480), (992, 479), (740, 300), (740, 479), (740, 480), (768, 1024), (991, 600),
  (992, 600),
]

// Few frames keep the tests quick.
pub fn open_game(address: Str = "/", browser: Str = "player's") -> BrowserTab {
  tab = open_tab(address, browser: browser)
  tab.resize(1000, 680)
  tab.set_frame_rate(5)
  wait(200ms)
  tab
}

pub fn open_elsewhere(link: Str) -> BrowserTab { open_game(address: link, browser: "friend's") }

pub fn visit(tab: BrowserTab, link: Str) {
  tab.visit(link)
  wait(400ms)
}

// Reading the map

pub const map = css("canvas")

// The map with all that lies over it, which is what a real pointer meets.
pub const stage = css(".stage")

pub fn pixel_of(tab: BrowserTab, x: Int, y: Int) -> (F64, F64) {
  box = tab.bounding_box(map)
  (east, south) = (F64(x) / 288.0, F64(y) / 162.0)
  if box.width > box.height { return (east * box.width, south * box.height) }
  ((1.0 - south) * box.width, east * box.height)
}

pub fn color_at(tab: BrowserTab, x: Int, y: Int) -> TestColor {
  (left, top) = pixel_of(tab, x, y)
  tab.color_at(map, left, top)
}

pub fn ground_at(tab: BrowserTab, x: Int, y: Int) -> Ground {
  color = color_at(tab, x, y)
  if color.b > color.r + 40 { :water } else if color.r > color.b + 20 { :slot } else { :rock }
}

// Open water has very little red in it, until the pale band of the route lies over it.
pub fn shows_route_at(tab: BrowserTab, x: Int, y: Int) -> Bool {
  wait(200ms)
  color_at(tab, x, y).r > 45
}

pub fn is_yellow(color: TestColor) -> Bool { color.r > 200 and color.g > 160 and color.b < 120 }

// Reading the rest of the page

pub const not_begun = "Drag from the entrance to draw your route to the chamber."
pub const under_way = "Carry the route on to the chamber."

pub const finished =
  "Picture the line pulled taut. Press knobs to tie it clear of the slots, and then dive."

pub fn status(tab: BrowserTab) -> Text { tab.texts(css("footer [role=status]")).join(" ") }

pub fn tally(tab: BrowserTab) -> Text { tab.texts(css(".tally")).join(" ") }

pub fn par(tab: BrowserTab) -> Text { tab.texts(css(".par")).join(" ") }

pub fn is_done(tab: BrowserTab) -> Bool { tab.is_visible(css("header .name .done")) }

pub fn all_stored(tab: BrowserTab) -> List<(Text, Text?)> {
  tab.stored_keys(:local).map(key => (copy key, tab.stored(:local, key)))
}

// Drawing, pressing and diving

// A way over First Bend's slot, from its entrance to its chamber.
pub const over_the_bend = [
  (32, 122), (62, 114), (96, 76), (142, 42), (190, 76), (222, 114), (252, 118),
]

pub const across_the_blank = [(44, 81), (244, 81)]

pub fn move_to(tab: BrowserTab, x: Int, y: Int) {
  (left, top) = pixel_of(tab, x, y)
  tab.point_at(stage, left, top)
}

pub fn draw(tab: BrowserTab, path: [(Int, Int)]) { slide(tab, false, path) }

pub fn slide(tab: BrowserTab, by_finger: Bool, path: [(Int, Int)]) {
  slide_over(tab, by_finger, stage, path.map(((x, y)) => pixel_of(tab, x, y)))
}

// Presses a pixel of the window, and slips up the screen by `slip` pixels before letting go.
pub fn press_at(tab: BrowserTab, by_finger: Bool, pixel: (F64, F64), slip: F64 = 0.0) {
  target = if tab.is_visible("Got it") { css("dialog") } else { css("html") }
  box = tab.bounding_box(target)
  (left, top) = (pixel.0 - box.x, pixel.1 - box.y)
  var pixels: List<(F64, F64)> = [(left, top)]
  if slip > 0.0 { pixels.push((left, top - slip)) }
  slide_over(tab, by_finger, target, pixels)
}

// Comes down on the first of these pixels of the target, and lifts at the last.
fn slide_over(tab: BrowserTab, by_finger: Bool, target: Str, pixels: [(F64, F64)]) {
  (left, top) = pixels[0]
  if by_finger {
    tab.finger_down(target, left, top)
    for (x, y) in pixels[1..] { tab.finger_move(target, x, y) }
    tab.finger_up()
  } else {
    tab.point_at(target, left, top)
    tab.pointer_down()
    for (x, y) in pixels[1..] { tab.point_at(target, x, y) }
    tab.pointer_up()
  }
}

// The wait keeps the next press from counting as the second of a double click.
pub fn press(tab: BrowserTab, buttons: [Str]) {
  for button in buttons {
    tab.click(button)
    wait(600ms)
  }
}

// Presses these knobs, and dives to the end.
pub fn dive_after(tab: BrowserTab, knobs: [Int]) {
  for knob in knobs { tab.click("Knob {knob}") }
  for button in ["Dive", "Skip"] { tab.click(button) }
}

// My caves, and sharing

pub const my_caves_button = css(".my-caves")

// How a copy of First Bend is listed.
pub const won = "First Bend Made by you · Par 1 Done"
pub const not_won = "First Bend Made by you · No par yet"

// Each row of My caves, as it reads.
pub fn listed(tab: BrowserTab) -> List<Text> {
  press(tab, [my_caves_button])
  rows = tab.texts(css(".entries li"))
  press(tab, ["Close"])
  rows
}

// Rows are counted from 1.
pub fn open_row(tab: BrowserTab, row: Int) {
  press(tab, [my_caves_button, css(".entries li:nth-child({row}) .open")])
}

pub fn delete_row(tab: BrowserTab, row: Int) {
  press(tab, [my_caves_button, css(".entries li:nth-child({row}) .icon"), "Delete", "Close"])
}

// Starts a new cave by one of the buttons in My caves.
pub fn start(tab: BrowserTab, button: Str) { press(tab, [my_caves_button, button]) }

// Copies the open cave, and gets it ready to be rigged.
pub fn try_a_copy(tab: BrowserTab) { press(tab, [my_caves_button, "Copy this cave", "Try it"]) }

// This leaves the result on show.
pub fn won_copy_of_first_bend() -> BrowserTab {
  tab = open_game()
  try_a_copy(tab)
  draw(tab, over_the_bend)
  dive_after(tab, [3])
  tab
}

// Gives the link without its site.
pub fn share(tab: BrowserTab) -> Text {
  press(tab, ["Share", "Copy link"])
  link = tab.value("Link")
  expect link.starts_with("http") and link.size <= 2000
  expect tab.copied() == link and tab.is_visible("Copied.")
  press(tab, ["Close"])
  "/#{link.cut('#').1 else panic("it has no fragment")}"
}

// The editor

pub fn edit_a_won_copy() -> BrowserTab {
  tab = won_copy_of_first_bend()
  press(tab, ["Edit"])
  tab
}

pub fn use_tool(tab: BrowserTab, label: Str) { tab.click(css(".tool", text: label)) }

pub fn use_brush(tab: BrowserTab, ground: Str, meters: Int, path: [(Int, Int)]) {
  use_tool(tab, ground)
  tab.click("{meters} m")
  draw(tab, path)
  wait(200ms)
}

pub fn put_knob(tab: BrowserTab, x: Int, y: Int) {
  use_tool(tab, "Knob")
  draw(tab, [(x, y)])
  wait(600ms)
}

// An unfit knob, which is then removed, loses the par and leaves the cave as it was.
pub fn lose_the_par(tab: BrowserTab) {
  put_knob(tab, 140, 132)
  press(tab, ["Remove Knob {tab.count(css(".remove"))}"])
}

// Leaves a new cave with paint for two dabs.
pub fn fill_with_paint(tab: BrowserTab) {
  [key] = tab.stored_keys(:local) else panic("only the cave is stored")
  path = json.encode(List.filled(2998, point(100, 100)))
  paints = `"paints":[{"ground":"rock","width":1,"path":` + path + "}]"
  tab.store(:local, key, tab.stored(:local, key)?.replace(`"paints":[]`, paints))
  tab.reload()
}

pub fn expect_par(tab: BrowserTab, ties: Int) {
  expect par(tab) == "Par {ties}" and is_done(tab) and tab.is_enabled("Share")
}

pub fn expect_no_par(tab: BrowserTab) {
  expect par(tab) == "No par yet" and not is_done(tab) and tab.is_disabled("Share")
}

// The won copy still has its par, and the plan that won it.
pub fn expect_the_win(tab: BrowserTab) {
  expect_par(tab, 1)
  expect tally(tab) == "1 tie left, 1 placed"
  expect shows_route_at(tab, 119, 59) and is_yellow(color_at(tab, 142, 27))
}
