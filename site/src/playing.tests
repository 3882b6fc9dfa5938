// Helpers for the page tests. Places on the map are in decimeters, as they are in levels.stet.
import test_tabs { BrowserTab, TestColor, css }

pub const map = css("canvas")

pub fn pixel_of(tab: BrowserTab, x: Int, y: Int) -> (F64, F64) {
  box = tab.bounding_box(map)
  (east, south) = (F64(x) / 288.0, F64(y) / 162.0)
  if box.width > box.height { return (east * box.width, south * box.height) }
  ((1.0 - south) * box.width, east * box.height)
}

pub fn color_at(tab: BrowserTab, x: Int, y: Int) -> TestColor {
  (left, top) = pixel_of(tab, x, y)
  tab.color_at(map, left, top)
}

pub type Ground = water | slot | rock

pub fn ground_at(tab: BrowserTab, x: Int, y: Int) -> Ground {
  color = color_at(tab, x, y)
  if color.b > color.r + 40 { :water } else if color.r > color.b + 20 { :slot } else { :rock }
}
