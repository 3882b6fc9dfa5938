// That the status and the title can be read, whatever the window's size.
import test_tabs { BrowserTab, css }
import ./levels { levels, routes }
import ./playing { draw, finished, map, open_game, press, status }

with test_tabs

const words = css("footer [role=status]")

fn finish_a_route(tab: BrowserTab, level: Int) {
  (from, to) = (levels[level].sketch.entrance(), levels[level].sketch.chamber())
  draw(tab, [(from.x / 10, from.y / 10)].list() + routes[level] + [(to.x / 10, to.y / 10)])
  expect status(tab) == finished
}

test "at about 640 pixels wide, the status is whole and the title is clear of the caves" {
  set_time_limit(120s)
  (tab, level) = (open_game(), each(0, 6))
  press(tab, [levels[level].name])
  finish_a_route(tab, level)
  for (width, height) in [(640, 900), (660, 900), (680, 900), (640, 480)] {
    tab.resize(width, height)
    box = tab.bounding_box(words)
    expect box.y + box.height <= F64(height) and not box.overlaps(tab.bounding_box(map))
    expect not tab.overflows_horizontally(css("h1"))
    expect not tab.bounding_box(css("h1")).overlaps(tab.bounding_box(css(".caves")))
  }
}
