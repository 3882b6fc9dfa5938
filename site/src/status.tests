// That the status and the title can be read, whatever the window's size.
import test_tabs { BoundingBox, BrowserTab, css }
import ./levels { levels }
import ./page_helpers {
  draw, fill_with_paint, finished, map, open_game, press, screens, start, status, use_brush,
}
import ./rule_helpers { routes }

with test_tabs

// This is the box of the words themselves, even if they spill out of their paragraph.
const words = css("footer [role=status] span")

fn finish_a_route(tab: BrowserTab, level: Int) {
  (from, to) = (levels[level].sketch.entrance(), levels[level].sketch.chamber())
  draw(tab, [(from.x / 10, from.y / 10)].list() + routes[level] + [(to.x / 10, to.y / 10)])
  expect status(tab) == finished
}

test "at about 640 pixels wide, the status is whole and the title is clear of the caves" {
  set_time_limit(120s)
  (tab, level) = (open_game(), each(0, 6))
  press(tab, [levels[level].name])
  finish_a_route(tab, level)
  for (width, height) in [(640, 900), (660, 900), (680, 900), (640, 480)] {
    tab.resize(width, height)
    box = tab.bounding_box(words)
    expect box.y + box.height <= F64(height) and not box.overlaps(tab.bounding_box(map))
    expect not tab.overflows_horizontally(css("h1"))
    expect not tab.bounding_box(css("h1")).overlaps(tab.bounding_box(css(".caves")))
  }
}

// Each kind of screen, with its longest status, and as much as can stand beside that.
type Scene = in_the_eight | unsaved_win | trying | editing

fn set_up(scene: Scene) -> BrowserTab {
  tab = open_game()
  match scene {
    :in_the_eight => {
      press(tab, ["The Bedding Plane"])
      finish_a_route(tab, 5)
    }
    :unsaved_win => {
      tab.set_storage_full(true)
      finish_a_route(tab, 0)
      press(tab, ["Knob 3", "Dive", "Skip", "Rig it again"])
      expect tab.is_visible("Dismiss")
    }
    :trying | :editing => {
      start(tab, "Copy this cave")
      fill_with_paint(tab)
      tab.type("Name", "W".repeat(30))
      tab.type("Ties", "6 ties")
      use_brush(tab, "Water", 2, [(40, 20), (80, 20), (120, 20)])
      expect status(tab).starts_with("A cave holds 3,000 dabs")
    }
  }

  if scene == :trying {
    press(tab, ["Try it"])
    finish_a_route(tab, 0)
  }

  tab
}

test "at every width the longest status shows whole, with nothing over it, and so does the title" {
  set_time_limit(120s)

  // These are the least heights for the bars beside the map, and for those above and below it.
  (tab, height) = (set_up(Scene.all[each(0..4)]), each(320, 480))

  // The layout changes at whole multiples of 16 pixels, so it's tightest on each side of those.
  var faults = ""
  for width in List.filled_by(87, i => 320 + (i + 1) / 2 * 16 - i % 2) + [1280, 1920] {
    tab.resize(width, height)
    box = tab.bounding_box(words)
    if box.x + box.width > F64(width) or box.y + box.height > F64(height) {
      faults.add("cut off at {width}. ")
    }

    if tab.bounding_boxes(css("header, canvas, .ties, .buttons")).any(it => it.overlaps(box)) {
      faults.add("covered at {width}. ")
    }

    if tab.overflows_horizontally(css("h1")) { faults.add("title at {width}. ") }
  }

  expect faults == ""
}

test "the map stays where it is when the status grows" {
  set_time_limit(120s)
  tab = open_game()
  var places = List<BoundingBox>()
  for is_finished in [false, true] {
    if is_finished { finish_a_route(tab, 0) }
    for (width, height) in screens {
      tab.resize(width, height)
      places.push(tab.bounding_box(map))
    }
  }

  expect places[..screens.size] == places[screens.size..]
}
