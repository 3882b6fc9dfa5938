// What one press on the map or a knob does, by mouse or finger.
import random
import test_tabs { BrowserTab, css, wait }
import ./layout { Layout }
import ./link { write_link }
import ./own_cave { OwnCave }
import ./page_helpers {
  all_stored, dive_after, draw, edit_a_won_copy, expect_no_par, expect_par, expect_the_win,
  finished, ground_at, open_elsewhere, open_game, over_the_bend, par, press, press_at, put_knob,
  share, shows_route_at, slide, start, status, tally, use_tool,
}
import ./rule_helpers { copy_of, dived, point, rig_in_copy }
import ./vector { Vector }

with test_tabs

fn resize(tab: BrowserTab, width: Int, height: Int) {
  tab.resize(width, height)
  wait(200ms)
}

fn tap(tab: BrowserTab, x: Int, y: Int) { slide(tab, true, [(x, y)]) }

fn knob_count(tab: BrowserTab) -> Int { tab.count(css(".remove")) }

test "a tap by a wall adds a knob, as one step of Undo" {
  set_time_limit(120s)
  (width, height) = each((390, 844), (1024, 768))
  tab = edit_a_won_copy()
  resize(tab, width, height)
  use_tool(tab, "Knob")
  tap(tab, 84, 54)
  expect knob_count(tab) == 6
  expect_par(tab, 1)
  wait(1s)
  tab.tap("Remove Knob 6")
  expect knob_count(tab) == 5

  tap(tab, 140, 132)
  expect knob_count(tab) == 6 and status(tab) == "A diver has no room in open water to tie Knob 6."
  expect_no_par(tab)
  press(tab, ["Undo"])
  expect knob_count(tab) == 5
  expect_the_win(tab)
}

test "a second knob in the very same place is refused, and isn't a step of Undo" {
  set_time_limit(120s)
  tab = edit_a_won_copy()
  use_tool(tab, "Knob")
  draw(tab, [(96, 76)])
  expect knob_count(tab) == 6
  wait(1s)
  draw(tab, [(96, 76)])
  expect knob_count(tab) == 6 and status(tab) == "You've put a knob there already."
  expect_par(tab, 1)
  press(tab, ["Undo"])
  expect knob_count(tab) == 5 and tab.is_disabled("Undo")
}

test "a quick double press by a wall adds a knob and removes it again" {
  set_time_limit(120s)
  (tab, by_finger) = (edit_a_won_copy(), each(false, true))
  use_tool(tab, "Knob")
  for knobs in [6, 5] {
    slide(tab, by_finger, [(84, 54)])
    expect knob_count(tab) == knobs
  }
}

test "in the editor, a drag from a knob and Backspace leave the knobs and the route alone" {
  set_time_limit(120s)
  tab = edit_a_won_copy()
  use_tool(tab, "Knob")
  draw(tab, [(142, 27), (142, 60)])
  tab.press("backspace")
  expect knob_count(tab) == 5 and tab.is_disabled("Undo")
  expect_the_win(tab)
  press(tab, ["Try it"])
  expect status(tab) == finished
}

// The cave, its plan and its record as they're stored, and what the page says of them.
data Standing { stored: List<(Text, Text?)>, par: Text, tally: Text }

fn standing(tab: BrowserTab) -> Standing {
  Standing { stored: all_stored(tab).sorted_by(it => it.0[..]), par: par(tab), tally: tally(tab) }
}

// By turns, these are on First Bend's walls, and on or just off its knobs' rings.
fn places_to_press(seed: Int, count: Int) -> List<(Int, Int)> {
  var rng = random.new(seed)
  cave = copy_of(0).carve()
  List.filled_by(count, i => {
    if i % 2 == 0 {
      corner = cave.rock.walls[rng.below(cave.rock.walls.size)].from
      return (corner.x / 10, corner.y / 10)
    }

    knob = cave.knobs[rng.below(cave.knobs.size)].at
    (knob.x / 10 + rng.below(21) - 10, knob.y / 10 + rng.below(21) - 10)
  })
}

// A won copy with nothing to undo, and either a tool in hand or a route that's half drawn.
fn ready_to_use(tool: Str) -> BrowserTab {
  tab = edit_a_won_copy()
  if tool == "the route" {
    press(tab, ["Try it", "Clear"])
    draw(tab, over_the_bend[..4])
    tab.reload()
  } else {
    use_tool(tab, tool)
  }

  resize(tab, 390, 844)
  tab
}

const tools = ["Water", "Slot", "Rock", "Knob", "Entrance", "Chamber"]

test "anywhere and with any tool, a tap does what a click does, and one Undo takes back just that" {
  set_time_limit(120s)
  number = each(0..=tools.size)
  tool = tools.get(number) else "the route"
  tab = ready_to_use(tool)
  before = standing(tab)
  var changes = 0
  for place in places_to_press(number, if tool is "Knob" | "the route" { 16 } else { 4 }) {
    var outcomes = List<(Standing, Text)>()
    for by_finger in [false, true] {
      slide(tab, by_finger, [place])
      wait(600ms)
      outcomes.push((standing(tab), status(tab)))
      if standing(tab) != before {
        press(tab, ["Undo"])
        changes += 1
      }

      expect standing(tab) == before and tab.is_disabled("Undo")
    }

    expect outcomes[0] == outcomes[1]
  }

  expect changes > 0
}

fn middle_of(tab: BrowserTab, button: Str) -> (F64, F64) {
  box = tab.bounding_box(button)
  (box.x + box.width / 2.0, box.y + box.height / 2.0)
}

fn is_tied(tab: BrowserTab, knob: Int) -> Bool {
  tab.attribute("Knob {knob}", "aria-pressed") == "true"
}

test "on a small phone, a tap on a spare knob removes it, and not the tied one a meter away" {
  set_time_limit(120s)
  tab = open_game()
  start(tab, "Copy this cave")
  put_knob(tab, 152, 29)
  press(tab, ["Try it"])
  draw(tab, over_the_bend)
  dive_after(tab, [6])
  resize(tab, 390, 664)
  press(tab, ["Edit"])
  use_tool(tab, "Knob")
  neighbor = middle_of(tab, "Remove Knob 6")
  press_at(tab, true, middle_of(tab, "Remove Knob 3"))
  expect knob_count(tab) == 5 and middle_of(tab, "Remove Knob 5") == neighbor
  expect_par(tab, 1)
  expect tally(tab) == "1 tie left, 1 placed"
}

test "on a small phone, a tap on either of two knobs a meter apart ties that one" {
  set_time_limit(120s)
  (width, height) = each((390, 664), (360, 640))
  maker = edit_a_won_copy()
  put_knob(maker, 152, 29)
  tab = open_elsewhere(share(maker))
  resize(tab, width, height)
  draw(tab, over_the_bend)
  press_at(tab, true, middle_of(tab, "Knob 3"))
  expect is_tied(tab, 3) and not is_tied(tab, 6)
  press_at(tab, true, middle_of(tab, "Knob 6"))
  expect is_tied(tab, 6) and tally(tab) == "0 ties left, 2 placed"
}

test "a click beside two knobs that are 2 cm apart goes to the nearer" {
  set_time_limit(120s)
  tab = edit_a_won_copy()
  resize(tab, 1280, 800)
  put_knob(tab, 139, 38)
  press(tab, ["Try it"])
  (x, y) = middle_of(tab, "Knob 3")
  expect 0.0 < middle_of(tab, "Knob 6").0 - x < 2.0
  press_at(tab, false, (x - 10.0, y))
  expect tally(tab) == "2 ties left, 0 placed"
}

// First Bend, with four more knobs crowded round Knob 3. The first is at that very spot.
fn link_to_a_crowd() -> Text {
  crowd = [point(1421, 256), point(1390, 380), point(1460, 260), point(1370, 260)]
  var own = OwnCave("Crowd", Layout { ..copy_of(0), knobs: copy_of(0).knobs + crowd })
  expect own.cave.knobs[5].at == own.cave.knobs[2].at
  own.record(dived(rig_in_copy(own, [2])))
  "/#{write_link(own) else panic("it has been won")}"
}

fn middles(tab: BrowserTab, rings: Str) -> List<Vector> {
  tab.bounding_boxes(rings)
    .map(box => Vector { x: box.x + box.width / 2.0, y: box.y + box.height / 2.0 })
}

test "among crowded knobs, any press ties or removes the nearest, or the first of two as near" {
  set_time_limit(120s)
  (width, height) = each((360, 640), (1280, 800))
  (tab, is_editing) = (open_elsewhere(link_to_a_crowd()), each(false, true))
  if is_editing {
    start(tab, "Copy this cave")
    use_tool(tab, "Knob")
  } else {
    draw(tab, over_the_bend)
  }

  resize(tab, width, height)
  rings = if is_editing { css(".remove") } else { css(".knob") }
  before = middles(tab, rings)
  var rng = random.new(width), chosen = Set<Int>()
  for turn in 0..16 {
    at = before[5 + turn / 4] + Vector.heading(rng.float() * 6.3) * (rng.float() * 14.0)
    var nearest = 0
    for number, middle in before {
      if (middle - at).length() < (before[nearest] - at).length() { nearest = number }
    }

    press_at(tab, turn % 2 == 0, (at.x, at.y))
    if is_editing {
      expect middles(tab, rings) == before[..nearest].list() + before[nearest + 1..]
    } else {
      expect is_tied(tab, nearest + 1) and tally(tab) == "1 tie left, 1 placed"
      expect tab.is_focused("Knob {nearest + 1}")
      expect tab.name_of(css(".nearest")) == "Knob {nearest + 1}"
    }

    chosen.add(nearest)
    press(tab, ["Undo"])
    expect middles(tab, rings) == before and tally(tab) == "2 ties left, 0 placed"
  }

  expect chosen.size == 4
}

test "the keyboard reaches a knob that no press can, and a drag from the crowd draws" {
  set_time_limit(120s)
  tab = open_elsewhere(link_to_a_crowd())
  draw(tab, over_the_bend[..3] + [(142, 20)])
  slide(tab, each(false, true), [(141, 30), (160, 50)] + over_the_bend[4..])
  expect status(tab) == finished and tally(tab) == "2 ties left, 0 placed"
  tab.press_in("Knob 5", "tab")
  tab.press("enter")
  expect is_tied(tab, 6) and not is_tied(tab, 3)
}

test "a double press on a knob that lies under another removes just that one" {
  set_time_limit(120s)
  (tab, by_finger) = (open_elsewhere(link_to_a_crowd()), each(false, true))
  start(tab, "Copy this cave")
  use_tool(tab, "Knob")
  pixel = middle_of(tab, "Remove Knob 3")
  for _ in 0..2 { press_at(tab, by_finger, pixel) }
  expect knob_count(tab) == 8
  wait(600ms)
  press_at(tab, by_finger, pixel)
  expect knob_count(tab) == 7
}

test "a name that's typed before a finger paints is taken first" {
  set_time_limit(120s)
  tab = ready_to_use("Rock")
  tab.click("1 m")
  tab.type("Name", "Dark Bend")
  tap(tab, 166, 59)
  expect_no_par(tab)
  press(tab, ["Undo"])
  expect tab.value("Name") == "Dark Bend"
  expect_the_win(tab)
  expect shows_route_at(tab, 166, 59) and ground_at(tab, 166, 59) == :water
  press(tab, ["Undo"])
  expect tab.value("Name") == "First Bend" and tab.is_disabled("Undo")

  tab.type("Name", "Dark Bend")
  slide(tab, true, [(166, 40), (166, 70)])
  tab.reload()
  wait(200ms)
  expect tab.value("Name") == "Dark Bend" and ground_at(tab, 166, 59) == :rock
}

// Undoes every step, and gives how things stood at each.
fn unwound(tab: BrowserTab) -> List<Standing> {
  wait(600ms)
  var history: List<Standing> = [standing(tab)]
  while tab.is_enabled("Undo") {
    press(tab, ["Undo"])
    history.push(standing(tab))
  }

  history
}

// A press and a drag on the map, and the same from Knob 3's ring.
const gestures: List<List<(Int, Int)>> = [
  [(100, 60)],
  [(166, 40), (166, 70)],
  [(142, 27)],
  [(142, 27), (142, 80)],
]

test "whatever is then done on the map, a typed name comes out just as if Enter had been pressed" {
  set_time_limit(120s)
  tab = ready_to_use(tools[each(0..tools.size)])
  for path in gestures {
    for by_finger in [false, true] {
      tab.type("Name", "Dark Bend")
      tab.press_in("Name", "enter")
      slide(tab, by_finger, path)
      after_enter = unwound(tab)
      tab.type("Name", "Dark Bend")
      slide(tab, by_finger, path)
      expect unwound(tab) == after_enter and tab.value("Name") == "First Bend"
    }
  }
}
