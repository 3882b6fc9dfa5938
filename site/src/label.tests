import ./carve { carve }
import ./geometry { distance }
import ./layout { Layout, blank }
import ./levels { levels }
import ./rule_helpers { paint, painted, point }

// Half the label's size on a desktop, and on a phone each way up.
const halves = [
  Vector { x: 100.0, y: 30.0 },
  Vector { x: 55.0, y: 190.0 },
  Vector { x: 240.0, y: 70.0 },
]

test "in each of the eight, the label is near the chamber, and on rock or else off the crystals" {
  set_time_limit(120s)
  number = each(0..levels.size)
  cave = carve(levels[number].sketch)
  for half in halves {
    label = label_for_chamber(cave, half)
    expect distance(label.at, cave.chamber) < 620.0

    // The last two caves have no rock by their chambers that's wide enough for a phone's label.
    expect label.is_on_rock or (number >= 6 and half != halves[0])
    for i in 0..81 {
      share = Vector { x: F64(i % 9 - 4) * half.x, y: F64(i / 9 - 4) * half.y } / 4.0
      at = (Vector.at(label.at) + share).rounded()
      expect if label.is_on_rock {
        winding(cave.rock.walls, at) == 0
      } else {
        distance(at, cave.chamber) > 267.0
      }
    }
  }
}

test "in the middle of a lake, the label keeps off the crystals" {
  lake = painted(blank, List.filled_by(11, i => paint(:water, 3, [(0, i * 170), (2880, i * 170)])))
  cave = Layout { ..lake, chamber: point(1440, 810) }.carve()
  expect label_for_chamber(cave, halves[0]) == Label { at: point(1440, 1110), is_on_rock: false }
}
