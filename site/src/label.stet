// Finds a place for the chamber's label, where it hides neither the line nor the crystals.
import ./carve { map_height, map_width }
import ./cave { Cave }
import ./geometry { Point, Segment, are_apart, have_gap, winding }
import ./rock { edges_of }
import ./vector { Vector }

// These are in centimeters. A label's nearest edge is at most `furthest` from the chamber.
const furthest = 420.0
const post_radius = 50.0
const crystal_radius = 270.0
const step = 20.0

// Nothing is ever drawn on rock. A label that has to lie on water may be in the line's way.
pub data Label { at: Point, is_on_rock: Bool }

// `half` is half the label's size on the map.
pub fn label_for_chamber(cave: Cave, half: Vector) -> Label {
  chamber = Vector.at(cave.chamber)
  places = List
    .filled_by(81 * 81, i => chamber + Vector { x: F64(i % 81 - 40), y: F64(40 - i / 81) } * step)
    .filter(at => is_on_the_map(at, half) and post_radius <= gap(at - chamber, half) <= furthest)
    .sorted_by(at => gap(at - chamber, half) + (at - chamber).length() / 4.0)
  if places.first_where(at => is_all_rock(cave, at, half)) is some(at) {
    return Label { at: at.rounded(), is_on_rock: true }
  }

  at = places.first_where(it => gap(it - chamber, half) >= crystal_radius) else chamber
  Label { at: at.rounded(), is_on_rock: false }
}

// How far a point is from the edge of a box, if it's this far from the box's middle.
fn gap(offset: Vector, half: Vector) -> F64 {
  Vector { x: max(offset.x.abs() - half.x, 0.0), y: max(offset.y.abs() - half.y, 0.0) }.length()
}

fn is_on_the_map(at: Vector, half: Vector) -> Bool {
  half.x <= at.x <= map_width - half.x and half.y <= at.y <= map_height - half.y
}

fn is_all_rock(cave: Cave, at: Vector, half: Vector) -> Bool {
  (first, last) = ((at - half).rounded(), (at + half).rounded())
  box = Segment { from: first, to: last }
  sides = edges_of([first, Point { x: last.x, y: first.y }, last, Point { x: first.x, y: last.y }])
  winding(cave.rock.walls, first) == 0
    and cave.rock.walls.all(
      wall => have_gap(box, wall, 1)
        or (winding(sides, wall.from) == 0 and sides.all(side => are_apart(side, wall)))
    )
}
