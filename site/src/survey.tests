// A second opinion on whether a line can be followed, which shares no code with the search or its
// check. It floods a fine grid with the places where the diver can be, a leg at a time. It's a
// little kinder than the game, since it lets her hand slide both ways and her arm go anywhere.
import ./cave { Cave }
import ./geometry { Point, Segment }
import ./rule_helpers { block, hall_with, straight_line }

// The grid covers the map, with a point every 4 cm.
const spacing = 4
const columns = 750
const rows = 425

// No place is as far as this from a point of the grid, in centimeters.
const rounding = 3.0

// `is_open` says, row by row, which points of the grid the diver's middle can get to.
pub type Survey { is_open: List<Bool>, reach: F64 }

// Whatever the game's diver could follow, this one can, since she's given the grid's rounding.
pub fn generous_survey(cave: Cave) -> Survey { Survey(cave, 45.0 - rounding, 125.0 + rounding) }

pub fn Survey.new(cave: Cave, radius: F64, reach: F64) -> Survey {
  var is_clear = List.filled(columns * rows, true)
  for outline in cave.shores + cave.ledges {
    for i, corner in outline {
      edge = Segment { from: corner, to: outline[(i + 1) % outline.size] }
      for cell in cells_near(edge, radius) { is_clear[cell] = false }
    }
  }

  var is_open = List.filled(columns * rows, false)
  for cell in flood(is_clear, [cell_at(cave.chamber)], _ => true) { is_open[cell] = true }
  Survey { is_open, reach }
}

pub fn Survey.can_follow(self, legs: [Segment]) -> Bool {
  var places: List<Int> = [cell_at(legs[legs.size - 1].to)]
  for leg in reverse legs { places = @back_along(leg, places) }
  not places.is_empty()
}

// Where she can be with a hand on the start of a leg, if she was at one of `places` at its end.
pub fn Survey.back_along(self, leg: Segment, places: [Int]) -> List<Int> {
  passage = flood(@is_open, places, cell => is_near(cell, leg, @reach))
  passage.filter(cell => is_near(cell, spot(leg.from), @reach))
}

// Every place from which she can reach a point.
pub fn Survey.places_by(self, at: Point) -> List<Int> {
  cells_near(spot(at), @reach).filter(cell => @is_open[cell])
}

fn flood(is_open: [Bool], starts: [Int], is_allowed: fn(Int) -> Bool) -> List<Int> {
  var is_dry = is_open.list(), found = starts.list(), done = 0
  for cell in starts { is_dry[cell] = false }
  while done < found.size {
    cell = found[done]
    done += 1
    for next in [cell - 1, cell + 1, cell - columns, cell + columns] {
      if not is_dry[next] { continue }
      is_dry[next] = false
      if is_allowed(next) { found.push(next) }
    }
  }

  found
}

fn spot(at: Point) -> Segment { Segment { from: at, to: at } }

fn cell_at(at: Point) -> Int {
  (at.y + spacing / 2) / spacing * columns + (at.x + spacing / 2) / spacing
}

fn cells_near(segment: Segment, distance: F64) -> List<Int> {
  (from, to, margin) = (segment.from, segment.to, distance.ceil().to_int_clamped(0, 1000))
  (top, bottom) = ((min(from.y, to.y) - margin) / spacing, (max(from.y, to.y) + margin) / spacing)
  (left, right) = ((min(from.x, to.x) - margin) / spacing, (max(from.x, to.x) + margin) / spacing)
  var found = List<Int>()
  for row in max(top, 0)..min(bottom + 1, rows) {
    for column in max(left, 0)..min(right + 1, columns) {
      if is_near(row * columns + column, segment, distance) { found.push(row * columns + column) }
    }
  }

  found
}

fn is_near(cell: Int, segment: Segment, distance: F64) -> Bool {
  x = F64(cell % columns * spacing - segment.from.x)
  y = F64(cell / columns * spacing - segment.from.y)
  (dx, dy) = (F64(segment.to.x - segment.from.x), F64(segment.to.y - segment.from.y))
  share = ((x * dx + y * dy) / max(dx * dx + dy * dy, 1.0)).clamp(0.0, 1.0)
  (x - share * dx) * (x - share * dx) + (y - share * dy) * (y - share * dy) < distance * distance
}

// She keeps 45 cm from a slot's lip and reaches 125, so a line may lie 80 cm under it.
test "a survey follows a line under a ledge or a thin bar as deep as an arm goes" {
  (left, right) = each((700, 1300), (990, 1010))
  depth = each(0, 80, 88, 300)
  cave = hall_with([block(left, 0, right, 500 + depth)], [])
  expect generous_survey(cave).can_follow(straight_line(cave).legs) == (depth <= 80)
}
