// Traces the outlines of a shape that's given by samples on a grid, with marching squares.
import ./rock { Outline }
import ./vector { Vector }

// A grid of depths, which are positive in water. Those round the border have to be negative.
pub data Field { columns: Int, rows: Int, spacing: F64, depths: List<F64> }

// A side of a grid square that an outline crosses, by the indexes of its two ends.
data Gate { solid: Int, water: Int }

// An outline may stray this far from the samples, so that it needs fewer corners.
const tolerance = 4.0

// Corners that were closer together than this could have their pegs in the wrong order.
const shortest_edge = 18.0

pub fn Field.outlines(self) -> List<Outline> {
  var links = @links(), outlines = List<Outline>()
  for first in links.keys() {
    var points = List<Vector>(), gate = first
    while links.swap_remove(gate) is some(next) {
      points.push(@crossing_at(gate))
      gate = next
    }

    corners = simplified(points)
    if corners.size >= 4 { outlines.push(corners.map(corner => corner.rounded())) }
  }

  outlines
}

// For each gate, the one that the outline comes to next.
fn Field.links(self) -> Map<Gate, Gate> {
  var links = Map<Gate, Gate>()
  for row in 0..@rows - 1 {
    for column in 0..@columns - 1 {
      at = row * @columns + column
      @link_square(edit links, [at, at + 1, at + 1 + @columns, at + @columns])
    }
  }

  links
}

// Going clockwise round a square, the outline runs from where we enter water to where we leave it.
fn Field.link_square(self, edit links: Map<Gate, Gate>, corners: [Int]) {
  for first in 0..4 {
    entry = Gate { solid: corners[first], water: corners[(first + 1) % 4] }
    if @depths[entry.solid] > 0.0 or @depths[entry.water] <= 0.0 { continue }
    var last = first + 1
    while @depths[corners[(last + 1) % 4]] > 0.0 { last += 1 }
    links[entry] = Gate { solid: corners[(last + 1) % 4], water: corners[last % 4] }
  }
}

fn Field.crossing_at(self, gate: Gate) -> Vector {
  (solid, water) = (@depths[gate.solid], @depths[gate.water])
  @position(gate.solid).toward(@position(gate.water), solid / (solid - water))
}

fn Field.position(self, index: Int) -> Vector {
  Vector { x: F64(index % @columns), y: F64(index / @columns) } * @spacing
}

// Leaves out each point that adds little to a loop's shape.
fn simplified(points: [Vector]) -> List<Vector> {
  var kept = List<Vector>(), last = 0
  for index, point in points {
    next = points[(index + 1) % points.size]
    if index > 0 {
      if min((point - points[last]).length(), (point - points[0]).length()) < shortest_edge {
        continue
      }

      if points[last..=index].all(it => is_near(it, points[last], next)) { continue }
    }

    kept.push(point)
    last = index
  }

  kept
}

fn is_near(point: Vector, from: Vector, to: Vector) -> Bool {
  (point - point.nearest_on(from, to)).length() < tolerance
}
