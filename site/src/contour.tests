import ./geometry { Point, distance, winding }
import ./rock { edges_of }

// A round pool, 400 in radius, with an island 150 in radius at its middle.
fn moat() -> Field {
  depths = List.filled_by(51 * 51, i => {
    from_middle = F64(i % 51 * 20 - 500).hypot(F64(i / 51 * 20 - 500))
    min(400.0 - from_middle, from_middle - 150.0)
  })

  Field { columns: 51, rows: 51, spacing: 20.0, depths }
}

test "a moat has an outline for each shore, with the solid side on the right" {
  middle = Point { x: 500, y: 500 }
  [outer, island] = moat().outlines() else panic("there should be two outlines")
  expect outer.all(corner => distance(corner, middle).is_near(400.0, 2.0))
  expect island.all(corner => distance(corner, middle).is_near(150.0, 2.0))
  expect winding(edges_of(island), middle) == 1 and winding(edges_of(outer), middle) == -1
}
