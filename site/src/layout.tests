import ./carve { Ground, carve }
import ./geometry { distance, winding }
import ./levels { levels }
import ./rock { edges_of_all }
import ./rule_helpers { copy_of, daubed, paint, painted, point }
import ./vector { Vector }

fn ground_in(cave: Cave, at: Point) -> Ground {
  if winding(cave.rock.walls, at) == 0 { return :rock }
  if winding(edges_of_all(cave.ledges), at) == 0 { :slot } else { :water }
}

test "a copy of any of the eight is the very same cave" {
  number = each(0..levels.size)
  expect copy_of(number).carve() == carve(levels[number].sketch)
}

test "a blank cave is a straight passage 5 m wide, with its ends 20 m apart" {
  cave = blank.carve()
  expect distance(cave.entrance, cave.chamber) == 2000.0 and cave.entrance.y == cave.chamber.y
  expect cave.knobs.is_empty() and blank.ties == 2 and cave.shores.size == 1
  for x in 440..2440 by 20 {
    for side in [-1, 1] {
      expect ground_in(cave, point(x, 810 + side * 190)) == :water
      expect ground_in(cave, point(x, 810 + side * 300)) == :rock
    }
  }
}

// An edge may be off by a quarter of the radius, and by the rim.
test "the latest paint wins under its brush, and changes nothing well outside it" {
  set_time_limit(120s)
  (ground, width) = (Ground.all[each(0..3)], each(1, 2, 3))
  for seed in 0..6 {
    before = daubed(copy_of(0), seed, 25)
    at = point(400 + 401 * seed, 1300 - 187 * seed)
    (old_cave, cave) =
      (before.carve(), painted(before, [paint(ground, width, [(at.x, at.y)])]).carve())
    for turn in 0..12 {
      way = Vector.heading(F64(turn) * 0.5236)
      inside = (Vector.at(at) + way * (37.5 * F64(width) - 15.0)).rounded()
      expect ground_in(cave, inside) == ground
    }

    changed = List
      .filled_by(36 * 20, i => point(i % 36 * 80 + 7, i / 36 * 80 + 7))
      .filter(it => distance(it, at) > 62.5 * F64(width) + 30.0)
      .filter(it => ground_in(cave, it) != ground_in(old_cave, it))

    // Tracing a wall afresh can move it by a few centimeters, anywhere along it.
    expect changed.all(
      it => old_cave.barriers.any(
        edge => (
          Vector.at(it).nearest_on(Vector.at(edge.from), Vector.at(edge.to)) - Vector.at(it)
        ).length() < 18.0
      )
    )
  }
}

test "water painted over rock or slot with the same brush leaves no trace of it" {
  (ground, width) = (each(Ground.rock, Ground.slot), each(1, 2, 3))
  path = [(1000 + each(0, 13), 810), (1200, 800)]
  cave = painted(blank, [paint(ground, width, path), paint(:water, width, path)]).carve()
  expect (cave.shores.size, cave.ledges.size) == (1, 1)
}

test "a dab of the smallest brush makes a pillar, wherever it lies on the grid" {
  set_time_limit(120s)
  for step in 0..60 {
    cave = painted(blank, [paint(:rock, 1, [(600 + 29 * step, 780 + step)])]).carve()
    expect (cave.shores.size, cave.ledges.size) == (2, 2)
  }
}

fn flooded(ground: Ground) -> Layout {
  painted(
    copy_of(0),
    List.filled_by(11, i => paint(ground, 3, [(-3300, i * 170), (3300, i * 170)])),
  )
}

test "the border stays rock, and a map can be all rock" {
  lake = flooded(:water).carve()
  expect lake.shores.size == 1 and lake.shores[0].all(it => 10 < it.x < 2870 and 10 < it.y < 1610)
  expect flooded(:rock).carve().barriers.is_empty()
}

test "a knob follows the wall that's nearest to where it was put" {
  layout = Layout { ..blank, knobs: [point(1400, 700)] }
  expect 540 < layout.carve().knobs[0].at.y < 630
  knob = painted(layout, [paint(:rock, 1, [(1400, 810)])]).carve().knobs[0]
  expect 720 < knob.at.y < 750 and knob.perch.y < knob.at.y - 50
}
