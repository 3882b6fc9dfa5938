import ./rig { most_strokes }
import ./rule_helpers { point, rig_round_the_slot, trap_hall }

fn new_rig() -> Rig { Rig(Frozen.of(trap_hall), 0) }

test "a route stops a diver's half width short of a slot" {
  var rig = new_rig()
  expect not steer(edit rig, point(1000, 500))
  expect 730 < rig.end().x <= 755
}

test "a route slides round a corner that's only just in the way" {
  var rig = new_rig()
  expect steer(edit rig, point(600, 720)) and steer(edit rig, point(1500, 720))
  expect rig.end().x > 1470
}

test "a route that passes near the post ends there" {
  var rig = new_rig()
  for target in [point(600, 820), point(1880, 820), point(1880, 100)] {
    _ = steer(edit rig, target)
  }

  expect rig.end() == point(1800, 500)
}

test "scribbling ends when the air runs out" {
  var rig = new_rig()
  for turn in 0..100 { _ = steer(edit rig, point(200, 100 + turn % 2 * 800)) }
  expect rig.is_out_of_air() and rig.route.size == most_strokes + 1
}

test "wherever a route is cut, it can be led away from the post, or back to it" {
  var rig = rig_round_the_slot([])
  kept = each(0..rig.route.size - 1)
  rig.cut_after(kept)
  if each(false, true) {
    is_in_sight = trap_hall.fits(rig.end(), trap_hall.chamber)
    _ = steer(edit rig, trap_hall.chamber)
    expect rig.is_complete() or not is_in_sight
  } else {
    away = (Vector.at(rig.end()) - Vector.at(trap_hall.chamber)).angle() + each(-1.2, 0.0, 1.2)
    target = (Vector.at(rig.end()) + Vector.heading(away) * 60.0).rounded()
    expect not steer(edit rig, target) or distance(rig.end(), target) < stroke_length
    expect not rig.is_complete()
  }
}

test "a slow, shaky drag away from the post doesn't snap back to it" {
  var rig = rig_round_the_slot([])
  rig.cut_after(rig.route.size - 2)
  for step in 0..100 {
    expect steer(edit rig, point(1740 - step * 2 + step % 2 * 5, 530))
  }

  expect rig.end().x < 1570
}
