import ./rule_helpers { block, hall_with, point, rig_round_the_slot, trap_hall }
import ./steer { steer }

fn tied_rig() -> Rig {
  var rig = rig_round_the_slot([])
  for knob in [2, 0] { rig.tie(knob) }
  rig
}

fn is_refused(text: Str, cave: Cave = trap_hall, starting_ties: Size = 2) -> Bool {
  rig = read_plan(text, Frozen.of(cave), starting_ties)
  rig.route == [cave.entrance] and rig.ties_left == starting_ties
}

test "a plan comes back as it was, wherever its route stops" {
  var rig = tied_rig()
  rig.cut_after(each(0..rig.route.size))
  expect read_plan(write_plan(rig), rig.cave, 2) == rig
}

test "a route that takes all her air comes back, and one stroke more doesn't" {
  var rig = Rig(Frozen.of(trap_hall), 2)
  for turn in 0..100 { _ = steer(edit rig, point(200, 100 + turn % 2 * 800)) }
  expect rig.route.size == 1201 and read_plan(write_plan(rig), rig.cave, 2) == rig
  expect is_refused(json.encode(Plan { route: rig.route + [rig.route[1199]], ties: [] }))
}

test "text that isn't a whole plan is refused" {
  good = `{"route":[{"x":200,"y":500},{"x":224,"y":500}],"ties":[]}`
  expect not is_refused(good)
  for size in 0..good.size { expect is_refused(good.first_bytes(size)) }
  expect is_refused(`{"route":[],"ties":[]}`) and is_refused("null")
  expect is_refused(good.replace(`,"ties":[]`, ""))
  for number in ["-1", "224.5", "9999", "1e99", "null"] {
    expect is_refused(good.replace("224", number)) and is_refused(good.replace("[]", "[{number}]"))
  }
}

test "a plan outlasts a reshaping only if it still keeps every rule" {
  text = write_plan(tied_rig())
  knobs = trap_hall.knobs
  expect not is_refused(text, cave: hall_with([block(800, 0, 1200, 600)], [], knobs: knobs))
  expect is_refused(text, cave: hall_with([block(800, 0, 1200, 790)], [], knobs: knobs))
  expect is_refused(text, cave: hall_with([], [block(1300, 810, 1320, 830)], knobs: knobs))
  expect is_refused(text, cave: hall_with([], [], knobs: knobs[..2]))
  expect is_refused(text, cave: hall_with([], [], knobs: knobs.reversed()))
  expect is_refused(text, starting_ties: 1)

  // The route would start off the entrance, or go on past the chamber.
  route = tied_rig().route
  (entrance, chamber) =
    each((point(201, 500), trap_hall.chamber), (route[0], route[route.size - 2]))
  expect is_refused(text, cave: Cave(trap_hall.shores, trap_hall.ledges, entrance, chamber, knobs))
}
