import ./grope { grope }
import ./helpers { block, hall_with, point, straight_line }

const open_hall = hall_with([], [])

fn honest_holds() -> List<Hold> { grope(open_hall, straight_line(open_hall)).holds() }

fn is_accepted(holds: [Hold], cave: Cave = open_hall) -> Bool {
  WayOut.check(cave, straight_line(cave), holds) is not none
}

test "a way has to go the whole length of the line" {
  holds = honest_holds()
  expect is_accepted(holds)
  expect not is_accepted([])
  expect not is_accepted(holds[10..]) and not is_accepted(holds[..holds.size - 1])
  expect not is_accepted(holds[..20] + holds[26..])
}

test "a way can't let go of the line" {
  var holds = honest_holds()
  stray = holds[30]
  holds.insert(30, stray)
  expect is_accepted(holds)
  holds.insert(31, Hold { ..stray, body: point(stray.body.x, 700) })
  expect not is_accepted(holds)
}

test "a way can't go through a slot, or scrape along one" {
  expect not is_accepted(honest_holds(), cave: hall_with([block(990, 0, 1010, 800)], []))
  expect not is_accepted(honest_holds(), cave: hall_with([block(700, 0, 1300, 470)], []))
}
