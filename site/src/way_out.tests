import ./grope { grope }
import ./rule_helpers { block, hall_with, point, straight_line }

const open_hall = hall_with([], [])

fn honest_holds() -> List<Hold> { grope(open_hall, straight_line(open_hall)).holds() }

fn is_accepted(holds: [Hold], cave: Cave = open_hall) -> Bool {
  WayOut.check(cave, straight_line(cave), holds) is not none
}

test "a way has to go the whole length of the line" {
  holds = honest_holds()
  expect is_accepted(holds)
  expect not is_accepted([])
  expect not is_accepted(holds[10..]) and not is_accepted(holds[..holds.size - 1])
  expect not is_accepted(holds[..20] + holds[26..])
}

test "a way can't let go of the line" {
  var holds = honest_holds()
  stray = holds[30]
  holds.insert(30, stray)
  expect is_accepted(holds)
  holds.insert(31, Hold { ..stray, body: point(stray.body.x, 700) })
  expect not is_accepted(holds)
}

test "a way can't go through a slot, or scrape along one" {
  expect not is_accepted(honest_holds(), cave: hall_with([block(990, 0, 1010, 800)], []))
  expect not is_accepted(honest_holds(), cave: hall_with([block(700, 0, 1300, 470)], []))
}

// She swims along beside the line, this far to the south of it, level with her hand.
fn holds_beside(offset: Int) -> List<Hold> {
  line = straight_line(open_hall)
  var hold = first_hold(line) else panic("the line has a leg")
  var holds: List<Hold> = [hold]
  loop {
    hold.body = point(hold.hand(line).x, 500 + offset)
    holds.push(hold)
    hold = hold.slid_on(line) else return holds
    holds.push(hold)
  }
}

// The far end of the next part is 30 cm along, which leaves 121 cm of her 125 to reach across.
test "an arm is 125 cm long" {
  expect is_accepted(holds_beside(121)) and not is_accepted(holds_beside(122))
}

test "an arm goes under a low roof, but not through rock of the same shape" {
  fin = block(750, 515, 1250, 535)
  expect is_accepted(holds_beside(100), cave: hall_with([fin], []))
  expect not is_accepted(holds_beside(100), cave: hall_with([], [fin]))
  expect is_accepted(holds_beside(-100), cave: hall_with([], [fin]))
}

test "a way can't feel the parts out of order, though it feels them all" {
  holds = holds_beside(0)
  body = holds[40].body
  part = holds[40].part
  ahead = [2, 1, 0].map(skipped => Hold { body, leg: 0, part: part - skipped })
  expect not is_accepted(holds[..=40] + ahead + holds[41..])
}

test "a way can't let go at a thin bar, swim round it, and take hold again on its far side" {
  holds = holds_beside(0)
  (east, west) = (point(1060, 500), point(940, 500))
  line = straight_line(open_hall)
  at_bar = holds.filter(hold => hold.hand(line).x >= 1000).last() else panic("she gets that far")
  round_bar = [point(1060, 900), point(940, 900), west].map(body => Hold { ..at_bar, body })
  before = holds
    .filter(hold => hold.part >= at_bar.part)
    .map(hold => Hold { ..hold, body: if hold.body.x < east.x { east } else { hold.body } })

  after = holds
    .filter(hold => hold.part < at_bar.part)
    .map(hold => Hold { ..hold, body: if hold.body.x > west.x { west } else { hold.body } })

  expect is_accepted(before + round_bar[2..] + after)
  expect not is_accepted(
    before + round_bar + after,
    cave: hall_with([block(990, 0, 1010, 800)], []),
  )
}
