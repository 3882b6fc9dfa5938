// Searches for a way back along a line, as a diver would who can only feel.
import ./cave { Cave, diver_radius, fits_among, reach }
import ./geometry { Point, Segment, are_apart, distance_squared, have_gap }
import ./line { Line }
import ./way_out { Hold, WayOut, first_hold, leads_out, reaches }

// A snag has the holds that get the diver as far as she can go.
pub type Outcome = out(WayOut) | snagged(List<Hold>)

pub fn Outcome.holds(self) -> [Hold] {
  match self {
    :out(way) => way.holds
    :snagged(holds) => holds
  }
}

// The body moves on a grid with this spacing, in centimeters.
const stride = 16
const directions = [(1, 0), (0, 1), (-1, 0), (0, -1), (1, 1), (1, -1), (-1, 1), (-1, -1)]

// How much a step of the hand is worth, against the square of the arm's length. This only sets how
// far the hand leads the body, since every hold is tried before the search gives up.
const eagerness = 2200

data Trial { hold: Hold, progress: Int, cost: Int }

fn is_cheaper(a: Trial, b: Trial) -> Bool { a.cost < b.cost }

pub fn grope(cave: Cave, line: Line) -> Outcome {
  require not line.legs.is_empty()
  claim if result is :out(way) { leads_out(cave, line, way.holds) }

  holds = furthest_way(cave, line, first_hold(line) else panic("a line with legs has a first hold"))
  if holds[holds.size - 1].slid_on(line) is not none { return :snagged(holds) }
  :out(
    WayOut.check(cave, line, holds) else panic("the search takes only steps that pass the check")
  )
}

fn furthest_way(cave: Cave, line: Line, first: Hold) -> List<Hold> {
  var furthest = Trial { hold: first, progress: 0, cost: 0 }
  var waiting = Heap.of([furthest], is_cheaper)
  var came_from = Map.of([first], hold => (hold, hold))
  var surroundings = List<Surroundings>()

  while waiting.pop(is_cheaper) is some(trial) {
    if trial.progress > furthest.progress { furthest = trial }
    slid = trial.hold.slid_on(line) else break

    // The hand moves on one part at a time, so this list has an entry for each step of progress.
    if surroundings.is_empty() { surroundings.push(Surroundings(cave, line, trial.hold)) }
    if surroundings.size == trial.progress + 1 { surroundings.push(Surroundings(cave, line, slid)) }

    for (hold, progress) in moves(trial, slid) {
      near = surroundings[progress]
      if came_from.has(hold) or not near.allows(trial.hold.body, hold) { continue }
      came_from[hold] = trial.hold
      cost = distance_squared(hold.body, near.hand) - eagerness * progress
      waiting.push(Trial { hold, progress, cost }, is_cheaper)
    }
  }

  trace_back(came_from, furthest.hold)
}

// Either the hand slides on, or the body takes a stride.
fn moves(trial: Trial, slid: Hold) -> List<(Hold, Int)> {
  body = trial.hold.body
  var found: List<(Hold, Int)> = [(slid, trial.progress + 1)]
  for (x, y) in directions {
    moved = Point { x: body.x + x * stride, y: body.y + y * stride }
    found.push((Hold { ..trial.hold, body: moved }, trial.progress))
  }

  found
}

fn trace_back(came_from: Map<Hold, Hold>, last: Hold) -> List<Hold> {
  var holds: List<Hold> = [last], hold = last
  while came_from.get(hold) is some(earlier) and earlier != hold {
    holds.push(earlier)
    hold = earlier
  }

  holds.reversed()
}

// The few edges that can matter while the hand is on one part of the line.
type Surroundings { leg: Segment, hand: Point, barriers: List<Segment>, walls: List<Segment> }

fn Surroundings.new(cave: Cave, line: Line, hold: Hold) -> Surroundings {
  hand = hold.hand(line)
  spot = Segment { from: hand, to: hand }
  Surroundings {
    leg: line.legs[hold.leg],
    hand,
    barriers: cave.barriers.filter(edge => not have_gap(spot, edge, reach + diver_radius + 2)),
    walls: cave.rock.walls.filter(edge => not have_gap(spot, edge, reach + 2)),
  }
}

fn Surroundings.allows(self, from: Point, hold: Hold) -> Bool {
  reaches(hold.body, @leg, hold.part)
    and fits_among(@barriers, from, hold.body)
    and @walls.all(wall => are_apart(Segment { from: hold.body, to: @hand }, wall))
}
