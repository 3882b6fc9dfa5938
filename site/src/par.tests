// Par, over every route at once. Whatever the route, its taut line runs straight from joint to
// joint, so this searches all such lines. It judges them by a survey, and not by the game's search.
import ./carve { carve }
import ./cave { Cave }
import ./geometry { Point, Segment }
import ./levels { levels }
import ./rule_helpers { is_held_by, trap_hall }
import ./survey { generous_survey }

// Where a taut line can bend or end: at a peg, which has a corner of rock, or where it's made fast.
data Joint { at: Point, corner: Point? = none }

// A line that has got to a joint, by a last leg that began at `from`. `places` is where the diver
// has to be at that joint, if she's to follow the line from there to the entrance.
data Arrival { from: Point, joint: Joint, places: List<Int> }

// No line that can be followed has fewer ties than this. The survey is generous, and any knob may
// be tied from anywhere, so the answer can only err by being too low.
fn fewest_ties(cave: Cave) -> Int? {
  survey = generous_survey(cave)
  joints = cave.rock.pegs.map(peg => Joint { at: peg.at, corner: peg.corner })
    + cave.knobs.map(knob => Joint { at: knob.at })
    + [Joint { at: cave.chamber }]
  start = Joint { at: cave.entrance }
  var waiting: List<Arrival> = [
    Arrival { from: start.at, joint: start, places: survey.places_by(start.at) },
  ]
  var legs_tried = Map<List<Int>, Set<Segment>>()
  for ties in 0..=cave.knobs.size {
    var after_a_tie = List<Arrival>()
    while waiting.pop() is some(arrival) {
      edit tried = legs_tried.get_or_insert(arrival.places.sorted(), Set<Segment>())
      for joint in joints {
        leg = Segment { from: joint.at, to: arrival.joint.at }
        if tried.has(leg) or not can_turn(arrival, joint.at) { continue }
        tried.add(leg)
        if not cave.rock.is_clear(leg) { continue }
        next = Arrival { from: leg.to, joint, places: survey.back_along(leg, arrival.places) }
        if next.places.is_empty() { continue }
        if joint.at == cave.chamber { return ties }
        if joint.corner is none { after_a_tie.push(next) } else { waiting.push(next) }
      }
    }

    waiting = after_a_tie
  }

  none
}

// levels.tests shows that real lines bend only like this.
fn can_turn(arrival: Arrival, to: Point) -> Bool {
  corner = arrival.joint.corner else return true
  is_held_by(corner, arrival.from, arrival.joint.at, to)
}

expect fewest_ties(trap_hall) == 1

test "no route beats par, even for a diver who's a little slimmer and has a longer arm" {
  set_time_limit(120s)
  level = levels[each(0..levels.size)]
  expect fewest_ties(carve(level.sketch)) == level.par
}
