// Where the diver swims on her way in: along the route, with a detour to each tied knob and back.
import ./cave { Cave }
import ./geometry { Point, Segment, crossing }
import ./rig { Rig, is_turning }
import ./steer { strokes_between }

// A place that the diver swims to, and the knob that she ties to from there, if any.
pub data Stop { at: Point, knob: Point? = none }

// A knob's number and place, and the index of the point where she turns off the route for it.
data Visit { turning: Int, knob: Int, at: Point }

// The stops have the route's ends and its side of every point, and tie just the chosen knobs.
pub spec fn carry_out(stops: [Stop], rig: Rig) -> Bool {
  not stops.is_empty()
    and stops[0] == Stop { at: rig.route[0] }
    and stops[stops.size - 1].at == rig.end()
    and (every point: Point { winding_by(stops, point) == route_winding(rig.route, point) })
    and is_permutation(knobs_at(stops), tie_points_of(rig))
}

pub spec fn tie_points_of(rig: Rig) -> [Point] {
  rig.tied_knobs.map(knob => rig.cave.knobs[knob].at)
}

pub spec fn route_winding(route: [Point], point: Point) -> Int {
  last = route.size - 1
  if last < 1 { return 0 }
  route_winding(route[..last], point)
    + crossing(Segment { from: route[last - 1], to: route[last] }, point)
}

pub spec fn winding_by(stops: [Stop], point: Point) -> Int {
  last = stops.size - 1
  if last < 1 { return 0 }
  winding_by(stops[..last], point)
    + crossing(Segment { from: stops[last - 1].at, to: stops[last].at }, point)
}

pub spec fn knobs_at(stops: [Stop]) -> [Point] { stops.filter_map(stop => stop.knob) }

pub fn stops_of(rig: Rig) -> List<Stop> {
  claim carry_out(result, rig)

  visits = visits_of(rig)
  var stops: List<Stop> = [Stop { at: rig.route[0] }], reached = 0
  for done, visit in visits {
    invariant knobs_at(stops) == visits[..done].map(it => it.at)

    add_route(edit stops, rig.route, reached, visit.turning)
    add_detour(edit stops, rig.cave, visit.knob)
    reached = visit.turning
  }

  add_route(edit stops, rig.route, reached, rig.route.size - 1)
  stops
}

spec fn has_swum(stops: [Stop], route: [Point]) -> Bool {
  not stops.is_empty()
    and not route.is_empty()
    and stops[0] == Stop { at: route[0] }
    and stops[stops.size - 1].at == route[route.size - 1]
    and every point: Point { winding_by(stops, point) == route_winding(route, point) }
}

fn visits_of(rig: Rig) -> List<Visit> {
  claim is_permutation(result.map(visit => visit.at), tie_points_of(rig))
  claim every visit in result {
    0 <= visit.turning < rig.route.size
      and is_turning(rig.cave, rig.route[visit.turning], visit.knob)
      and visit.at == rig.cave.knobs[visit.knob].at
  }

  claim every later in 0..result.size {
    every earlier in 0..later { result[earlier].turning <= result[later].turning }
  }

  var visits = List<Visit>()
  for done, knob in rig.tied_knobs {
    invariant visits.map(visit => visit.at) == tie_points_of(rig)[..done]

    turning = rig.turning_for(knob) else panic("the route passes every tied knob")
    visits.push(Visit { turning, knob, at: rig.cave.knobs[knob].at })
  }

  visits.sort_by(visit => (visit.turning, visit.knob))
  visits
}

fn add_route(edit stops: List<Stop>, route: [Point], reached: Int, last: Int) {
  proved require 0 <= reached <= last < route.size and has_swum(stops, route[..=reached])
  claim has_swum(stops, route[..=last]) and knobs_at(stops) == knobs_at(old stops)

  for index in reached + 1..last + 1 { stops.push(Stop { at: route[index] }) }
}

// She comes back by the very strokes that took her out, so a detour goes round nothing.
fn add_detour(edit stops: List<Stop>, cave: Cave, knob: Int) {
  proved require not stops.is_empty() and is_turning(cave, stops[stops.size - 1].at, knob)
  claim not stops.is_empty() and stops[0] == (old stops)[0]
  claim stops[stops.size - 1].at == (old stops)[old stops.size - 1].at
  claim every point: Point { winding_by(stops, point) == winding_by(old stops, point) }
  claim knobs_at(stops) == knobs_at(old stops) + [cave.knobs[knob].at]

  turning = stops.size - 1
  strokes = strokes_between(stops[turning].at, cave.knobs[knob].perch)
  for at in strokes[..strokes.size - 1] {
    invariant stops.size > turning
      and stops[..=turning] == old stops
      and knobs_at(stops) == knobs_at(old stops)

    stops.push(Stop { at })
  }

  stops.push(Stop { at: cave.knobs[knob].perch, knob: cave.knobs[knob].at })

  spec out = stops
  for index in reverse turning..stops.size - 1 {
    invariant stops[stops.size - 1].at == out[index].at
    invariant every point: Point { winding_by(stops, point) == winding_by(out[..=index], point) }

    stops.push(Stop { at: stops[index].at })
  }
}
