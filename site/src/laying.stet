// The swim in, on which the diver pays out the line, keeps it taut and makes her ties.
import ./geometry { Point, Segment, winding }
import ./line { Line }
import ./rig { Rig }
import ./stops { Stop, carry_out, knobs_at, route_winding, stops_of, tie_points_of, winding_by }
import ./tighten { tighten }

// The diver has been to the first `done` of the stops.
pub type Laying {
  pub readonly rig: Rig,
  pub readonly stops: List<Stop>,
  pub readonly done: Int,
  pub readonly line: Line,
  pub readonly tie_points: List<Point>,
}
  claim every method { identical(@rig, old @rig) }
  // The line has followed her to each of those, and is tied at their knobs.
  claim carry_out(@stops, @rig) and 1 <= @done <= @stops.size
  claim identical(@line.rock, @rig.cave.rock)
  claim @line.start == @rig.route[0] and @line.end == @stops[@done - 1].at
  claim every point: Point {
    winding(@line.slack, point) == winding_by(@stops[..@done], point)
  }
  claim @tie_points == knobs_at(@stops[..@done]) and is_tied_at(@line, @tie_points)

// The line lies in the rig's cave, from the entrance to the route's end, and passes every corner of
// rock on the side that the route does. It has a tie at each chosen knob, and no others.
pub spec fn is_as_planned(line: Line, tie_points: [Point], rig: Rig) -> Bool {
  identical(line.rock, rig.cave.rock)
    and (line.start, line.end) == (rig.cave.entrance, rig.end())
    and (every wall in rig.cave.rock.walls {
      winding(line.legs, wall.from) == route_winding(rig.route, wall.from)
    })
    and tie_points.size == rig.tied_knobs.size
    and is_permutation(tie_points, tie_points_of(rig))
    and is_tied_at(line, tie_points)
}

// The part of the line that can't move meets every tie, and stops at the latest.
spec fn is_tied_at(line: Line, tie_points: [Point]) -> Bool {
  line.joint(line.tied_legs) == (tie_points.last() else line.start) and every tie in tie_points {
    any i in 0..=line.tied_legs { line.joint(i) == tie }
  }
}

pub fn Laying.new(rig: Rig) -> Laying {
  claim identical(result.rig, rig)

  Laying {
    rig,
    stops: stops_of(rig),
    done: 1,
    line: Line(rig.cave.rock, rig.route[0]),
    tie_points: [],
  }
}

pub fn Laying.is_over(self) -> Bool { @done == @stops.size }

pub fn Laying.swim_on(edit self) {
  require not @is_over()

  // The type's claims say where the latest tie is, and this that no other was slipped in before it.
  claim Line.tie_off.calls.size <= 1

  stop = @stops[@done]
  @done += 1
  run_to(edit @line, stop.at)
  if stop.knob is some(knob) {
    run_to(edit @line, knob)
    @line.tie_off()
    @tie_points.push(knob)
    run_to(edit @line, stop.at)
  }
}

pub fn Laying.finish(edit self) {
  // The finished line is the one that the player planned.
  claim @is_over() and is_as_planned(@line, @tie_points, @rig)

  while not @is_over() { @swim_on() }
}

fn run_to(edit line: Line, point: Point) {
  claim line.end == point
    and line.slack == old line.slack + [Segment { from: old line.end, to: point }]
  claim (line.start, line.tied_legs) == old (line.start, line.tied_legs)
    and identical(line.rock, old line.rock)
  claim every i in 0..=line.tied_legs { line.joint(i) == (old line).joint(i) }

  if not line.pay_out(point) { panic("a line fits wherever a diver or her arm does") }

  // The line was taut until now, so only the bend before its new leg can give way.
  tighten(edit line, first_leg: line.legs.size - 2)
}
