// The swim in, on which the diver pays out the line, keeps it taut and makes her ties.
import ./geometry { Point }
import ./line { Line }
import ./rig { Rig }
import ./stops { Stop, stops_of }
import ./tighten { tighten }

// The diver has been to the first `done` of the stops.
pub type Laying {
  pub readonly stops: List<Stop>,
  pub readonly done: Int,
  pub readonly line: Line,
  pub readonly ties: List<Point>,
}

pub fn Laying.new(rig: Rig) -> Laying {
  Laying { stops: stops_of(rig), done: 1, line: Line(rig.cave.rock, rig.route[0]), ties: [] }
}

pub fn Laying.is_over(self) -> Bool { @done == @stops.size }

pub fn Laying.swim_on(edit self) {
  require not @is_over()

  stop = @stops[@done]
  @done += 1
  run_to(edit @line, stop.at)
  if stop.knob is some(knob) {
    run_to(edit @line, knob)
    @line.tie_off()
    @ties.push(knob)
    run_to(edit @line, stop.at)
  }
}

pub fn Laying.finish(edit self) {
  while not @is_over() { @swim_on() }
}

fn run_to(edit line: Line, point: Point) {
  if not line.pay_out(point) { panic("a line fits wherever a diver or her arm does") }
  tighten(edit line)
}
