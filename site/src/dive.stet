// A dive as it plays out in time: in with the line, and back along it in the dark.
import math { pi, tau }
import ./cave { Cave }
import ./geometry { Point, Segment, distance, is_within, keep_distance, winding }
import ./grope { Outcome, grope }
import ./laying { Laying, is_as_planned }
import ./rig { Rig }
import ./rock { edges_of_all }
import ./vector { Vector }
import ./way_out { Hold, leads_out }

// The two swims last as long as they take, so they have no length of their own.
pub table Phase | seconds: F64 {
  swimming_in   | 0.0
  silting       | 2.6
  groping       | 0.0
  stopped       | 2.2
  clearing      | 1.2
  over          | 0.0
}

const seconds_per_stop = 0.04
const seconds_per_tie = 0.45

// The way back goes at this pace, unless it would then take longer than `longest_return`.
const holds_per_second = 32.0
const longest_return = 15.0

// Open water stops a little short of solid rock, so only a hand that's more than this many
// centimeters beyond it is in a slot.
const widest_rim = 25

// Where the diver is drawn. It glides after where the rules have her, which moves in steps.
pub data Pose { body: Vector, hand: Vector, heading: F64 }

// `clock` counts seconds from the start of the phase, and `pause` is the time until the next stop.
// The outcome is known once the line is laid.
pub type Dive {
  pub readonly cave: Frozen<Cave>,
  pub readonly laying: Laying,
  pub readonly outcome: Outcome? = none,
  pub readonly phase: Phase = :swimming_in,
  pub readonly clock: F64 = 0.0,
  pub readonly holds_done: Int = 0,
  pub readonly pose: Pose,
  pause: F64 = 0.0,
}
  // A dive keeps to the plan that it began with, whose route reaches the chamber.
  claim every method { identical(@laying.rig, old @laying.rig) }
  claim @laying.rig.is_complete() and identical(@cave, @laying.rig.cave)
  // It's judged on that plan's whole line, and gets out only by a way along that very line.
  claim if @outcome is not none {
    @laying.is_over() and is_as_planned(@laying.line, @laying.tie_points, @laying.rig)
  }
  claim if @outcome is some(:out(way)) { leads_out(@cave, @laying.line, way.holds) }

pub fn Dive.new(rig: Rig) -> Dive {
  require rig.is_complete()
  claim identical(result.laying.rig, rig)

  start = Vector.at(rig.route[0])
  heading = (Vector.at(rig.route[1]) - start).angle()
  Dive { cave: rig.cave, laying: Laying(rig), pose: Pose { body: start, hand: start, heading } }
}

pub fn Dive.is_out(self) -> Bool { @outcome is some(:out(_)) }

// `is_out` is known as soon as she turns back, and this waits until she has got there.
pub fn Dive.has_surfaced(self) -> Bool { @is_out() and @phase is :stopped | :clearing | :over }

pub fn Dive.holds(self) -> [Hold] {
  if @outcome is some(outcome) { outcome.holds() } else { [] }
}

// The diver's hold on the line, from when she turns back.
pub fn Dive.hold(self) -> Hold? { @holds().get(@holds_done) }

// How much of a phase with a set length has gone by, from 0 to 1.
pub fn Dive.progress(self) -> F64 {
  if @clock < @phase.seconds { @clock / @phase.seconds } else { 1.0 }
}

// How much the silt hides, from 0 to 1.
pub fn Dive.darkness(self) -> F64 {
  eased = @progress() * @progress() * (3.0 - 2.0 * @progress())
  match @phase {
    :swimming_in | :over => 0.0
    :silting => eased
    :groping | :stopped => 1.0
    :clearing => 1.0 - eased
  }
}

pub fn Dive.advance(edit self, seconds: F64) {
  @clock += seconds
  match @phase {
    :swimming_in => @swim_in(seconds)
    :silting => if @progress() == 1.0 { @begin(:groping) }
    :groping => @feel_on()
    :stopped => if @progress() == 1.0 { @begin(:clearing) }
    :clearing => if @progress() == 1.0 { @begin(:over) }
    :over => return
  }

  @glide(seconds)
}

// Goes straight to the end, which is the same as if the dive had been watched.
pub fn Dive.skip(edit self) {
  if @phase == :swimming_in { @turn_back() }
  @holds_done = @holds().size - 1
  @begin(:over)
  (body, hand) = @place()
  @pose = Pose { body, hand, heading: (hand - body).angle() }
}

fn Dive.begin(edit self, phase: Phase) {
  @phase = phase
  @clock = 0.0
}

fn Dive.swim_in(edit self, seconds: F64) {
  @pause -= seconds
  while @pause <= 0.0 and not @laying.is_over() {
    @pause += if @laying.stops[@laying.done].knob is none {
      seconds_per_stop
    } else {
      seconds_per_tie
    }

    @laying.swim_on()
  }

  if @laying.is_over() { @turn_back() }
}

fn Dive.turn_back(edit self) {
  @laying.finish()
  @outcome = grope(@cave, @laying.line)
  @begin(:silting)
}

fn Dive.feel_on(edit self) {
  last = @holds().size - 1
  pace = max(holds_per_second, F64(last) / longest_return)
  @holds_done = (@clock * pace).to_int_clamped(0, last)
  if @holds_done == last { @begin(:stopped) }
}

fn Dive.glide(edit self, seconds: F64) {
  (body, hand) = @place()
  share = 1.0 - (-11.0 * seconds).exp()
  ahead = hand - @pose.body
  turn = if ahead.length() < 8.0 {
    0.0
  } else {
    (ahead.angle() - @pose.heading + pi).floor_mod(tau) - pi
  }

  @pose = Pose {
    body: @pose.body.toward(body, share),
    hand: @pose.hand.toward(hand, share),
    heading: @pose.heading + turn * share * 0.7,
  }
}

// Where the rules have the diver's body and her hand.
fn Dive.place(self) -> (Vector, Vector) {
  if @hold() is some(hold) {
    return (Vector.at(hold.body), Vector.at(hold.hand(@laying.line)))
  }

  stop = @laying.stops[@laying.done - 1]
  (Vector.at(stop.at), Vector.at(stop.knob else stop.at))
}

// Where the diver has hold of the line. On the way in, that's its end.
pub fn Dive.hand(self) -> Point {
  @hold().map(hold => hold.hand(@laying.line)) else @laying.line.end
}

// The length of the line between the diver's hand and the entrance.
pub fn Dive.meters_from_entrance(self) -> F64 {
  hold = @hold() else return @meters_of_line()
  legs = @laying.line.legs
  (legs[..hold.leg].sum(leg => distance(leg.from, leg.to)) + distance(legs[hold.leg].from, @hand()))
    / 100.0
}

pub fn Dive.meters_of_line(self) -> F64 {
  @laying.line.legs.sum(leg => distance(leg.from, leg.to)) / 100.0
}

pub fn Dive.is_at_tie(self) -> Bool { @laying.tie_points.any(tie => is_within(tie, @hand(), 170)) }

pub fn Dive.is_reaching_into_slot(self) -> Bool {
  lips = edges_of_all(@cave.ledges)
  spot = Segment { from: @hand(), to: @hand() }
  winding(lips, @hand()) == 0 and lips.all(lip => keep_distance(spot, lip, widest_rim))
}
