// The guideline. Only the moves in this file can change its shape, and each is proved to keep it
// out of the rock and on its own side of every pillar. tighten.stet chooses which moves to make.
import ./geometry { Point, Segment, are_apart, shortcut_keeps_side, winding }
import ./rock { Rock }

// `slack` is how the line would lie if it had never been pulled, and `legs` is how it does lie.
// The first `tied_legs` of those come before the latest tie, so they can't move any more.
pub type Line {
  pub readonly rock: Rock,
  pub readonly start: Point,
  pub readonly end: Point,
  pub readonly slack: List<Segment>,
  pub readonly legs: List<Segment>,
  pub readonly tied_legs: Size,
}
  // It's in one piece.
  claim runs_between(@legs, @start, @end)
  // It never passes through rock, or even touches it.
  claim every leg in @legs {
    every wall in @rock.walls { are_apart(leg, wall) }
  }
  // It passes every corner of every pillar on the side where it was paid out.
  claim every wall in @rock.walls { winding(@legs, wall.from) == winding(@slack, wall.from) }
  claim @tied_legs <= @legs.size

spec fn runs_between(legs: [Segment], start: Point, end: Point) -> Bool {
  if legs.is_empty() { return start == end }
  legs[0].from == start
    and legs[legs.size - 1].to == end
    and every i in 1..legs.size { legs[i - 1].to == legs[i].from }
}

// Where the line has got to after this many legs.
pub spec fn Line.joint(self, legs: Int) -> Point {
  if legs == 0 { @start } else { @legs[legs - 1].to }
}

// Whether a move has left the ends, the slack and all up to the latest tie as they were.
pub spec fn is_held_alike(before: Line, after: Line) -> Bool {
  (after.start, after.end, after.tied_legs) == (before.start, before.end, before.tied_legs)
    and after.rock == before.rock
    and after.slack == before.slack
    and every i in 0..before.tied_legs { after.legs[i] == before.legs[i] }
}

pub fn Line.new(take rock: Rock, start: Point) -> Line {
  Line { rock, start, end: start, slack: [], legs: [], tied_legs: 0 }
}

// Runs the line straight on to a point, unless there's rock in the way.
pub fn Line.pay_out(edit self, to: Point) -> Bool {
  spec added = Segment { from: old @end, to }
  claim result == @rock.is_clear(added)
  claim if result {
    @slack == old @slack + [added] and @legs == old @legs + [added]
  }

  claim if not result { identical(self, old self) }
  claim (@rock, @start, @tied_legs) == old (@rock, @start, @tied_legs)

  leg = Segment { from: @end, to }
  if not @rock.is_clear(leg) { return false }
  @slack.push(leg)
  @legs.push(leg)
  @end = to
  true
}

// Ties the line where it now ends.
pub fn Line.tie_off(edit self) {
  claim identical(self, Line { ..old self, tied_legs: @legs.size })

  @tied_legs = @legs.size
}

// Puts a bend in a leg, unless that would take the line over any rock.
pub fn Line.bend(edit self, index: Int, corner: Point) -> Bool {
  require @tied_legs <= index < @legs.size
  claim is_held_alike(old self, self)

  (from, to) = (@legs[index].from, @legs[index].to)
  (first, second) = (Segment { from, to: corner }, Segment { from: corner, to })
  if not @rock.is_clear(first) or not @rock.is_clear(second) { return false }
  if @rock.has_corner_in(from, corner, to) { return false }

  @legs[index] = second
  @legs.insert(index, first)
  true
}

// Pulls a leg and the next into one, unless that would take the line over any rock.
pub fn Line.straighten(edit self, index: Int) -> Bool {
  require @tied_legs <= index < @legs.size - 1
  claim is_held_alike(old self, self)

  (from, corner, to) = (@legs[index].from, @legs[index].to, @legs[index + 1].to)
  shortcut = Segment { from, to }
  if not @rock.is_clear(shortcut) or @rock.has_corner_in(from, corner, to) { return false }

  @legs[index] = shortcut
  _ = @legs.remove(index + 1)
  true
}
