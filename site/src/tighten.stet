// Pulls a line taut. This only proposes moves, and the Line refuses any that would break a rule.
import ./geometry { Point, distance_squared, side }
import ./line { Line, is_held_alike }
import ./rock { Peg }

// Pulls out every bend since the latest tie, until each that's left is held by a corner of rock.
// The bends before the end of `first_leg` are taken to be held already.
pub fn tighten(edit line: Line, first_leg: Int = 0) {
  // No pull moves either end, or drags the line off a tie.
  claim is_held_alike(old line, line)

  var index: Int = max(first_leg, line.tied_legs)
  while index < line.legs.size - 1 {
    // When a bend gives way, the one before it may no longer be held.
    if pull_bend(edit line, index) { index = max(index - 1, line.tied_legs) } else { index += 1 }
  }
}

// Pulls on the bend at the end of a leg. The line wraps round each peg that it meets on its way to
// being straight. Returns false if the bend is held where it is.
fn pull_bend(edit line: Line, first_index: Int) -> Bool {
  claim is_held_alike(old line, line)

  var index = first_index
  loop {
    (from, bend, to) = (line.legs[index].from, line.legs[index].to, line.legs[index + 1].to)
    if first_peg_met(line.rock.pegs, from, bend, to) is some(peg) {
      if peg == bend or not line.bend(index, peg) { break }
      index += 1
    } else {
      if line.straighten(index) { return true }
      break
    }
  }

  // Jagged rock can stop a pull halfway. Those wraps are taken off again, so that every pull either
  // shortens the line or leaves it alone. Otherwise two bends could undo each other for ever.
  for wrap in reverse first_index..index { _ = line.straighten(wrap) }
  false
}

// The peg that the line meets first, as it swings about `from` away from `bend` and toward `to`.
fn first_peg_met(pegs: [Peg], from: Point, bend: Point, to: Point) -> Point? {
  turn = sign(side(from, bend, to))
  if turn == 0 { return none }

  var first: Point? = none
  for peg in pegs {
    if sign(side(to, from, peg.at)) != turn { continue }
    if side_of_peg(from, bend, peg) != turn or side_of_peg(bend, to, peg) != turn { continue }
    if peg.at == bend { return bend }
    if first is some(other) and is_met_before(other, peg.at, from, turn) { continue }
    first = peg.at
  }

  first
}

// Of two pegs that are met together, the line only needs to bend at the further.
fn is_met_before(peg: Point, other: Point, from: Point, turn: Int) -> Bool {
  order = sign(side(from, peg, other))
  order == turn or (order == 0 and distance_squared(from, peg) > distance_squared(from, other))
}

// A peg that's exactly on the line counts as being on the same side as its rock.
fn side_of_peg(a: Point, b: Point, peg: Peg) -> Int {
  of_peg = side(a, b, peg.at)
  sign(if of_peg != 0 { of_peg } else { side(a, b, peg.corner) })
}

fn sign(number: Int) -> Int { number.clamp(-1, 1) }
