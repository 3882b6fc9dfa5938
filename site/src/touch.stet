// What the diver knows of the cave on her way back, which is only what she has lately touched.
import ./cave { Cave, reach }
import ./dive { Dive }
import ./geometry { Point, Segment, distance, have_gap, is_within, keep_distance, side }
import ./rock { edges_of }
import ./vector { Vector }

// A touch is forgotten after this many holds.
const memory = 110

// Walls are felt a patch at a time, each about this many centimeters long.
const patch_length = 16.0

pub type Surface = rock | slot_lip | line

// `freshness` is 1 for what she's touching now, and falls toward 0.
pub data Touch { from: Vector, to: Vector, surface: Surface, freshness: F64 }

pub fn touches(dive: Dive) -> List<Touch> {
  if dive.hold() is none { return [] }
  recent = dive.holds()[max(dive.holds_done - memory + 1, 0)..=dive.holds_done].reversed()
  hands = recent.map(hold => hold.hand(dive.laying.line))
  bodies = recent.map(hold => hold.body)
  edges = dive.cave.ledges.flat_map(ledge => edges_of(ledge))
  edges.flat_map(edge => felt_on_edge(dive.cave, edge, bodies)) + felt_on_line(hands)
}

// The latest hand comes first.
fn felt_on_line(hands: [Point]) -> List<Touch> {
  var felt = List<Touch>()
  for age in 1..hands.size {
    if hands[age] == hands[age - 1] { continue }
    (from, to) = (Vector.at(hands[age]), Vector.at(hands[age - 1]))
    felt.push(Touch { from, to, surface: :line, freshness: freshness_at(age) })
  }

  felt
}

// The latest body comes first. An edge can only be felt from its open side.
fn felt_on_edge(cave: Cave, edge: Segment, bodies: [Point]) -> List<Touch> {
  var felt = List<Touch>()
  if bodies.all(body => have_gap(edge, spot(body), reach)) { return felt }

  (start, end) = (Vector.at(edge.from), Vector.at(edge.to))
  patches = (distance(edge.from, edge.to) / patch_length).ceil().to_int_clamped(1, 1000)
  for patch in 0..patches {
    from = start.toward(end, F64(patch) / F64(patches))
    to = start.toward(end, F64(patch + 1) / F64(patches))
    middle = from.toward(to, 0.5).rounded()
    age = bodies.find_where(
      body => is_within(body, middle, reach) and side(edge.from, edge.to, body) < 0
    ) else continue
    felt.push(Touch { from, to, surface: surface_at(cave, middle), freshness: freshness_at(age) })
  }

  felt
}

// Where there's room behind the edge of the open water, it's the lip of a slot.
fn surface_at(cave: Cave, at: Point) -> Surface {
  if cave.rock.walls.all(wall => keep_distance(spot(at), wall, 35)) { :slot_lip } else { :rock }
}

fn spot(at: Point) -> Segment { Segment { from: at, to: at } }

fn freshness_at(age: Int) -> F64 { 1.0 - F64(age) / F64(memory) }
