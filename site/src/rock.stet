// The solid rock of a cave, as the line meets it.
import ./geometry { Point, Segment, are_apart, encloses }
import ./vector { Vector }

// A closed loop of corners. What's solid is on the side where `geometry.side` is positive.
pub type Outline = List<Point>

// A line has some thickness, so where it bends round a corner it rests on a peg just outside it.
pub data Peg { at: Point, corner: Point }

const peg_offset = 5.0

pub type Rock { pub readonly walls: List<Segment>, pub readonly pegs: List<Peg> }

// Whether the segments include every edge of every outline, so that nothing can slip in by a gap.
pub spec fn fence_in(segments: [Segment], outlines: [Outline]) -> Bool {
  every outline in outlines {
    every i in 0..outline.size { segments.has(edge_at(outline, i)) }
  }
}

spec fn edge_at(outline: [Point], i: Int) -> Segment {
  Segment { from: outline[i], to: outline[if i == outline.size - 1 { 0 } else { i + 1 }] }
}

pub fn Rock.new(outlines: [Outline]) -> Rock {
  claim fence_in(result.walls, outlines)

  Rock { walls: edges_of_all(outlines), pegs: outlines.flat_map(outline => pegs_of(outline)) }
}

pub fn Rock.is_clear(self, leg: Segment) -> Bool { @walls.all(wall => are_apart(leg, wall)) }

pub fn Rock.has_corner_in(self, a: Point, b: Point, c: Point) -> Bool {
  @walls.any(wall => encloses(a, b, c, wall.from))
}

pub fn edges_of_all(outlines: [Outline]) -> List<Segment> {
  claim fence_in(result, outlines)

  outlines.flat_map(outline => edges_of(outline))
}

pub fn edges_of(outline: [Point]) -> List<Segment> {
  claim result.size == outline.size
    and every i in 0..outline.size { result[i] == edge_at(outline, i) }

  List.filled_by(outline.size, i => Segment {
    from: outline[i],
    to: outline[(i + 1) % outline.size],
  })
}

fn pegs_of(outline: [Point]) -> List<Peg> {
  edges = edges_of(outline)
  List.filled_by(edges.size, i => peg_between(edges[i], edges[(i + 1) % edges.size]))
}

fn peg_between(before: Segment, after: Segment) -> Peg {
  offset = (outward(before) + outward(after)).with_length(peg_offset)
  Peg { at: (Vector.at(after.from) + offset).rounded(), corner: after.from }
}

// The direction that leads straight off an edge, away from what's solid.
pub fn outward(edge: Segment) -> Vector {
  Vector { x: F64(edge.to.y - edge.from.y), y: F64(edge.from.x - edge.to.x) }.with_length(1.0)
}
