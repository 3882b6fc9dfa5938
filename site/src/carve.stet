// Turns a rough sketch into a cave with worn, uneven walls.
import ./cave { Cave, Knob }
import ./contour { Field }
import ./geometry { Point, Segment, winding }
import ./rock { Outline, edges_of, outward }
import ./vector { Vector }

// Every cave fits on a map of this size, in centimeters.
pub const map_width = 2880.0
pub const map_height = 1620.0

// A passage or a pillar in a sketch. It runs through discs, each given as x, y and radius in
// decimeters.
pub type Ribbon = List<(Int, Int, Int)>

// The corners of an area, in decimeters.
pub type Patch = List<(Int, Int)>

// The first passage runs from the entrance to the chamber. Each knob moves to the nearest wall.
pub data Sketch {
  passages: List<Ribbon>,
  slots: List<Patch>,
  pillars: List<Ribbon> = [],
  knobs: List<(Int, Int)>,
}

pub fn Sketch.entrance(self) -> Point { center_of(@passages[0][0]) }

pub fn Sketch.chamber(self) -> Point { center_of(@passages[0][@passages[0].size - 1]) }

pub fn Sketch.knob_hints(self) -> List<Point> {
  @knobs.map(((x, y)) => from_decimeters(x, y).rounded())
}

pub type Ground = water | slot | rock

// How far across a brush is, in meters.
pub type Width = Int where 1 <= it <= 3

// One press or drag of a player's brush.
pub data Paint { ground: Ground, width: Width, path: List<Point> }

const spacing = 30.0
const columns = 97
const rows = 55
const neighbors = [-1, 1, -columns, columns]

// Open water stops this far short of the rock, so that the two outlines don't cross.
const rim = 12.0

// The diver's arm sweeps less than this many square centimeters between one hold and the next. It
// could hop over a smaller pillar, so those are worn away.
const smallest_pillar = 2000

data Disc { center: Vector, radius: F64 }

// How far each sample is from being rock, and how far it is inside a passage. Water that's outside
// every passage is a slot.
data Depths { water: List<F64>, passages: List<F64>, is_painted: List<Bool> }

pub fn carve(sketch: Sketch) -> Cave {
  carve_painted(sketch, [], sketch.entrance(), sketch.chamber(), sketch.knob_hints())
}

// This takes only its ground from the sketch.
pub fn carve_painted(
  sketch: Sketch,
  paints: [Paint],
  entrance: Point,
  chamber: Point,
  knob_hints: [Point],
) -> Cave {
  var depths = Depths(sketch)
  for paint in paints { depths.add(paint) }
  for i, edit depth in depths.water { depth = min(depth, inset(i)) }
  open = List.filled_by(columns * rows, i => depths.open_at(i))

  shores =
    Field { columns, rows, spacing, depths: depths.water }.outlines().filter(it => not is_speck(it))
  ledges = Field { columns, rows, spacing, depths: open }.outlines()
  walls = shores.flat_map(shore => edges_of(shore))
  Cave(shores, ledges, entrance, chamber, knob_hints.map(hint => knob_near(Vector.at(hint), walls)))
}

// The sum is twice a pillar's area, and is negative for a shore that has its rock outside.
fn is_speck(shore: Outline) -> Bool {
  0 <= edges_of(shore).sum(it => it.from.x * it.to.y - it.to.x * it.from.y) < 2 * smallest_pillar
}

fn Depths.new(sketch: Sketch) -> Depths {
  passages = depths_of(sketch.passages.map(curve_of), 1, depth_in_curve)
  slots = depths_of(sketch.slots.map(border_of), 2, depth_in_border)
  pillars = depths_of(sketch.pillars.map(curve_of), 3, depth_in_curve)
  water = List.filled_by(passages.size, i => min(max(passages[i], slots[i]), -pillars[i]))
  Depths { water, passages, is_painted: List.filled(passages.size, false) }
}

fn Depths.add(edit self, paint: Paint) {
  radius = 50.0 * F64(paint.width)

  // A bigger brush leaves a rougher edge. Only samples near that edge have a say in its shape.
  roughness = 12.0 * F64(paint.width) - 4.0
  extent = radius + roughness + 2.0 * spacing
  for step, point in paint.path {
    (from, to) = (Vector.at(paint.path[max(step - 1, 0)]), Vector.at(point))
    for row in line_at(min(from.y, to.y) - extent, rows)..line_at(
      max(from.y, to.y) + extent,
      rows,
    ) {
      first = row * columns + line_at(min(from.x, to.x) - extent, columns)
      for i in first..row * columns + line_at(max(from.x, to.x) + extent, columns) {
        gap = (position(i) - position(i).nearest_on(from, to)).length()
        if gap < extent {
          @cover(i, paint.ground, radius - gap + roughness * wear_at(position(i)))
        }
      }
    }
  }
}

// The first of the grid's rows or columns that's at or past a distance.
fn line_at(centimeters: F64, lines: Int) -> Int {
  (centimeters / spacing).ceil().to_int_clamped(0, lines)
}

// From -1 to 1. It's the same for all paint, so that a brush covers just what it painted before.
fn wear_at(at: Vector) -> F64 {
  (noise(at / 150.0, 4) + 0.7 * noise(at / 55.0, 5)).clamp(-1.0, 1.0)
}

// `depth` is how far the sample is inside the paint.
fn Depths.cover(edit self, i: Int, ground: Ground, depth: F64) {
  @water[i] = if ground == :rock { min(@water[i], -depth) } else { max(@water[i], depth) }
  @passages[i] = if ground == :water { max(@passages[i], depth) } else { min(@passages[i], -depth) }
  @is_painted[i] = true
}

// An edge that has been painted out leaves shallow depths behind, which mustn't become a rim.
fn Depths.open_at(self, i: Int) -> F64 {
  depth = @passage_at(i) - rim
  if @is_painted[i] and depth > -rim and neighbors.all(step => @passage_at(i + step) > 0.0) {
    return max(depth, spacing - rim)
  }

  depth
}

fn Depths.passage_at(self, i: Int) -> F64 { min(@passages[i], @water[i]) }

fn from_decimeters(x: Int, y: Int) -> Vector { Vector { x: F64(x), y: F64(y) } * 10.0 }

fn center_of(disc: (Int, Int, Int)) -> Point { from_decimeters(disc.0, disc.1).rounded() }

fn position(index: Int) -> Vector {
  Vector { x: F64(index % columns), y: F64(index / columns) } * spacing
}

// How far a sample is inside the map's margin, where there's always rock.
fn inset(index: Int) -> F64 {
  at = position(index)
  min(min(at.x, map_width - at.x), min(at.y, map_height - at.y)) - spacing / 2.0
}

// How far inside the shapes each sample is, with some roughness added.
fn depths_of<Shape>(shapes: [Shape], seed: Int, depth_in: fn(Shape, Vector) -> F64) -> List<F64> {
  List.filled_by(columns * rows, i => {
    var depth = -1000.0
    for shape in shapes { depth = max(depth, depth_in(shape, position(i))) }
    depth + 30.0 * noise(position(i) / 190.0, seed) + 17.0 * noise(position(i) / 55.0, seed + 9)
  })
}

fn border_of(patch: Patch) -> List<Segment> {
  edges_of(patch.map(((x, y)) => from_decimeters(x, y).rounded()))
}

// A patch is grown a little, which rounds its corners.
fn depth_in_border(border: List<Segment>, at: Vector) -> F64 {
  var distance = 1000.0
  for edge in border { distance = min(distance, (foot_on(edge, at) - at).length()) }
  60.0 + if winding(border, at.rounded()) == 0 { -distance } else { distance }
}

fn depth_in_curve(curve: List<Disc>, at: Vector) -> F64 {
  var depth = -1000.0
  for i in 1..curve.size {
    disc = blend(curve[i - 1], curve[i], at.share_along(curve[i - 1].center, curve[i].center))
    depth = max(depth, disc.radius - (at - disc.center).length())
  }

  depth
}

fn curve_of(ribbon: Ribbon) -> List<Disc> {
  discs = ribbon.map(((x, y, radius)) => Disc {
    center: from_decimeters(x, y),
    radius: F64(radius) * 10.0,
  })

  rounded_off(rounded_off(discs))
}

// Cuts each corner off a path, and keeps its ends.
fn rounded_off(discs: [Disc]) -> List<Disc> {
  var path: List<Disc> = [discs[0]]
  for i in 1..discs.size {
    if i > 1 { path.push(blend(discs[i - 1], discs[i], 0.25)) }
    if i < discs.size - 1 { path.push(blend(discs[i - 1], discs[i], 0.75)) }
  }

  path + [discs[discs.size - 1]]
}

fn blend(a: Disc, b: Disc, share: F64) -> Disc {
  Disc { center: a.center.toward(b.center, share), radius: mix(a.radius, b.radius, share) }
}

fn mix(a: F64, b: F64, share: F64) -> F64 { a + (b - a) * share }

// Bumps from -1 to 1, about one unit apart.
fn noise(at: Vector, seed: Int) -> F64 {
  (x, y) = (at.x.floor().to_int_clamped(0, 999), at.y.floor().to_int_clamped(0, 999))
  north = mix(bump(x, y, seed), bump(x + 1, y, seed), at.x - F64(x))
  south = mix(bump(x, y + 1, seed), bump(x + 1, y + 1, seed), at.x - F64(x))
  mix(north, south, at.y - F64(y))
}

fn bump(x: Int, y: Int, seed: Int) -> F64 {
  stirred = u32.wrap(x * 7919 + y * 104_729 + seed * 1_299_709) *% 2_654_435_761
  F64(((stirred ^ (stirred >> 15)) *% 2_246_822_519) >> 16) / 32768.0 - 1.0
}

// A map that's been painted all rock has no wall, so there a knob stays where it was put.
fn knob_near(hint: Vector, walls: [Segment]) -> Knob {
  wall = walls.min_by(it => (foot_on(it, hint) - hint).length())
    else return Knob { at: hint.rounded(), perch: hint.rounded() }
  foot = foot_on(wall, hint)
  Knob {
    at: (foot + outward(wall) * 24.0).rounded(),
    perch: (foot + outward(wall) * 90.0).rounded(),
  }
}

fn foot_on(wall: Segment, point: Vector) -> Vector {
  point.nearest_on(Vector.at(wall.from), Vector.at(wall.to))
}
