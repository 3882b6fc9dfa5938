// All that shapes a cave that a player has made. These come back from storage and from links, so
// their limits are in their types.
import json { Json }
import ./carve { Paint, Sketch, carve_painted }
import ./cave { Cave }
import ./geometry { Point }

pub const most_knobs = 16
pub const most_ties = 6

// Each point of a paint's path is a dab. This limit keeps a cave quick to carve, and its link short
// enough to send.
pub const most_dabs = 3000

// The busiest of the eight has 60.
const most_sketched_points = 100

pub type Name = Text where not it.is_blank() and it.char_count() <= 30
pub type TieCount = Int where 0 <= it <= most_ties
pub type Paints = List<Paint> where dabs_in(it) <= most_dabs and it.all(p => not p.path.is_empty())
pub type Base = Sketch where is_modest(it)

// A knob is known by where it was put, which outlasts both its number and its wall.
pub type Hints = List<Point> where it.size <= most_knobs and it.all(a => it.count(b => b == a) == 1)

// `base` is the ground that it began with. It's kept whole, so that a copy owes nothing to the cave
// that it came from. `ties` is the name that its starting number of ties is stored under.
pub data Layout is Json {
  base: Base,
  paints: Paints,
  entrance: Point,
  chamber: Point,
  knobs: Hints,
  ties: TieCount,
}

pub const blank =
  Layout.from(Sketch { passages: [[(44, 81, 25), (244, 81, 25)]], slots: [], knobs: [] }, 2)

pub fn Layout.from(sketch: Sketch, starting_ties: TieCount) -> Layout {
  Layout {
    base: Sketch { ..sketch, knobs: [] },
    paints: [],
    entrance: sketch.entrance(),
    chamber: sketch.chamber(),
    knobs: sketch.knob_hints(),
    ties: starting_ties,
  }
}

pub fn Layout.carve(self) -> Cave { carve_painted(@base, @paints, @entrance, @chamber, @knobs) }

pub fn Layout.dabs_left(self) -> Int { most_dabs - dabs_in(@paints) }

fn dabs_in(paints: [Paint]) -> Int { paints.sum(paint => paint.path.size) }

fn is_modest(sketch: Sketch) -> Bool {
  ribbons = sketch.passages + sketch.pillars
  ribbons.sum(it => it.size) + sketch.slots.sum(it => it.size) <= most_sketched_points
    and ribbons.all(it => not it.is_empty() and it.all(is_modest_disc))
    and sketch.slots.all(it => not it.is_empty() and it.all(((x, y)) => is_on_map(x, y)))
    and sketch.knobs.is_empty()
}

fn is_modest_disc(disc: (Int, Int, Int)) -> Bool { is_on_map(disc.0, disc.1) and 0 <= disc.2 <= 50 }

fn is_on_map(x: Int, y: Int) -> Bool { 0 <= x <= 288 and 0 <= y <= 162 }
