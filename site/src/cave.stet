// A cave, seen from above. It has three kinds of ground: rock, which stops everything; slots, whose
// roof is too low for a diver but not for a line; and open water.
import ./geometry { Point, Segment, distance_squared, keep_distance }
import ./rock { Outline, Rock, edges_of_all, fence_in }

// The diver is a disc, and her reach is measured from its middle. Both are in centimeters.
pub const diver_radius = 45
pub const reach = 125

// The line is tied `at` the knob, by a diver who has swum to its `perch`.
pub data Knob { at: Point, perch: Point }

// `shores` go round the rock, and `ledges` round the open water. The slots lie between the two.
pub type Cave {
  pub readonly shores: List<Outline>,
  pub readonly ledges: List<Outline>,
  pub readonly rock: Rock,
  pub readonly barriers: List<Segment>,
  pub readonly entrance: Point,
  pub readonly chamber: Point,
  pub readonly knobs: List<Knob>,
}
  // The rules go by walls and barriers, and the map is drawn from shores and ledges. All rock
  // that's drawn stops the line, and all rock and slots that are drawn stop the diver.
  claim fence_in(@rock.walls, @shores)
  claim fence_in(@barriers, @shores) and fence_in(@barriers, @ledges)

pub fn Cave.new(
  take shores: List<Outline>,
  take ledges: List<Outline>,
  entrance: Point,
  chamber: Point,
  take knobs: List<Knob>,
) -> Cave {
  rock = Rock(shores)
  barriers = edges_of_all(ledges) + rock.walls
  Cave { shores, ledges, rock, barriers, entrance, chamber, knobs }
}

// Whether a diver in open water can swim straight between two points.
pub fn Cave.fits(self, from: Point, to: Point) -> Bool {
  // She's 90 cm wide. clearance.stet proves that this keeps every point of her way that clear.
  claim result == every barrier in @barriers { keep_distance(Segment { from, to }, barrier, 45) }

  fits_among(@barriers, from, to)
}

// The number of the knob that's nearest to a place, and the lower if two are as near.
pub fn Cave.nearest_knob(self, to: Point) -> Int? {
  claim (result is none) == @knobs.is_empty()
  claim if result is some(number) {
    0 <= number < @knobs.size and every other, knob in @knobs {
      (distance_squared(@knobs[number].at, to), number) <= (distance_squared(knob.at, to), other)
    }
  }

  gaps = @knobs.map(knob => distance_squared(knob.at, to))
  gaps.find(try gaps.min())
}

pub fn fits_among(barriers: [Segment], from: Point, to: Point) -> Bool {
  barriers.all(barrier => keep_distance(Segment { from, to }, barrier, diver_radius))
}
