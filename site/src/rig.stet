// The player's plan for a dive: the route to swim, and the knobs to tie the line to.
import ./cave { Cave }
import ./geometry { Point, distance_squared, is_within }

// How far the diver will leave her route to make a tie, in centimeters.
pub const longest_detour = 260

// The diver's air lasts for this many strokes on the way in, which is several times any cave's
// length.
pub const most_strokes = 1200

// Air is counted in strokes, so none may be longer than this. They're drawn 24 cm long, and
// rounding their ends adds less than 2 cm.
pub const longest_stroke = 26

pub type TieRefusal = none_left | too_far

// `tied_knobs` gives each knob by its number in the cave.
pub type Rig {
  pub readonly cave: Frozen<Cave>,
  pub readonly route: List<Point>,
  pub readonly starting_ties: Size,
  pub readonly tied_knobs: List<Int>,
  pub readonly ties_left: Size,
}
  // Ties placed and ties left always total the starting number.
  claim @tied_knobs.size + @ties_left == @starting_ties
  // Nothing changes that number, or the cave.
  claim every method {
    @starting_ties == old @starting_ties and identical(@cave, old @cave)
  }
  // No tie is wasted on a knob that has one already.
  claim every knob: Int { @tied_knobs.count(tie => tie == knob) <= 1 }
  // She can swim the route.
  claim is_route(@cave, @route)
  // She can get to every knob that's tied, however the route is redrawn.
  claim every knob in @tied_knobs { passes(@cave, @route, knob) }

// A route starts at the entrance, and the diver fits all along it. Her air lasts for all of it, and
// it doesn't go on past the chamber.
pub spec fn is_route(cave: Cave, route: [Point]) -> Bool {
  0 <= route.size - 1 <= 1200 and route[0] == cave.entrance and every i in 1..route.size {
    cave.fits(route[i - 1], route[i])
      and 0 < distance_squared(route[i - 1], route[i]) <= 26 * 26
      and route[i - 1] != cave.chamber
  }
}

pub spec fn passes(cave: Cave, route: [Point], knob: Int) -> Bool {
  any point in route { is_turning(cave, point, knob) }
}

// The knob's perch is at most 2.6 m from the point, and she fits all the way there.
pub spec fn is_turning(cave: Cave, point: Point, knob: Int) -> Bool {
  0 <= knob < cave.knobs.size
    and distance_squared(point, cave.knobs[knob].perch) <= 260 * 260
    and cave.fits(point, cave.knobs[knob].perch)
}

pub fn Rig.new(take cave: Frozen<Cave>, starting_ties: Size) -> Rig {
  claim result.starting_ties == starting_ties
    and result.tied_knobs.is_empty()
    and identical(result.cave, cave)

  Rig { route: [cave.entrance], cave, starting_ties, tied_knobs: [], ties_left: starting_ties }
}

pub fn Rig.end(self) -> Point { @route[@route.size - 1] }

pub fn Rig.is_complete(self) -> Bool { @end() == @cave.chamber }

pub fn Rig.is_out_of_air(self) -> Bool { @route.size > most_strokes }

// Adds a stroke to the route. Returns false if it can't be swum, or if the route is over.
pub fn Rig.extend(edit self, to: Point) -> Bool {
  claim identical(self, Rig { ..old self, route: @route })
  claim @route == if result { old @route + [to] } else { old @route }

  if to == @end() or not is_within(@end(), to, longest_stroke) { return false }
  if @is_complete() or @is_out_of_air() or not @cave.fits(@end(), to) { return false }
  @route.push(to)
  true
}

// Cuts the route off after one of its points, and takes back the ties that it no longer passes.
pub fn Rig.cut_after(edit self, index: Int) {
  require 0 <= index < @route.size
  claim @starting_ties == old @starting_ties and @route == (old @route)[..index + 1]
  claim every knob: Int {
    @tied_knobs.has(knob) == (old @tied_knobs.has(knob) and passes(@cave, @route, knob))
  }

  @route.truncate(index + 1)
  @tied_knobs = @tied_knobs.filter(knob => turning_on(@cave, @route, knob) is not none)
  @ties_left = @starting_ties - @tied_knobs.size
}

pub fn Rig.tie(edit self, knob: Int) {
  claim @starting_ties == old @starting_ties and @route == old @route
  claim if succeeds { @tied_knobs.has(knob) } else { identical(self, old self) }
  claim every other in old @tied_knobs { @tied_knobs.has(other) }
  claim every other in @tied_knobs { other == knob or old @tied_knobs.has(other) }
  claim succeeds
    == (old @tied_knobs.has(knob) or (old @ties_left > 0 and passes(@cave, @route, knob)))

  if @tied_knobs.has(knob) { return }
  if @turning_for(knob) is none { fail TieRefusal.too_far }
  if @ties_left == 0 { fail TieRefusal.none_left }
  @tied_knobs.push(knob)
  @ties_left -= 1
}

pub fn Rig.untie(edit self, knob: Int) {
  claim @starting_ties == old @starting_ties and @route == old @route
  claim every other: Int {
    @tied_knobs.has(other) == (other != knob and old @tied_knobs.has(other))
  }

  index = @tied_knobs.find(knob) else return
  _ = @tied_knobs.remove(index)
  @ties_left += 1
}

// The index of the point where the diver turns off the route for a knob. It's the nearest from
// which she can swim straight there, and none if the route doesn't come that close.
pub fn Rig.turning_for(self, knob: Int) -> Int? { turning_on(@cave, @route, knob) }

fn turning_on(cave: Cave, route: [Point], knob: Int) -> Int? {
  claim (result is not none) == passes(cave, route, knob)
  claim if result is some(index) { is_nearest_turning(cave, route, knob, index) }

  perch = (try cave.knobs.get(knob)).perch
  var nearest: Int? = none
  for index, point in route {
    invariant if nearest is some(best) {
      is_nearest_turning(cave, route[..index], knob, best)
    } else {
      every i in 0..index { not is_turning(cave, route[i], knob) }
    }

    if not is_within(point, perch, longest_detour) { continue }
    if nearest is some(best)
        and distance_squared(route[best], perch) <= distance_squared(point, perch) {
      continue
    }

    if cave.fits(point, perch) { nearest = index }
  }

  nearest
}

spec fn is_nearest_turning(cave: Cave, route: [Point], knob: Int, index: Int) -> Bool {
  0 <= index < route.size and is_turning(cave, route[index], knob) and every other in route {
    if is_turning(cave, other, knob) {
      distance_squared(route[index], cave.knobs[knob].perch)
        <= distance_squared(other, cave.knobs[knob].perch)
    }
  }
}
