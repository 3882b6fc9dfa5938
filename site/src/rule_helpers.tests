// The helpers that the rules' tests share. Knobs are counted from 0.
import random
import ./carve { Ground, Paint, Width }
import ./cave { Cave, Knob }
import ./dive { Dive }
import ./geometry { Point, Segment, side }
import ./grope { grope }
import ./laying { Laying }
import ./layout { Layout, most_knobs }
import ./levels { levels }
import ./line { Line }
import ./own_cave { OwnCave }
import ./own_plan { empty_rig }
import ./plan { Plan }
import ./rig { Rig }
import ./rock { Outline }
import ./steer { steer }

// Caves that are built of rectangles

pub fn point(x: Int, y: Int) -> Point { Point { x, y } }

// A solid rectangle.
pub fn block(left: Int, top: Int, right: Int, bottom: Int) -> Outline {
  [point(left, top), point(right, top), point(right, bottom), point(left, bottom)]
}

// A rectangle that's solid outside.
pub fn room(left: Int, top: Int, right: Int, bottom: Int) -> Outline {
  block(left, top, right, bottom).reversed()
}

// A hall of 20 by 10 meters, with these slots and pillars in it.
pub fn hall_with(slots: [Outline], pillars: [Outline], knobs: [Knob] = []) -> Cave {
  shores = [room(0, 0, 2000, 1000)] + pillars
  Cave(shores, [room(0, 0, 2000, 1000)] + slots, point(200, 500), point(1800, 500), knobs)
}

// A slot hangs from the north wall across the direct way. Knob 0 is on the south wall opposite it,
// knobs 1 and 2 are on either side of that, and knob 3 is far off in the north.
pub const trap_hall = hall_with([block(800, 0, 1200, 700)], [], knobs: [
  Knob { at: point(1000, 980), perch: point(1000, 900) },
  Knob { at: point(1400, 980), perch: point(1400, 900) },
  Knob { at: point(600, 980), perch: point(600, 900) },
  Knob { at: point(500, 20), perch: point(500, 100) },
])

// Caves that a player could make

pub fn copy_of(number: Int) -> Layout {
  Layout.from(levels[number].sketch, levels[number].starting_ties)
}

pub fn paint(ground: Ground, width: Width, path: [(Int, Int)]) -> Paint {
  Paint { ground, width, path: path.map(((x, y)) => point(x, y)) }
}

pub fn painted(layout: Layout, paints: [Paint]) -> Layout {
  Layout { ..layout, paints: layout.paints + paints }
}

// Some dabs and short drags, of any ground, anywhere.
pub fn daubed(layout: Layout, seed: Int, count: Int) -> Layout {
  var rng = random.new(seed)
  painted(layout, List.filled_by(count, _ => {
    (x, y) = (rng.below(2880), rng.below(1620))
    path = List.filled_by(1 + rng.below(3), _ => (x + rng.below(400), y + rng.below(400) - 200))
    paint(Ground.all[rng.below(3)], 1 + rng.below(3), path)
  }))
}

pub fn first_bend() -> OwnCave { OwnCave("First Bend", copy_of(0)) }

// Plans

// A route that makes par in each cave, in decimeters.
pub const routes: List<List<(Int, Int)>> = [
  [(62, 114), (96, 76), (142, 42), (190, 76), (222, 114)],
  [
    (60, 38), (76, 78), (100, 124), (132, 90), (148, 44), (176, 28), (202, 66), (212, 122),
    (236, 132),
  ],
  [
    (44, 100), (48, 52), (62, 32), (92, 24), (122, 34), (134, 62), (152, 106), (196, 132),
    (236, 98),
  ],
  [(42, 70), (46, 104), (72, 132), (116, 124), (160, 138), (200, 122), (246, 138), (264, 104)],
  [
    (90, 28), (170, 28), (220, 26), (240, 48), (212, 68), (140, 67), (76, 72), (44, 90), (54, 114),
    (110, 110), (170, 116), (210, 132),
  ],
  [
    (48, 72), (72, 34), (100, 44), (106, 104), (136, 132), (164, 98), (172, 44), (204, 30),
    (222, 80), (238, 122),
  ],
  [
    (90, 20), (190, 20), (250, 38), (264, 74), (256, 112), (212, 140), (110, 144), (50, 128),
    (40, 84), (90, 58), (170, 58), (214, 70), (214, 98), (170, 105),
  ],
  [
    (22, 70), (46, 26), (92, 36), (122, 24), (150, 30), (172, 40), (176, 84), (212, 88), (242, 124),
    (266, 98),
  ],
]

// A finished route by these places, in decimeters. By default it has a tie for any knob.
pub fn rig_along(
  cave: Cave,
  places: [(Int, Int)],
  starting_ties: Size = most_knobs,
  knobs: [Int] = [],
) -> Rig {
  var rig = Rig(Frozen.of(cave), starting_ties)
  for (x, y) in places { expect steer(edit rig, point(x * 10, y * 10)) }
  expect steer(edit rig, cave.chamber) and rig.is_complete()
  for knob in knobs { rig.tie(knob) }
  rig
}

pub fn rig_round_the_slot(knobs: [Int]) -> Rig {
  rig_along(trap_hall, [(60, 82), (140, 82)], starting_ties: 2, knobs: knobs)
}

// Rigs a copy of one of the eight by the route that makes par there.
pub fn rig_in_copy(own: OwnCave, knobs: [Int], level: Int = 0) -> Rig {
  rig_along(own.cave, routes[level], starting_ties: own.layout.ties, knobs: knobs)
}

pub fn plan_over_the_bend(knobs: [Int]) -> Plan {
  Plan { route: rig_in_copy(first_bend(), []).route, ties: knobs }
}

// Scribbles all over a cave, and ties whichever knobs it can.
pub fn scribble(cave: Cave, seed: Int) -> Rig {
  var rig = Rig(Frozen.of(cave), 4), rng = random.new(seed)
  for _ in 0..60 { _ = steer(edit rig, point(rng.below(2880), rng.below(1620))) }
  for _ in 0..4 {
    rig.tie(rng.below(cave.knobs.size)) catch _ { continue }
  }

  rig
}

// Follows a level's route with a hand that strays into the walls, so that it slides along them. It
// may get stuck before the chamber. Any knobs that it passes are tied, while there are ties.
pub fn scraping(own: OwnCave, level: Int, seed: Int) -> Rig {
  var rng = random.new(seed), rig = empty_rig(own)
  for (x, y) in routes[level] {
    _ = steer(edit rig, point(x * 10 + rng.below(601) - 300, y * 10 + rng.below(601) - 300))
    _ = steer(edit rig, point(x * 10, y * 10))
  }

  _ = steer(edit rig, own.cave.chamber)
  for _ in own.cave.knobs {
    rig.tie(rng.below(own.cave.knobs.size)) catch _ {}
  }

  rig
}

// Lines and dives

pub fn straight_line(cave: Cave) -> Line {
  var line = Line(cave.rock, cave.entrance)
  expect line.pay_out(cave.chamber)
  line
}

pub fn laid(rig: Rig) -> Laying {
  var laying = Laying(rig)
  laying.finish()
  laying
}

pub fn dived(rig: Rig) -> Dive {
  var dive = Dive(rig)
  dive.skip()
  dive
}

// Judging a line

// Spells out a path's way among some pillars, by the order in which it passes to the north of each.
// Passing one and coming straight back cancels out. Unlike a winding, this tells apart any two
// paths that can't be slid onto each other.
pub fn way_among(pillars: [Point], path: [Segment]) -> List<(Point, Bool)> {
  var word = List<(Point, Bool)>()
  for leg in path {
    is_eastward = leg.from.x < leg.to.x
    (west, east) = if is_eastward { (leg.from, leg.to) } else { (leg.to, leg.from) }
    passed = pillars
      .filter(pillar => west.x <= pillar.x < east.x and side(west, east, pillar) > 0)
      .sorted_by(pillar => (pillar.x, pillar.y))
    for pillar in if is_eastward { passed } else { passed.reversed() } {
      if word.last() == (pillar, not is_eastward) {
        _ = word.pop()
      } else {
        word.push((pillar, is_eastward))
      }
    }
  }

  word
}

// Whether a corner of rock is inside the bend that a line makes at a peg, and so holds it.
pub fn is_held_by(corner: Point, from: Point, peg: Point, to: Point) -> Bool {
  turn = side(from, peg, to)
  turn * side(from, peg, corner) > 0 and turn * side(peg, to, corner) > 0
}

pub fn expect_a_sound_line(rig: Rig) {
  cave = rig.cave
  corners = cave.rock.walls.map(wall => wall.from)
  laying = laid(rig)
  legs = laying.line.legs
  expect way_among(corners, legs) == way_among(corners, laying.line.slack)
  swum =
    List.filled_by(rig.route.size - 1, i => Segment { from: rig.route[i], to: rig.route[i + 1] })
  expect way_among(corners, legs) == way_among(corners, swum)
  for knob in rig.tied_knobs { expect legs.any(leg => leg.to == cave.knobs[knob].at) }
  for i in 1..legs.size {
    if laying.tie_points.has(legs[i].from) { continue }
    peg = cave.rock.pegs.first_where(it => it.at == legs[i].from)
      else panic("it bends in open water")
    expect is_held_by(peg.corner, legs[i - 1].from, peg.at, legs[i].to)
  }
}

pub fn expect_no_sweep_over_rock(cave: Cave, line: Line) {
  holds = grope(cave, line).holds()
  for i in 1..holds.size {
    (before, after) = (holds[i - 1], holds[i])
    bend = if after.leg == before.leg { after.hand(line) } else { line.legs[before.leg].from }
    expect not cave.rock.has_corner_in(before.body, before.hand(line), bend)
    expect not cave.rock.has_corner_in(before.body, bend, after.hand(line))
    expect not cave.rock.has_corner_in(before.body, after.body, after.hand(line))
  }
}
