import random
import ./carve { Sketch, carve }
import ./cave { Cave, reach }
import ./dive { Dive }
import ./geometry { Point, Segment, are_apart, is_within, keep_distance, winding }
import ./grope { grope }
import ./rig { Rig }
import ./rock { edges_of }
import ./rule_helpers {
  expect_a_sound_line, expect_no_sweep_over_rock, laid, rig_along, routes, scribble,
}
import ./survey { Survey, generous_survey }

fn is_inside(edges: [Segment], at: Point) -> Bool { winding(edges, at) != 0 }

// The proofs take for granted that the line starts in water and the diver in open water.
test "each cave's ends and perches are in open water, and its knobs are in reach" {
  cave = carve(levels[each(0..levels.size)].sketch)
  ledges = cave.ledges.flat_map(ledge => edges_of(ledge))
  for at in [cave.entrance, cave.chamber] + cave.knobs.map(knob => knob.perch) {
    expect is_inside(cave.rock.walls, at) and is_inside(ledges, at) and cave.fits(at, at)
  }

  for knob in cave.knobs {
    arm = Segment { from: knob.perch, to: knob.at }
    expect is_within(knob.perch, knob.at, reach)
    expect cave.rock.walls.all(wall => keep_distance(arm, wall, 10))
  }
}

test "no cave's walls cross, and a line can run from each peg to the next" {
  rock = carve(levels[each(0..levels.size)].sketch).rock
  for i, wall in rock.walls {
    for other in rock.walls[..i] {
      expect are_apart(wall, other) or wall.from == other.to or wall.to == other.from
    }

    pegs = rock.pegs.filter(peg => peg.corner == wall.from or peg.corner == wall.to)
    expect pegs.size == 2 and rock.is_clear(Segment { from: pegs[0].at, to: pegs[1].at })
  }
}

fn gets_out(rig: Rig) -> Bool { grope(rig.cave, laid(rig).line) is :out(_) }

// The search's grid may cost her this much of her reach.
fn strict_survey(cave: Cave) -> Survey { Survey(cave, 45.0, 125.0 - 16.0) }

// Each way to get out by tying this many more knobs.
fn solutions(rig: Rig, more: Int, first_knob: Int = 0) -> List<Rig> {
  if more == 0 {
    return if gets_out(rig) { [rig] } else { [] }
  }

  var found = List<Rig>()
  for knob in first_knob..rig.cave.knobs.size {
    var tied = copy rig
    tied.tie(knob) catch _ { continue }
    found.append(solutions(tied, more - 1, first_knob: knob + 1))
  }

  found
}

test "each cave can be done in par with room to spare, and by that route in no fewer" {
  set_time_limit(120s)
  number = each(0..levels.size)
  level = levels[number]
  rig = rig_along(carve(level.sketch), routes[number])
  strict = strict_survey(rig.cave)
  expect level.par <= level.starting_ties
  expect solutions(rig, level.par).any(tied => strict.can_follow(laid(tied).line.legs))
  for fewer in 0..level.par { expect solutions(rig, fewer).is_empty() }
}

test "the advice holds: the Colonnade needs its pillars, and the short one of Two Ways is too dear" {
  set_time_limit(120s)
  (level, route) = each(
    (
      colonnade,
      [(44, 100), (66, 72), (90, 56), (120, 72), (152, 106), (196, 132), (236, 98)].list(),
    ),
    (two_ways, [(58, 54), (84, 28), (116, 60), (150, 28), (184, 62), (218, 32)].list()),
  )
  rig = rig_along(carve(level.sketch), route)
  for ties in 0..=level.starting_ties { expect solutions(rig, ties).is_empty() }
}

test "a scribbled route's line is taut, meets every tie, and weaves as the diver did" {
  set_time_limit(120s)
  cave = carve(levels[each(0..levels.size)].sketch)
  for seed in 0..8 { expect_a_sound_line(scribble(cave, seed)) }
}

// Ties each knob that it can, or leaves it, as a coin falls.
fn tied_at_random(rig: Rig, seed: Int) -> Rig {
  var tied = copy rig, rng = random.new(seed)
  for knob in 0..rig.cave.knobs.size {
    if rng.below(2) == 0 { continue }
    tied.tie(knob) catch _ { continue }
  }

  tied
}

test "she gets out when a survey finds 16 cm of arm to spare, and never when it finds no way" {
  set_time_limit(120s)
  number = each(0..levels.size)
  cave = carve(levels[number].sketch)
  (generous, strict) = (generous_survey(cave), strict_survey(cave))
  rig = rig_along(cave, routes[number])
  var roomy = 0, blocked = 0
  for seed in 0..30 {
    line = laid(if seed < 24 { tied_at_random(rig, seed) } else { scribble(cave, seed) }).line
    is_out = grope(cave, line) is :out(_)
    if strict.can_follow(line.legs) {
      roomy += 1
      expect is_out
    } else if not generous.can_follow(line.legs) {
      blocked += 1
      expect not is_out
    }
  }

  expect roomy > 0 and blocked > 0
}

// The check looks at her arm only at each hold, so it could hop over a very thin pillar.
test "in no cave does her arm sweep over rock between one hold and the next" {
  set_time_limit(120s)
  number = each(0..levels.size)
  cave = carve(levels[number].sketch)
  rig = rig_along(cave, routes[number])
  for seed in 0..8 {
    expect_no_sweep_over_rock(cave, laid(tied_at_random(rig, seed)).line)
  }
}

// At par her line keeps clear of both slots, and is held by solid rock at the first and last bends.
test "she isn't told of a ledge where the Meander's line bends round solid rock" {
  set_time_limit(120s)
  var rig = rig_along(carve(meander.sketch), routes[1])
  for knob in [2, 5] { rig.tie(knob) }
  var dive = Dive(rig)
  while dive.phase != :over {
    dive.advance(0.03)
    expect not dive.is_reaching_into_slot()
  }
}

// A cave's slots are what would be rock if it were carved without them.
test "she's told of a ledge only in a slot, and always when her hand is 30 cm into one" {
  set_time_limit(120s)
  number = each(0..levels.size)
  cave = carve(levels[number].sketch)
  without_slots = carve(Sketch { ..levels[number].sketch, slots: [] }).rock.walls
  untied = rig_along(cave, routes[number])
  var deep = 0
  for rig in List.filled_by(8, seed => tied_at_random(untied, seed)) + [untied] {
    var dive = Dive(rig)
    while dive.phase != :stopped {
      dive.advance(0.03)
      if dive.hold() is none { continue }
      hand = Segment { from: dive.hand(), to: dive.hand() }
      if is_inside(without_slots, dive.hand()) {
        expect not dive.is_reaching_into_slot()
      } else if without_slots.all(wall => keep_distance(hand, wall, 30)) {
        deep += 1
        expect dive.is_reaching_into_slot()
      }
    }
  }

  expect deep > 0
}
