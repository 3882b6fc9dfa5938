import ./carve { Ground }
import ./grope { grope }
import ./layout { Layout, blank }
import ./levels { levels }
import ./rule_helpers {
  block, copy_of, daubed, expect_a_sound_line, expect_no_sweep_over_rock, hall_with, laid, paint,
  painted, point, scribble,
}
import ./survey { Survey, generous_survey }

fn flaw_in(layout: Layout) -> Flaw? { fault_in(layout.carve())?.flaw }

test "each of the eight is fit, and so is a blank cave" {
  for layout in List.filled_by(levels.size, copy_of) + [blank] { expect flaw_in(layout) is none }
}

test "each end needs room in open water" {
  ground = each(Ground.rock, Ground.slot)
  expect fault_in(painted(copy_of(0), [paint(ground, 3, [(2520, 1180)])]).carve())
    == Fault { flaw: :no_room_at_chamber, at: point(2520, 1180) }
  expect fault_in(painted(copy_of(0), [paint(ground, 3, [(320, 1220)])]).carve())
    == Fault { flaw: :no_room_at_entrance, at: point(320, 1220) }

  // These are deep in rock, deep in the slot, off the map, and in water but against the wall.
  for at in [point(300, 150), point(1420, 1050), point(-3300, 3300), point(1416, 290)] {
    expect flaw_in(Layout { ..copy_of(0), entrance: at }) == :no_room_at_entrance
    expect flaw_in(Layout { ..copy_of(0), chamber: at }) == :no_room_at_chamber
  }
}

test "the ends have to be 5 m apart" {
  expect flaw_in(Layout { ..blank, chamber: point(940, 810) }) is none
  expect flaw_in(Layout { ..blank, chamber: point(939, 810) }) == :ends_too_close
  expect flaw_in(Layout { ..blank, chamber: blank.entrance }) == :ends_too_close
}

test "a knob needs room to be tied from, and a clear reach to it" {
  expect flaw_in(Layout { ..copy_of(0), knobs: copy_of(0).knobs + [point(1400, 1320)] })
    == :no_room_at_knob(5)
  knob = Knob { at: point(1000, 976), perch: point(1000, 910) }
  expect fault_in(hall_with([], [], knobs: [knob])) is none
  expect fault_in(hall_with([], [block(1005, 965, 1300, 990)], knobs: [knob]))
    == Fault { flaw: :no_room_at_knob(0), at: knob.at }
}

test "walls that cross are refused" {
  fault = fault_in(hall_with([], [block(900, 100, 1000, 200), block(950, 150, 1050, 250)]))
  expect fault is some(Fault { flaw: :crossed_walls, at }) and is_within(at, point(975, 175), 110)
}

test "a scrap of rock that her arm could hop over is worn away" {
  var pillars = 0
  for gap in 0..90 by 6 {
    paints = [paint(:rock, 1, [(1440, 810)]), paint(:water, 1, [(1440 + gap, 810)])]
    for pillar in painted(blank, paints).carve().shores[1..] {
      pillars += 1
      expect pillar.any(a => pillar.any(b => not is_within(a, b, 55)))
    }
  }

  expect 0 < pillars < 15
}

// Leaves out the knobs that the paint has spoiled.
fn with_fit_knobs(layout: Layout) -> Layout {
  cave = layout.carve()
  var knobs = List<Point>()
  for i, hint in layout.knobs {
    if can_be_tied(cave, cave.knobs[i]) { knobs.push(hint) }
  }

  Layout { ..layout, knobs }
}

test "a fit cave that's painted at random is dived as soundly as one of the eight" {
  set_time_limit(120s)
  count = each(10, 40, 120)
  var fit = 0
  for seed in 0..32 {
    layout = daubed(copy_of(seed % 8), seed, count)
    pools = [layout.entrance, layout.chamber].map(end => paint(:water, 3, [(end.x, end.y)]))
    cave = with_fit_knobs(painted(layout, pools)).carve()
    if fault_in(cave) is not none or cave.knobs.is_empty() { continue }
    fit += 1
    rig = scribble(cave, seed)
    expect_a_sound_line(rig)
    line = laid(rig).line
    expect_no_sweep_over_rock(cave, line)

    // A survey covers only the water round the chamber, which the paint may have cut off.
    swum = Cave(cave.shores, cave.ledges, cave.entrance, rig.end(), cave.knobs)
    if grope(cave, line) is :out(_) {
      expect generous_survey(swum).can_follow(line.legs)
    } else {
      // Paint makes tight squeezes, where the search's grid may cost her 16 cm of width too.
      expect not Survey(swum, 45.0 + 8.0, 125.0 - 16.0).can_follow(line.legs)
    }
  }

  expect fit >= 16
}
