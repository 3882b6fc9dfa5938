import random
import ./cave { Cave }
import ./geometry { is_within }
import ./layout { Layout }
import ./levels { levels }
import ./own_plan { empty_rig }
import ./rule_helpers { copy_of, first_bend, paint, painted, rig_in_copy, scraping }

test "whichever knob is removed, a tie stays on its own knob or the plan goes" {
  (own, removed) = (first_bend(), each(0..5))
  rig = rig_in_copy(own, [3, 2])
  knobs = own.layout.knobs.filter(it => it != own.layout.knobs[removed])
  edited = OwnCave("Edited", Layout { ..own.layout, knobs })
  after = carry_over(own, edited, rig)
  if removed is 2 | 3 {
    expect after == empty_rig(edited)
  } else {
    expect after.route == rig.route
    expect after.tied_knobs.map(it => edited.cave.knobs[it])
      == rig.tied_knobs.map(it => own.cave.knobs[it])
  }
}

fn watered(layout: Layout, seed: Int) -> Layout {
  var rng = random.new(seed)
  (x, y) = (rng.below(2880), rng.below(1620))
  path = List.filled_by(1 + rng.below(2), _ => (x + rng.below(400), y + rng.below(800) - 400))
  painted(layout, [paint(:water, 1 + rng.below(3), path)])
}

// Water may move a knob out of reach, so this gives up those ties.
fn within_reach(rig: Rig, after: Cave) -> Rig {
  var kept = rig
  for knob in rig.tied_knobs {
    perch = after.knobs[knob].perch
    if not rig.route.any(it => is_within(it, perch, 260) and after.fits(it, perch)) {
      kept.untie(knob)
    }
  }

  kept
}

test "water, near or far, leaves a plan its ties, and shifts its route only to stay clear" {
  set_time_limit(120s)
  level = each(0..levels.size)
  var own = OwnCave("Wet", copy_of(level)), shifted = 0
  for seed in 100 * level..100 * level + 30 {
    after = OwnCave("Wet", watered(own.layout, seed))
    if after.fault is not none { continue }
    for hand in 0..10 {
      rig = within_reach(scraping(own, level, 10 * seed + hand), after.cave)
      carried = carry_over(own, after, rig)
      expect carried.route.size == rig.route.size and carried.tied_knobs == rig.tied_knobs
      expect carried.is_complete() == rig.is_complete()
      for i, at in carried.route { expect is_within(at, rig.route[i], 10) }
      is_clear = every i in 1..rig.route.size { after.cave.fits(rig.route[i - 1], rig.route[i]) }
      expect (carried.route == rig.route) == is_clear
      if not is_clear { shifted += 1 }
    }

    if seed % 4 == 0 { own = after }
  }

  expect shifted > 0
}
