// What an edit does to a cave's par. One that its best dive outlasts is a touch-up, and keeps it.
import ./carry_over { carry_over, is_carried_from, is_left_clear }
import ./layout { Layout }
import ./own_cave { OwnCave, win_with }

// The cave after an edit, or none if that changes nothing, as when rock is painted on rock.
pub fn edited(before: OwnCave, take layout: Layout) -> OwnCave? {
  require before.sent is none
  claim if result is some(after) {
    after.name == before.name and after.layout == layout and after.sent is none
  } else {
    layout.carve() == before.cave
      and (layout.ties, layout.knobs) == (before.layout.ties, before.layout.knobs)
  }

  // No edit gives a par to a cave that had none, or changes a par to another number.
  claim if result is some(after) { after.par() is none or after.par() == before.par() }

  // A par is kept only by a dive with the same ends and knobs, and all but the same route.
  claim if result is some(after) and after.best is some(kept) {
    before.best is some(best) and is_carried_from(before, best.laying.rig, after, kept.laying.rig)
  }

  // An edit that leaves the dive clear loses the par only if it's been tried, and hasn't got out.
  claim if result is some(after) and before.best is some(best) and after.best is none {
    if is_left_clear(before, after, best.laying.rig) {
      any win_with(tried) returned none {
        identical(tried.cave, after.cave)
          and tried.is_complete()
          and is_carried_from(before, best.laying.rig, after, tried)
      }
    }
  }

  var after = OwnCave(before.name, layout)
  if after.cave == before.cave
      and (layout.ties, layout.knobs) == (before.layout.ties, before.layout.knobs) {
    return none
  }

  if after.fault is not none { return after }
  best = before.best else return after

  rig = carry_over(before, after, best.laying.rig)

  // These show that the plan which is dived is the one that the last claim asks for.
  prove identical(rig.cave, after.cave)
  prove if rig.is_complete() { is_carried_from(before, best.laying.rig, after, rig) }

  // A route that's still clear isn't enough, since paint can take away what held its line.
  again = win_with(rig) else return after
  after.record(again)
  after
}
