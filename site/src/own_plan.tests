import ./layout { Layout }
import ./rule_helpers { first_bend, paint, painted, point, rig_in_copy }

test "a plan outlasts just the edits that leave it within the rules" {
  own = first_bend()
  (layout, plan) = (own.layout, plan_of(own, rig_in_copy(own, [2])))
  (edited, stays) = each(
    (Layout { ..layout, ties: 1 }, true),
    (Layout { ..layout, ties: 0 }, false),
    (Layout { ..layout, entrance: point(321, 1220) }, false),
    (Layout { ..layout, chamber: point(2560, 1180) }, true),
    (Layout { ..layout, chamber: plan.route[100] }, false),
    (painted(layout, [paint(:rock, 3, [(1420, 1100)])]), true),
    (painted(layout, [paint(:slot, 1, [(960, 760)])]), false),
  )
  after = rig_from(OwnCave("Edited", edited), plan)
  expect (after.route.size, after.tied_knobs.size)
    == if stays { (plan.route.size, 1) } else { (1, 0) }
}
