import ./rock { Outline }
import ./rule_helpers { block, hall_with, straight_line }

// The line runs across the hall at y = 500, and the diver starts from its east end.
fn outcome_with(slots: [Outline], pillars: [Outline] = []) -> Outcome {
  cave = hall_with(slots, pillars)
  grope(cave, straight_line(cave))
}

test "a line in open water leads out" {
  :out(way) = outcome_with([]) else panic("she snagged")
  expect way.holds.last()?.body.x is some(x) and x <= 200 + reach
}

// She keeps 45 cm from the lip and reaches 125, so the line may lie 80 cm under it at most. The
// search's grid may cost her up to 16 of those.
test "a line under a ledge can be followed only as deep as an arm goes" {
  depth = 4 * each(0..30)
  outcome = outcome_with([block(700, 0, 1300, 500 + depth)])
  if depth <= 63 { expect outcome is :out(_) }
  if depth >= 80 { expect outcome is :snagged(_) }
}

test "a snag leaves the diver at the slot, with her arm in it" {
  :snagged(holds) = outcome_with([block(700, 0, 1300, 800)]) else panic("she got out")
  expect holds.last()?.body.x is some(x) and 1345 <= x <= 1345 + stride
}

test "a thin low bar stops her, though all of the line can be touched from one side or the other" {
  expect outcome_with([block(990, 0, 1010, 800)]) is :snagged(_)
  expect outcome_with([block(990, 0, 1010, 550)]) is :out(_)
}

test "a gap has to be as wide as the diver" {
  gap = 2 * each(30..65)
  outcome =
    outcome_with([block(900, 0, 1100, 500 - gap / 2), block(900, 500 + gap / 2, 1100, 1000)])
  expect (outcome is :out(_)) == (gap >= 90)
}

// That gap is centered on a row of the search's grid. Any other may cost her a stride of its width.
test "a gap with 16 cm to spare is found, wherever it lies on the grid" {
  top = 440 + each(0..stride)
  expect outcome_with([block(900, 0, 1100, top), block(900, top + 106, 1100, 1000)]) is :out(_)
}

test "she can't reach the line through a fin of rock" {
  slot = block(700, 0, 1300, 540)
  expect outcome_with([slot]) is :out(_)
  expect outcome_with([slot], pillars: [block(750, 515, 1250, 535)]) is :snagged(_)
}
