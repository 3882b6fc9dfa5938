// The dive that's under way, and what came of the last one.
import ./dive { Dive }
import ./kept_levels
import ./opened
import ./rig { Rig }

// A dive that got out stays here until the player moves on.
pub var dive: Dive? = none

// The latest dive in this cave, if it snagged. Its line stays on the map, to learn from.
pub var snag: Dive? = none

pub live is_under_way = @dive is some(current) and current.phase != :over

// Whenever she's back at the entrance, the dive is in the logbook, or in her own cave's record. So
// no way of leaving can lose it.
tested claim if @dive is some(dive)
    and dive.outcome is some(:out(way))
    and dive.holds_done == way.holds.size - 1 {
  best = if opened.level is some(level) { kept_levels.fewest_ties_in(level) } else { opened.best }
  best is some(ties) and ties <= dive.laying.tie_points.size
}

pub fn start(rig: Rig) {
  @dive = Dive(rig)
  @snag = none
}

pub fn skip() { move_on(current => current.skip()) }

pub fn forget() {
  @dive = none
  @snag = none
}

task play {
  run while @is_under_way

  var last_frame = await Window.next_frame()
  loop {
    now = await Window.next_frame()

    // A hidden tab gets no frames, so a long gap counts as a short one.
    move_on(current => current.advance(min(now - last_frame, 250.0) / 1000.0))
    last_frame = now
  }
}

// A dive is logged the moment that she's out, since the player may not stay for the silt to clear.
// A snag sends the player back to rig the line again.
fn move_on(step: fn(edit Dive)) {
  had_surfaced = @dive?.has_surfaced() == true
  if edit @dive is some(moving) { step(edit moving) }
  current = @dive else return
  if current.has_surfaced() and not had_surfaced { opened.keep_win(current) }
  if current.phase == :over and not current.is_out() { @snag = @dive.take() }
}
