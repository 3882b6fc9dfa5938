// Keeps the logbook in the browser.
import storage
import ./dive { Dive }
import ./diving
import ./game
import ./levels { Level, levels }
import ./logbook { Logbook, Standing }

live saved = storage.slot("logbook", Logbook())

// Whenever she's back at the entrance, the dive is in the logbook, or in her own cave's record. So
// no way of leaving can lose it.
tested claim if diving.dive is some(dive)
    and dive.outcome is some(:out(way))
    and dive.holds_done == way.holds.size - 1 {
  best = if game.level is some(level) {
    @saved.value.fewest_ties.get(level.name)
  } else {
    game.best
  }

  best is some(ties) and ties <= dive.laying.tie_points.size
}

pub fn standing_in(level: Level) -> Standing { @saved.value.standing(level.name, level.par) }

pub fn record(level: Level, dive: Dive) { @saved.change(it => it.record(level.name, dive)) }

// Where a returning player picks up.
pub fn first_not_done() -> Int {
  levels.find_where(level => standing_in(level) == :not_done) else 0
}

pub live done_count = levels.count(level => standing_in(level) != :not_done)
pub live at_par_count = levels.count(level => standing_in(level) == :at_par)
