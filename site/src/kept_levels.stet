// Keeps the eight's plans and their logbook in the browser.
import storage
import ./carve { carve }
import ./dive { Dive }
import ./kept
import ./levels { Level, levels }
import ./logbook { Logbook, Standing }
import ./plan { read_plan, write_plan }
import ./rig { Rig }

// Each plan has its own key, so that no tab's save, and no damage, can touch another cave's.
fn key_of(level: Level) -> Text { "plan/{level.name}" }

pub fn open_plan(level: Level) -> Rig {
  read_plan(kept.get(key_of(level)) else "", Frozen.of(carve(level.sketch)), level.starting_ties)
}

pub fn keep_plan(level: Level, rig: Rig) { kept.set(key_of(level), write_plan(rig)) }

live book = storage.slot("logbook", Logbook())

pub live done_count = levels.count(level => standing_in(level) != :not_done)
pub live at_par_count = levels.count(level => standing_in(level) == :at_par)

pub fn keep_win(level: Level, dive: Dive) { @book.change(it => it.record(level.name, dive)) }

pub fn fewest_ties_in(level: Level) -> Int? { @book.value.fewest_ties.get(level.name) }

pub fn standing_in(level: Level) -> Standing { @book.value.standing(level.name, level.par) }

// Where a returning player picks up.
pub fn first_not_done() -> Int {
  levels.find_where(level => standing_in(level) == :not_done) else 0
}
