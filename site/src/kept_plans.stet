// Keeps each cave's plan in the browser. Each has its own key, so that no tab's save, and no
// damage, can touch another cave's.
import ./carve { carve }
import ./kept
import ./levels { Level }
import ./plan { read_plan, write_plan }
import ./rig { Rig }

fn key_of(level: Level) -> Text { "plan/{level.name}" }

pub fn keep(level: Level, rig: Rig) { kept.set(key_of(level), write_plan(rig)) }

pub fn open(level: Level) -> Rig {
  read_plan(kept.get(key_of(level)) else "", Frozen.of(carve(level.sketch)), level.starting_ties)
}
