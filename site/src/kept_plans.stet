// Keeps each cave's plan in the browser. Each has its own key, so that no tab's save, and no
// damage, can touch another cave's.
import ./carve { carve }
import ./levels { Level }
import ./plan { read_plan, write_plan }
import ./rig { Rig }

// A plan that the browser wouldn't store. It stands in for the text that was there at the time,
// until another tab stores a later one.
data Unstored { text: Text, in_place_of: Text? }

var unstored = Map<Text, Unstored>()

fn key_of(level: Level) -> Text { "plan/{level.name}" }

pub fn keep(level: Level, rig: Rig) {
  (key, text) = (key_of(level), write_plan(rig))
  if Storage.set(:local, key, text) {
    _ = @unstored.swap_remove(key)
  } else {
    @unstored[key] = Unstored { text, in_place_of: Storage.get(:local, key) }
  }
}

pub fn open(level: Level) -> Rig {
  var text = Storage.get(:local, key_of(level))
  if @unstored.get(key_of(level)) is some(held) and held.in_place_of == text { text = held.text }
  read_plan(text else "", Frozen.of(carve(level.sketch)), level.ties)
}
