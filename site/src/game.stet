// What the page knows, and the things that a player can do to it.
import ./carve { carve }
import ./levels { levels }
import ./rig { Rig }

pub var level_number = 0
pub var rig = new_rig(0)

pub live level = levels[@level_number]

fn new_rig(number: Int) -> Rig {
  Rig(Frozen.of(carve(levels[number].sketch)), levels[number].ties)
}
