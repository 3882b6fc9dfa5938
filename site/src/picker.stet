// The row of caves to choose from.
import ./game
import ./kept_levels
import ./levels { levels }
import ./logbook { Standing }
import ./opened

table described(standing: Standing) -> Str {
  :not_done => ""
  :out      => ", done"
  :at_par   => ", done at par"
}

pub view Picker() {
  <nav class="caves" aria-label="Caves">
    for number, level in levels key number {
      standing = kept_levels.standing_in(level)
      <button
        class="plain standing-{standing.name}"
        data-tip="{level.name}{described(standing)}"
        aria-label="{level.name}{described(standing)}"
        aria-current={number == opened.level_number}
        on.click={game.enter(number)}
      >
        "{number + 1}"
      </button>
    }
  </nav>
}
