// The bar under the map.
import icons { Icon }
import ./diving
import ./game
import ./words

live message = if diving.dive is some(dive) {
  words.while_diving(dive)
} else {
  words.while_rigging(game.rig, game.notice, diving.snag)
}

pub view Controls() {
  <footer>
    <Ties/>
    <p role="status" class.warning={game.notice is not none}>{@message}</p>
    <div class="buttons">
      <button class="ghost" disabled={not game.can_undo} on.click={game.take_back()}>
        <Icon name={icons.undo_2}/><span>"Undo"</span>
      </button>
      <button class="ghost" disabled={not game.can_clear} on.click={game.clear()}>
        <Icon name={icons.eraser}/><span>"Clear"</span>
      </button>
      <MainButton/>
    </div>
  </footer>
}

// This is one button whose job changes, so that it keeps the focus all through a dive. A double
// click counts once, or it would start a dive and skip it.
view MainButton() {
  <button
    class="main"
    class.primary={game.is_rigging}
    disabled={not game.rig.is_complete()}
    on.click={if event.click_count < 2 { game.go_on() }}
  >
    if game.is_rigging { "Dive" } else if diving.is_under_way { "Skip" } else { "Rig it again" }
  </button>
}

view Ties() {
  <div class="ties">
    <div>
      <span class="loops" aria-hidden="true">
        for number in 0..game.rig.starting_ties {
          <span class.spent={number >= game.rig.ties_left}></span>
        }
      </span>
      <span class="par" tabindex="0" data-tip="The fewest ties that are known to work">
        {words.about_par(game.par)}
      </span>
    </div>
    <span class="tally">
      "{game.rig.ties_left.with_noun("tie", "ties")} left, {game.rig.ties.size} placed"
    </span>
  </div>
}
