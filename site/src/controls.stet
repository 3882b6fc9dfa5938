// The bar under the map.
import icons { Icon }
import ./game
import ./words

pub view Controls() {
  <footer>
    <Ties/>
    <p role="status" class.warning={game.notice is not none}>
      {words.while_rigging(game.rig, game.notice)}
    </p>
    <div class="buttons">
      <button class="ghost" disabled={not game.can_undo} on.click={game.take_back()}>
        <Icon name={icons.undo_2}/>"Undo"
      </button>
      <button class="ghost" disabled={not game.has_route} on.click={game.clear()}>
        <Icon name={icons.eraser}/>"Clear"
      </button>
    </div>
  </footer>
}

view Ties() {
  <div class="ties">
    <span class="loops" aria-hidden="true">
      for number in 0..game.rig.starting_ties {
        <span class.spent={number >= game.rig.ties_left}></span>
      }
    </span>
    <span class="tally">
      "{game.rig.ties_left.with_noun("tie", "ties")} left, {game.rig.ties.size} placed"
    </span>
  </div>
}
