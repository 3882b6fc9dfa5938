// The bar under the map.
import icons { Icon }
import ./diving
import ./editing
import ./game { Mode }
import ./notice
import ./opened
import ./rigging
import ./sharing { ShareButton }
import ./words

// A link can be opened at any time, even in a dive.
live message = if notice.latest == :bad_link {
  words.about(:bad_link)
} else if diving.dive is some(dive) {
  words.while_diving(dive)
} else if game.mode is :editing(entry) {
  words.while_editing(entry.own, notice.latest, editing.tool)
} else {
  words.while_rigging(rigging.rig, notice.latest, diving.snag)
}

pub view Controls() {
  <footer>
    <Tally/>
    <p role="status" class.warning={notice.latest is not none or opened.is_unfit}>
      <span>{@message}</span>
    </p>
    <div class="buttons">
      <button class="ghost" disabled={not game.can_undo} on.click={game.undo()}>
        <Icon name={icons.undo_2}/><span>"Undo"</span>
      </button>
      if game.mode is :editing(_) {
        <ShareButton class="ghost"/>
      } else {
        <button
          class="ghost"
          disabled={not (game.is_rigging and rigging.can_clear)}
          on.click={rigging.clear()}
        >
          <Icon name={icons.eraser}/><span>"Clear"</span>
        </button>
      }
      <MainButton/>
    </div>
  </footer>
}

// This is one button whose job changes, so that it keeps the focus all through a dive. A double
// click counts once, or it would start a dive and skip it.
view MainButton() {
  <button
    class="main"
    class.primary={diving.dive is none}
    disabled={not game.can_go_on}
    on.click={if event.click_count < 2 { game.go_on() }}
  >
    {main_label(game.mode)}
  </button>
}

table main_label(mode: Mode) -> Str {
  :editing(_) => "Try it"
  :rigging    => "Dive"
  :diving     => "Skip"
  :surfaced   => "Rig it again"
}

view Tally() {
  <div class="ties">
    <div>
      <span class="loops" aria-hidden="true">
        for number in 0..rigging.rig.starting_ties {
          <span class.spent={number >= rigging.rig.ties_left}></span>
        }
      </span>
      <span class="par" tabindex="0" data-tip="The fewest ties that are known to work">
        {words.about_par(opened.par)}
      </span>
    </div>
    <span class="tally">
      "{rigging.rig.ties_left.with_noun("tie", "ties")} left, {rigging.rig.tied_knobs.size} placed"
    </span>
  </div>
}
