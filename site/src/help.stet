// How to play.
import icons { Icon }
import widgets/dialog
import widgets/shortcuts
import ./double_press
import ./keys

pub view HelpButton() {
  var is_open = false

  <button
    class="ghost icon"
    aria-label="How to play"
    data-tip="How to play"
    on.click={@is_open = true}
  >
    <Icon name={icons.circle_help}/>
  </button>
  if @is_open { <Help on.close={@is_open = false}/> }
}

view Help(on.close) {
  <dialog.Dialog
    class="help"
    aria-label="How to play"
    on.close={on.close()}
    on.click={double_press.note_click(event)}
  >
    <h2 tabindex="-1" autofocus>"How to play"</h2>
    <p>
      "The way in is clear, but the way out will be black with silt. Lay a line that you can follow blind."
    </p>
    <ol>
      <li><b>"Draw a route"</b>" to the chamber. Drag from any point on it to redraw."</li>
      <li><b>"Press knobs"</b>" beside it to tie the line there. Between ties it pulls taut."</li>
      <li>
        <b>"Dive."</b>
        " You get out only if you can swim all the way with a hand on the line. It may graze a slot, but if it cuts across one, you can't follow."
      </li>
    </ol>
    <p>"To make a cave of your own, and share it by a link, open "<b>"My caves"</b>"."</p>
    <ul class="legend">
      <li class="water">"Open water, where you swim"</li>
      <li class="rock">"Rock, which holds the line"</li>
      <li class="slot">"A slot: the line fits, you don't"</li>
      <li class="fringe">"Its edge, which an arm reaches"</li>
    </ul>
    <details>
      <summary>"Keys"</summary>
      <shortcuts.Sheet commands={keys.commands}/>
      <p>"Tab goes from knob to knob, and Enter ties one."</p>
    </details>
    <footer>
      <small>"This dive is fiction. Real cave diving takes training."</small>
      <button class="primary" on.click={on.close()}>"Got it"</button>
    </footer>
  </dialog.Dialog>
}
