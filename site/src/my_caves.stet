// The list of caves that the player has made or been sent.
import icons { Icon }
import storage
import widgets/dialog
import ./double_press
import ./game
import ./kept_caves { Row }
import ./layout { blank }
import ./opened
import ./words

var is_open = false

pub fn show() { @is_open = true }

pub view MyCavesButton() {
  <button class="ghost my-caves" aria-current={opened.entry is not none} on.click={show()}>
    <Icon name={icons.pickaxe}/><span>"My caves"</span>
  </button>
  if @is_open { <MyCaves on.close={@is_open = false}/> }
}

view MyCaves(on.close) {
  var rows = kept_caves.rows()
  var has_failed = false
  live other_tabs = storage.watch(kept_caves.prefix, on.outside_change: @rows = kept_caves.rows())

  // A dive can end, or a link be opened, while the list is open.
  task follow_the_game {
    restart on opened.best, opened.entry?.id

    @rows = kept_caves.rows()
  }

  fn open(row: Row) {
    if game.enter_own(row.id) { on.close() } else { @has_failed = true }
  }

  action delete(row: Row) {
    skip if running

    detail = "Its plan and its record will go too."
    if await dialog.confirm(
      "Delete {row.name}?",
      detail: detail,
      accept: "Delete",
      is_destructive: true,
    ) {
      game.delete(row.id)
      @rows = kept_caves.rows()
    }
  }

  <dialog.Dialog
    class="sheet"
    aria-label="My caves"
    on.close={on.close()}
    on.click={double_press.note_click(event)}
  >
    <h2 tabindex="-1" autofocus>"My caves"</h2>
    <div class="row">
      <button
        on.click={
          game.make(opened.name, opened.layout())
          on.close()
        }
      >
        <Icon name={icons.copy_plus}/>"Copy this cave"
      </button>
      <button
        on.click={
          game.make("New cave", blank)
          on.close()
        }
      >
        <Icon name={icons.plus}/>"Blank cave"
      </button>
    </div>
    if @has_failed {
      <p role="alert" class="warning">"That cave is damaged, and can't be opened."</p>
    }
    if @rows.is_empty() {
      <p class="muted">
        "There are none yet. The caves that you make, or open by a link, are kept here."
      </p>
    }
    <ul class="list entries" tabindex="-1">
      for row in @rows {
        <li>
          <button class="plain open" aria-current={opened.entry?.id == row.id} on.click={open(row)}>
            <b>{row.name}</b>
            <small>
              "{if row.is_received { "From a link" } else { "Made by you" }} · {words.about_par(row.par)}"
            </small>
          </button>
          <DoneMark best={row.best} par={row.par}/>
          <button class="ghost icon" aria-label="Delete {row.name}" on.click={delete(row)}>
            <Icon name={icons.trash_2}/>
          </button>
        </li>
      }
    </ul>
    <footer><button on.click={on.close()}>"Close"</button></footer>
  </dialog.Dialog>
}

// It's filled in for a dive at par, as the eight's marks are.
pub view DoneMark(best: Int?, par: Int?) {
  (some(ties), some(fewest)) = (best, par) else return

  <span class="done" class.at-par={ties <= fewest}>"Done"</span>
}
