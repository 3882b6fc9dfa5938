// Gives out links, and opens them. The cave is in the address's fragment, which no server is sent.
import browser
import icons { Icon }
import router
import widgets/dialog
import ./double_press
import ./game
import ./kept_caves { Entry }
import ./link { id_of_link, read_link, write_link }
import ./notice
import ./opened

// A link is taken off the address, so that a reload doesn't open it again.
task open_links {
  restart on router.fragment()

  text = router.fragment()
  if text.is_empty() { return }
  if read_link(text) is some(own) {
    game.receive(Entry { id: id_of_link(text), own })
  } else {
    notice.show(:bad_link)
  }

  router.replace("/")
}

pub view ShareButton(...button) {
  var link: Text? = none

  fn share() {
    text = write_link(opened.entry?.own else return) else return
    @link = "{window.location.origin}{window.location.pathname}#{text}"
  }

  <button ... disabled={opened.par is none} on.click={share()}>
    <Icon name={icons.share_2}/><span>"Share"</span>
  </button>
  if @link is some(address) { <ShareDialog address={address} on.close={@link = none}/> }
}

view ShareDialog(address: Str, on.close) {
  var outcome = ""

  action copy_link() {
    skip if running

    is_copied = await Clipboard.write(address)
    @outcome = if is_copied {
      "Copied."
    } else {
      "This browser wouldn't copy it. Copy it from the field."
    }
  }

  <dialog.Dialog
    class="sheet"
    aria-label="Share this cave"
    on.close={on.close()}
    on.click={double_press.note_click(event)}
  >
    <h2>"Share this cave"</h2>
    <p>
      "The link holds the whole cave, and the best dive as proof of its par. Nobody is shown that dive."
    </p>
    <label>"Link"<input readonly value={address}/></label>
    <footer>
      <small role="status">{@outcome}</small>
      <button on.click={on.close()}>"Close"</button>
      <button class="primary" autofocus on.click={copy_link()}>"Copy link"</button>
    </footer>
  </dialog.Dialog>
}
