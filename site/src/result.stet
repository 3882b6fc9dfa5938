// The card that greets a diver who has got out.
import icons { Icon }
import ./double_press
import ./game
import ./kept_levels
import ./levels { levels }
import ./my_caves
import ./opened
import ./words

pub view Result(ties: Int) {
  live is_last = opened.level_number == levels.size - 1
  live are_all_done = kept_levels.done_count == levels.size

  fn go_on_from(number: Int, event: PointerEvent) {
    double_press.note_click(event)
    game.enter(if @is_last { kept_levels.first_not_done() } else { number + 1 })
  }

  <section class="result" aria-label="Result">
    <div>
      <h3>"The line led out"</h3>
      if opened.par is some(par) { <p>{words.against_par(ties, par)}</p> }
      if @are_all_done and opened.entry is none {
        <p>"You're out of all {levels.size} caves, {kept_levels.at_par_count} of them at par."</p>
      }
    </div>
    if opened.level_number is some(number) {
      if not (@is_last and @are_all_done) {
        <button class="primary" on.click={go_on_from(number, event)}>
          "Next cave"<Icon name={icons.arrow_right}/>
        </button>
      }
    } else {
      <button class="primary" on.click={my_caves.show()}>
        "My caves"<Icon name={icons.arrow_right}/>
      </button>
    }
  </section>
}
