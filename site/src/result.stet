// The card that greets a diver who has got out.
import icons { Icon }
import ./double_press
import ./game
import ./levels { levels }
import ./records
import ./words

pub view Result(ties: Int) {
  live is_last = game.level_number == levels.size - 1
  live are_all_done = records.done_count == levels.size

  fn go_to_next(event: PointerEvent) {
    double_press.note_click(event)
    game.enter(if @is_last { records.first_not_done() } else { game.level_number + 1 })
  }

  <section class="result" aria-label="Result">
    <div>
      <h3>"The line led out"</h3>
      <p>{words.against_par(ties, game.level.par)}</p>
      if @are_all_done {
        <p>"You're out of all {levels.size} caves, {records.at_par_count} of them at par."</p>
      }
    </div>
    if not (@is_last and @are_all_done) {
      <button class="primary" on.click={go_to_next(event)}>
        "Next cave"<Icon name={icons.arrow_right}/>
      </button>
    }
  </section>
}
