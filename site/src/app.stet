// A puzzle in which the player lays a guideline through a flooded cave, and follows it out blind.
import widgets/shortcuts
import widgets/tooltips
import ./controls { Controls }
import ./game
import ./help { HelpButton }
import ./keys
import ./picker { Picker }
import ./sound { SoundButton }
import ./stage { Stage }

view Page() {
  var listener = shortcuts.Listener()

  <main
    class="dark game"
    on.keydown={if @listener.press(event, keys.commands) is some(id) { keys.run(id) }}
  >
    <header>
      <hgroup>
        <h1>"The Line Leads Out"</h1>
        <h2>{game.level.name}</h2>
      </hgroup>
      <p class="advice">{game.level.advice}</p>
      <Picker/>
      <div class="tools"><SoundButton/><HelpButton/></div>
    </header>
    <div class="frame"><Stage/></div>
    <Controls/>
    <tooltips.Tooltips/>
  </main>
}
