// A puzzle in which the player lays a guideline through a flooded cave, and follows it out blind.
import widgets/dialog
import widgets/shortcuts
import widgets/tooltips
import ./controls { Controls }
import ./game
import ./help { HelpButton }
import ./keys
import ./my_caves { DoneMark, MyCavesButton }
import ./picker { Picker }
import ./sound { SoundButton }
import ./stage { Stage }
import ./words

view Page() {
  var listener = shortcuts.Listener()

  <main
    class="dark game"
    on.keydown={if @listener.press(event, keys.commands) is some(id) { keys.run(id) }}
  >
    <header>
      <hgroup>
        <h1>"The Line Leads Out"</h1>
        <div class="name">
          <h2>{game.name}</h2>
          <DoneMark best={game.best} par={game.par}/>
        </div>
      </hgroup>
      if game.level is some(level) { <p class="advice">{level.advice}</p> }
      if game.entry is some(entry) { <p class="advice">{words.about_entry(entry)}</p> }
      <Picker/>
      <div class="tools"><MyCavesButton/><SoundButton/><HelpButton/></div>
    </header>
    <div class="frame"><Stage/></div>
    <Controls/>
    <dialog.ConfirmDialog/>
    <tooltips.Tooltips/>
  </main>
}
