// A puzzle in which the player lays a guideline through a flooded cave, and follows it out blind.
import notices { Notices }
import widgets/dialog
import widgets/shortcuts
import widgets/tooltips
import ./controls { Controls }
import ./game
import ./help { HelpButton }
import ./keys
import ./my_caves { DoneMark, MyCavesButton }
import ./opened
import ./picker { Picker }
import ./sound { SoundButton }
import ./stage { Stage }
import ./toolbar { NameField, OwnBar, Toolbar }

view Page() {
  var listener = shortcuts.Listener()

  <main
    class="dark game"
    class.editing={game.is_editing}
    on.keydown={if @listener.press(event, keys.active) is some(id) { keys.run(id) }}
  >
    <header>
      <Notices status class="notices"/>
      <Notices class="notices"/>
      <hgroup>
        <h1>"The Line Leads Out"</h1>
        <div class="name">
          if game.is_editing and opened.entry is some(entry) {
            <NameField entry={entry}/>
          } else {
            <h2>{opened.name}</h2>
          }
          <DoneMark best={opened.best} par={opened.par}/>
        </div>
      </hgroup>
      if opened.level is some(level) { <p class="advice">{level.advice}</p> }
      if not game.is_editing and opened.entry is some(entry) { <OwnBar entry={entry}/> }
      <Picker/>
      <div class="tools"><MyCavesButton/><SoundButton/><HelpButton/></div>
      if game.is_editing and opened.entry is some(entry) { <Toolbar entry={entry}/> }
    </header>
    <div class="frame"><Stage/></div>
    <Controls/>
    <dialog.ConfirmDialog/>
    <tooltips.Tooltips/>
  </main>
}
