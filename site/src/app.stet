// A puzzle in which the player lays a guideline through a flooded cave, and follows it out blind.
import notices { Notices }
import widgets/dialog
import widgets/shortcuts
import widgets/tooltips
import ./controls { Controls }
import ./game
import ./help { HelpButton }
import ./keys
import ./levels { levels }
import ./my_caves { DoneMark, MyCavesButton }
import ./opened
import ./picker { Picker }
import ./sound { SoundButton }
import ./stage { Stage }
import ./toolbar { NameField, OwnBar, Toolbar }

view Page() {
  var listener = shortcuts.Listener()
  live is_editing = game.mode is :editing(_)

  <main
    class="dark game"
    class.editing={@is_editing}
    on.keydown={if @listener.press(event, keys.active) is some(id) { keys.run(id) }}
  >
    <header>
      <Notices status class="notices"/>
      <Notices class="notices"/>
      <hgroup>
        <h1>"The Line Leads Out"</h1>
        <div class="name">
          if game.mode is :editing(entry) {
            <NameField entry={entry}/>
          } else {
            <h2>{opened.name}</h2>
          }
          <DoneMark best={opened.best} par={opened.par}/>
        </div>
      </hgroup>
      if not @is_editing { <Advice/> }
      <Picker/>
      <div class="tools"><MyCavesButton/><SoundButton/><HelpButton/></div>
      if game.mode is :editing(entry) { <Toolbar entry={entry}/> }
    </header>
    <div class="frame"><Stage/></div>
    <Controls/>
    <dialog.ConfirmDialog/>
    <tooltips.Tooltips/>
  </main>
}

view Advice() {
  match opened.cave {
    :level(number) => <p class="advice">{levels[number].advice}</p>
    :own(entry) => <OwnBar entry={entry}/>
  }
}
