// Plays the sounds of a dive, unless the player has turned them off.
import browser
import icons { Icon }
import storage
import ./dive { Phase }
import ./diving
import ./synth { Sound }

live is_wanted = storage.slot("sound", true)

// A browser allows sound only after a click or a key press, so this is made for the first one.
var audio: AudioContext? = none

live phase: Phase? = diving.dive?.phase
live ties_made = diving.dive?.laying.tie_points.size else 0
live is_feeling_a_tie = diving.dive is some(dive) and dive.phase == :groping and dive.is_at_tie()

fn play(sound: Sound) {
  if not @is_wanted.value or not Window.is_visible() { return }
  if @audio is none and window.supports("AudioContext") { @audio = AudioContext() }
  if @audio is some(context) { synth.make(context, sound) }
}

task breathe {
  run while diving.is_under_way and @phase != :stopped and @phase != :clearing

  loop {
    play(:breath)
    await sleep(3200ms)
  }
}

task hear_knots {
  run while @phase == :swimming_in and @ties_made > 0 or @is_feeling_a_tie
  restart on @ties_made

  play(:knot)
}

task hear_the_end {
  run while @phase == :stopped

  play(if diving.dive?.is_out() == true { :daylight } else { :heartbeat })
}

pub view SoundButton() {
  <button
    class="ghost icon"
    aria-label="Sound"
    data-tip="Sound"
    aria-pressed={@is_wanted.value}
    on.click={@is_wanted.set(not @is_wanted.value)}
  >
    <Icon name={if @is_wanted.value { icons.volume_2 } else { icons.volume_x }}/>
  </button>
}
