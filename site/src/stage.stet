// The map, and all that lies over it.
import browser
import ./camera { Camera }
import ./carve { map_height, map_width }
import ./diving
import ./game
import ./geometry { Point }
import ./result { Result }
import ./scene
import ./vector { Vector }
import ./words

pub view Stage() {
  <div class="stage" class.diving={not game.is_rigging}>
    <canvas
      role="img"
      aria-label="Map of {game.level.name}"
      on.pointerdown={if event.button == 0 { game.begin_drag(event.id, place_of(event)) }}
      on.pointermove={game.move_drag(event.id, place_of(event))}
      on.pointerup={game.lift(event.id)}
      on.pointercancel={game.lift(event.id)}
      on.mount={await scene.keep_painted(element)}
    ></canvas>
    <Pin at={game.rig.cave.entrance}><span class="place">"Entrance"</span></Pin>
    <Pin at={game.rig.cave.chamber}><span class="place">"Chamber"</span></Pin>
    for i, sign in game.level.signs key i {
      <Pin at={sign.at}><span class="place sign">{sign.text}</span></Pin>
    }
    if diving.dive is some(dive) and dive.phase is :groping | :stopped {
      <p class="to-go"><b>{words.meters(dive.meters_from_entrance())}</b>" to daylight"</p>
    }
    if diving.dive is some(dive) and dive.phase == :over { <Result ties={dive.laying.ties.size}/> }
    for number, knob in game.rig.cave.knobs key number {
      <Pin at={knob.at}>
        <button
          class="plain knob"
          aria-label="Knob {number + 1}"
          hidden={not game.is_rigging}
          aria-pressed={game.rig.ties.has(number)}
          on.click={game.toggle_tie(number)}
        ></button>
      </Pin>
    }
  </div>
}

fn place_of(event: PointerEvent) -> Point {
  camera = Camera { width: event.width, height: event.height }
  camera.place_on_map(Vector { x: event.x, y: event.y }).rounded()
}

// Puts its children over a place on the map. The style sheet knows which way the map is turned.
view Pin(at: Point, children: view()) {
  <div
    class="pin"
    style.--east="{100.0 * F64(at.x) / map_width}%"
    style.--south="{100.0 * F64(at.y) / map_height}%"
  >
    children()
  </div>
}
