// The map, and all that lies over it.
import browser
import page
import ./camera { Camera }
import ./carve { map_height, map_width }
import ./diving
import ./double_press { pixel_under }
import ./editing
import ./game
import ./geometry { Point }
import ./label { label_for_chamber }
import ./opened
import ./own_cave { OwnCave }
import ./result { Result }
import ./rigging
import ./scene
import ./toolbar { take_typed_name }
import ./vector { Vector }
import ./words

// The knob that a press on a ring is for, until its click. A finger's click goes to whatever is
// there once it has lifted, which may be a knob that it has just added.
var pressed_knob: Int? = none

// Rings can overlap, so the one that lights up is the one that a press would get.
var pointer_at = Point { x: 0, y: 0 }
live nearest_knob = rigging.rig.cave.nearest_knob(@pointer_at)

pub view Stage() {
  <div
    class="stage"
    class.diving={diving.dive is not none}
    on.pointerover={@pointer_at = place_of(event)}
    on.pointermove={@pointer_at = place_of(event)}
  >
    <canvas
      role="img"
      aria-label="Map of {opened.name}"
      on.pointerdown={
        take_typed_name()
        @pressed_knob = none
        if is_press(event) { game.point(event.id, :down(place_of(event))) }
      }
      on.mousedown={if double_press.is_second(event) { game.point(event.id, :mistaken) }}
      on.pointermove={game.point(event.id, :moved(place_of(event)))}
      on.pointerup={game.point(event.id, :lifted)}
      on.pointercancel={game.point(event.id, :lifted)}
      on.mount={await scene.keep_rendered(element)}
    ></canvas>
    <Pin at={rigging.rig.cave.entrance}><span class="place">"Entrance"</span></Pin>
    <ChamberLabel/>
    for i, sign in opened.level?.signs else [] key i {
      <Pin at={sign.at}>
        <span class="place sign" class.over-knob={sign.is_of_knob}>{sign.text}</span>
      </Pin>
    }
    if diving.dive is some(dive) and dive.phase is :groping | :stopped {
      <p class="to-go"><b>{words.meters(dive.meters_from_entrance())}</b>" to daylight"</p>
    }
    if diving.dive is some(dive) and dive.phase == :over {
      <Result ties={dive.laying.tie_points.size}/>
    }
    for number, knob in rigging.rig.cave.knobs key number {
      <Pin at={knob.at}>
        <KnobButton
          number={number}
          aria-label="Knob {number + 1}"
          hidden={not game.is_rigging}
          aria-pressed={rigging.rig.tied_knobs.has(number)}
          on.press={rigging.toggle_tie(value)}
        />
      </Pin>
    }
    if game.mode is :editing(entry) { <EditingMarks own={entry.own}/> }
  </div>
}

// The label keeps its size in pixels, so how much of the map it covers depends on the screen.
view ChamberLabel() {
  var half = Vector {}
  live cave = rigging.rig.cave
  live label = label_for_chamber(@cave, @half)
  live has_line = rigging.rig.route.size > 1 or diving.snag is not none

  task measure {
    await page.watch_rect(".stage", found => {
      (some(stage), some(box)) = (found, page.rect(".chamber")) else return
      camera = Camera { width: stage.width, height: stage.height }
      size = camera.direction_on_map(Vector { x: box.width, y: box.height }) / camera.scale()
      @half = Vector { x: size.x.abs(), y: size.y.abs() } / 2.0
    })
  }

  <Pin at={@label.at}>
    <span class="place chamber" class.in-the-way={@has_line and not @label.is_on_rock}>
      "Chamber"
    </span>
  </Pin>
}

// Only the knob tool puts buttons over the knobs, so that a brush can paint right up to them.
view EditingMarks(own: OwnCave) {
  if own.fault is some(fault) {
    <Pin at={fault.at}><span class="fault" role="img" aria-label="The fault is here"></span></Pin>
  }
  if editing.tool == :knob {
    for number, hint in own.layout.knobs key "{hint.x} {hint.y}" {
      <Pin at={own.cave.knobs[number].at}>
        <KnobButton
          number={number}
          class="remove"
          aria-label="Remove Knob {number + 1}"
          on.press={editing.remove_knob(own.layout.knobs[value])}
        />
      </Pin>
    }
  }
}

// The button can lie over the route. So a press that moves by half its width becomes a drag on the
// map, from where it began, and leaves the knob alone. In the editor, that drag does nothing.
view KnobButton(number: Int, on.press: Int, ...button) {
  var pressed_at: Vector? = none

  fn press(event: PointerEvent) {
    take_typed_name()
    if not is_press(event) { return drop_press() }
    @pressed_at = pixel_under(event)
    @pressed_knob = rigging.rig.cave.nearest_knob(place_of(event))
  }

  fn drop_press() {
    @pressed_at = none
    @pressed_knob = none
  }

  fn follow(event: PointerEvent) {
    if @pressed_at is some(start) and (pixel_under(event) - start).length() > event.width / 2.0 {
      if game.is_rigging { rigging.begin_drag(event.id, place_at(start)) }
      drop_press()
    }

    rigging.move_drag(event.id, place_of(event))
  }

  fn let_go(event: PointerEvent) {
    @pressed_at = none
    rigging.lift(event.id)
  }

  fn click(event: PointerEvent) {
    // A key's click has no count, and doesn't come from a press.
    knob = if event.click_count == 0 { number } else { @pressed_knob.take() else return }

    // The ring that was hit may lie on top of that knob's own.
    ring = document.query_selector_all(".knob:not([hidden])")[knob]
    ring.focus()
    double_press.note_click_for(ring, event)
    on.press(knob)
  }

  <button
    ...
    class="plain knob"
    class.nearest={@nearest_knob == number}
    on.pointerdown={press(event)}
    on.mousedown={if double_press.is_second(event) { drop_press() }}
    on.pointermove={follow(event)}
    on.pointerup={let_go(event)}
    on.pointercancel={let_go(event)}
    on.click={click(event)}
  ></button>
}

fn is_press(event: PointerEvent) -> Bool { event.button == 0 and not double_press.is_second(event) }

fn place_of(event: PointerEvent) -> Point { place_at(pixel_under(event)) }

// The place on the map that's under a pixel of the window.
fn place_at(pixel: Vector) -> Point {
  box = page.rect(".stage") else panic("the stage is always drawn")
  camera = Camera { width: box.width, height: box.height }
  camera.place_on_map(pixel - Vector { x: box.x, y: box.y }).rounded()
}

// Puts its children over a place on the map. The style sheet knows which way the map is turned.
view Pin(at: Point, children: view()) {
  <div
    class="pin"
    style.--east="{100.0 * F64(at.x) / map_width}%"
    style.--south="{100.0 * F64(at.y) / map_height}%"
  >
    children()
  </div>
}
