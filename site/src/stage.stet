// The map, and all that lies over it.
import page
import ./camera { Camera }
import ./carve { map_height, map_width }
import ./diving
import ./editing
import ./game
import ./geometry { Point }
import ./label { label_for_chamber }
import ./opened
import ./own_cave { OwnCave }
import ./pressing { KnobRing, MapCanvas }
import ./result { Result }
import ./rigging
import ./vector { Vector }
import ./words

pub view Stage() {
  <div
    class="stage"
    class.diving={diving.dive is not none}
    on.pointerover={pressing.aim(event)}
    on.pointermove={pressing.aim(event)}
  >
    <MapCanvas role="img" aria-label="Map of {opened.name}"/>
    <Pin at={rigging.rig.cave.entrance}><span class="place">"Entrance"</span></Pin>
    <ChamberLabel/>
    for i, sign in opened.level?.signs else [] key i {
      <Pin at={sign.at}>
        <span class="place sign" class.over-knob={sign.is_of_knob}>{sign.text}</span>
      </Pin>
    }
    if diving.dive is some(dive) and dive.phase is :groping | :stopped {
      <p class="to-go"><b>{words.meters(dive.meters_from_entrance())}</b>" to daylight"</p>
    }
    if diving.dive is some(dive) and dive.phase == :over {
      <Result ties={dive.laying.tie_points.size}/>
    }
    if game.mode is :editing(entry) { <EditingMarks own={entry.own}/> } else { <KnobsToTie/> }
  </div>
}

// The label keeps its size in pixels, so how much of the map it covers depends on the screen.
view ChamberLabel() {
  var half = Vector {}
  live cave = rigging.rig.cave
  live label = label_for_chamber(@cave, @half)
  live has_line = rigging.rig.route.size > 1 or diving.snag is not none

  task measure {
    await page.watch_rect(".stage", found => {
      (some(stage), some(box)) = (found, page.rect(".chamber")) else return
      camera = Camera { width: stage.width, height: stage.height }
      size = camera.direction_on_map(Vector { x: box.width, y: box.height }) / camera.scale()
      @half = Vector { x: size.x.abs(), y: size.y.abs() } / 2.0
    })
  }

  <Pin at={@label.at}>
    <span class="place chamber" class.in-the-way={@has_line and not @label.is_on_rock}>
      "Chamber"
    </span>
  </Pin>
}

view KnobsToTie() {
  for number, knob in rigging.rig.cave.knobs key number {
    <Pin at={knob.at}>
      <KnobRing
        number={number}
        can_draw={true}
        aria-label="Knob {number + 1}"
        hidden={not game.is_rigging}
        aria-pressed={rigging.rig.tied_knobs.has(number)}
        on.press={rigging.toggle_tie(value)}
      />
    </Pin>
  }
}

// Only the knob tool puts rings over the knobs, so that a brush can paint right up to them.
view EditingMarks(own: OwnCave) {
  if own.fault is some(fault) {
    <Pin at={fault.at}><span class="fault" role="img" aria-label="The fault is here"></span></Pin>
  }
  if editing.tool == :knob {
    for number, hint in own.layout.knobs key "{hint.x} {hint.y}" {
      <Pin at={own.cave.knobs[number].at}>
        <KnobRing
          number={number}
          can_draw={false}
          class="remove"
          aria-label="Remove Knob {number + 1}"
          on.press={editing.remove_knob(own.layout.knobs[value])}
        />
      </Pin>
    }
  }
}

// Puts its children over a place on the map. The style sheet knows which way the map is turned.
view Pin(at: Point, children: view()) {
  <div
    class="pin"
    style.--east="{100.0 * F64(at.x) / map_width}%"
    style.--south="{100.0 * F64(at.y) / map_height}%"
  >
    children()
  </div>
}
