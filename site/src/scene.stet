// Keeps the canvas showing the game.
import browser
import math { pi }
import ./camera { Camera }
import ./cave { Cave }
import ./dive { Dive }
import ./diving
import ./editing
import ./game
import ./pen { Pen, aim }
import ./render_cave { render_bedrock, render_cave }
import ./render_dark { render_dark }
import ./render_diver { in_lamplight, render_diver }
import ./render_gesture { render_gesture }
import ./render_line { render_line, render_snag, render_swim_in }
import ./render_plan { render_plan, render_route }
import ./rigging
import ./vector { Vector }

const closest_zoom = 2.2

// The cave is slow to render, so that's done once, onto a canvas that's kept out of sight.
data Backdrop { canvas: HTMLCanvasElement, cave: Frozen<Cave>, camera: Camera }

var backdrop: Backdrop? = none

// The view of the whole map, at the canvas's present size.
pub live overview = @backdrop?.camera else Camera { width: 16.0, height: 9.0 }

pub fn keep_rendered(canvas: HTMLCanvasElement) {
  pen = canvas.get_context("2d") else return
  var now = 0.0
  loop {
    render(pen, fit(canvas), now / 1000.0)
    now = await Window.next_frame()
  }
}

// Gives the canvas a pixel for each of the screen's, up to a limit that keeps frames quick.
fn fit(canvas: HTMLCanvasElement) -> Camera {
  sharpness = min(window.device_pixel_ratio, 2.0)
  width = (F64(canvas.client_width) * sharpness).to_int_clamped(1, 8000)
  height = (F64(canvas.client_height) * sharpness).to_int_clamped(1, 8000)
  if canvas.width != width or canvas.height != height {
    canvas.width = width
    canvas.height = height
  }

  Camera { width: F64(width), height: F64(height) }
}

fn render(pen: Pen, whole_map: Camera, seconds: F64) {
  darkness = diving.dive.map(dive => dive.darkness()) else 0.0
  camera = diving.dive.map(dive => closing_in(whole_map, dive.pose.body, darkness)) else whole_map
  aim(pen, camera)
  if darkness < 1.0 {
    render_backdrop(pen, whole_map)
    if diving.dive is some(dive) {
      render_lit_dive(pen, dive, seconds)
    } else if game.mode is :editing(_) {
      render_route(pen, rigging.rig)
      if editing.gesture is some(gesture) { render_gesture(pen, gesture, editing.width) }
    } else {
      render_rigging(pen, seconds)
    }
  }

  if darkness > 0.0 and diving.dive is some(dive) {
    pen.global_alpha = darkness
    render_dark(pen, dive, seconds)
    pen.global_alpha = 1.0
  }
}

// The camera closes in on the diver as it gets dark.
fn closing_in(camera: Camera, diver: Vector, darkness: F64) -> Camera {
  if Window.matches_media("(prefers-reduced-motion: reduce)") { return camera }

  // Moving the focus in step with the view's width keeps the map's edges out of sight for longest.
  width = 1.0 - darkness * (1.0 - 1.0 / closest_zoom)
  Camera { ..camera, focus: camera.focus.toward(diver, darkness), zoom: 1.0 / width }
}

fn render_rigging(pen: Pen, seconds: F64) {
  if diving.snag is some(snag) { render_snag(pen, snag) }
  render_plan(pen, rigging.rig, seconds)
}

fn render_lit_dive(pen: Pen, dive: Dive, seconds: F64) {
  if dive.phase is :swimming_in | :silting {
    render_swim_in(pen, dive, seconds)
  } else if dive.is_out() {
    render_line(pen, dive.laying)
    render_diver(pen, dive.pose, in_lamplight, seconds * 0.3)
  } else {
    render_snag(pen, dive)
  }
}

// The backdrop is in the pixels of the view of the whole map, so this undoes that view's transform.
fn render_backdrop(pen: Pen, whole_map: Camera) {
  render_bedrock(pen)
  pen.save()
  pen.translate(whole_map.focus.x, whole_map.focus.y)
  pen.scale(1.0 / whole_map.scale(), 1.0 / whole_map.scale())
  if whole_map.is_turned() { pen.rotate(-pi / 2.0) }
  pen.draw_image(backdrop_for(pen, whole_map), -whole_map.width / 2.0, -whole_map.height / 2.0)
  pen.restore()
}

fn backdrop_for(pen: Pen, camera: Camera) -> HTMLCanvasElement {
  if @backdrop is some(kept) and kept.camera == camera and kept.cave == rigging.rig.cave {
    return kept.canvas
  }

  canvas = document.create_element("canvas")
  canvas.width = pen.canvas.width
  canvas.height = pen.canvas.height
  if canvas.get_context("2d") is some(hidden_pen) {
    aim(hidden_pen, camera)
    render_cave(hidden_pen, rigging.rig.cave)
  }

  @backdrop = Backdrop { canvas, cave: rigging.rig.cave, camera }
  canvas
}
