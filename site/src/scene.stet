// Keeps the canvas showing the game.
import browser
import ./brush { Pen, aim }
import ./camera { Camera }
import ./dive { Dive }
import ./diving
import ./game
import ./paint_cave { paint_cave }
import ./paint_diver { in_lamplight, paint_diver }
import ./paint_line { paint_line, paint_snag, paint_swim_in }
import ./paint_plan { paint_plan }

// The cave is slow to paint, so it's painted once, onto a canvas that's kept out of sight.
data Backdrop { canvas: HTMLCanvasElement, level_number: Int, camera: Camera }

var backdrop: Backdrop? = none

// The view of the whole map, at the canvas's present size.
pub live overview = @backdrop?.camera else Camera { width: 16.0, height: 9.0 }

pub fn keep_painted(canvas: HTMLCanvasElement) {
  pen = canvas.get_context("2d") else return
  var now = 0.0
  loop {
    paint(pen, fit(canvas), now / 1000.0)
    now = await Window.next_frame()
  }
}

// Gives the canvas a pixel for each of the screen's, up to a limit that keeps frames quick.
fn fit(canvas: HTMLCanvasElement) -> Camera {
  sharpness = min(window.device_pixel_ratio, 2.0)
  width = (F64(canvas.client_width) * sharpness).to_int_clamped(1, 8000)
  height = (F64(canvas.client_height) * sharpness).to_int_clamped(1, 8000)
  if canvas.width != width or canvas.height != height {
    canvas.width = width
    canvas.height = height
  }

  Camera { width: F64(width), height: F64(height) }
}

fn paint(pen: Pen, camera: Camera, seconds: F64) {
  pen.reset_transform()
  pen.draw_image(backdrop_for(pen, camera), 0, 0)
  aim(pen, camera)
  if diving.dive is some(dive) {
    paint_dive(pen, dive, seconds)
  } else {
    paint_rigging(pen, seconds)
  }
}

fn paint_rigging(pen: Pen, seconds: F64) {
  if diving.snag is some(snag) { paint_snag(pen, snag) }
  paint_plan(pen, game.rig, seconds)
}

fn paint_dive(pen: Pen, dive: Dive, seconds: F64) {
  if dive.phase == :swimming_in { return paint_swim_in(pen, dive, seconds) }
  paint_line(pen, dive.laying)
  paint_diver(pen, dive.pose, in_lamplight, seconds)
}

fn backdrop_for(pen: Pen, camera: Camera) -> HTMLCanvasElement {
  if @backdrop is some(kept) and (kept.level_number, kept.camera) == (game.level_number, camera) {
    return kept.canvas
  }

  canvas = document.create_element("canvas")
  canvas.width = pen.canvas.width
  canvas.height = pen.canvas.height
  if canvas.get_context("2d") is some(hidden_pen) {
    aim(hidden_pen, camera)
    paint_cave(hidden_pen, game.rig.cave)
  }

  @backdrop = Backdrop { canvas, level_number: game.level_number, camera }
  canvas
}
