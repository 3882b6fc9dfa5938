// Small helpers for drawing on a canvas, in the cave's own centimeters.
import browser
import math { pi, tau }
import ./camera { Camera }
import ./geometry { Point, Segment }
import ./rock { Outline }
import ./vector { Vector }

pub type Pen = CanvasRenderingContext2D

// Sets the pen up to draw on the map as a camera sees it.
pub fn aim(pen: Pen, camera: Camera) {
  pen.reset_transform()
  pen.translate(camera.width / 2.0, camera.height / 2.0)
  if camera.is_turned() { pen.rotate(pi / 2.0) }
  pen.scale(camera.scale(), camera.scale())
  pen.translate(-camera.focus.x, -camera.focus.y)
  pen.line_cap = :round
  pen.line_join = :round
}

pub fn trace_outlines(pen: Pen, outlines: [Outline]) {
  pen.begin_path()
  for outline in outlines {
    pen.move_to(outline[0].x, outline[0].y)
    for corner in outline[1..] { pen.line_to(corner.x, corner.y) }
    pen.close_path()
  }
}

pub fn trace_points(pen: Pen, points: [Point]) {
  pen.begin_path()
  for point in points { pen.line_to(point.x, point.y) }
}

pub fn trace_segments(pen: Pen, segments: [Segment]) {
  pen.begin_path()
  for segment in segments {
    pen.move_to(segment.from.x, segment.from.y)
    pen.line_to(segment.to.x, segment.to.y)
  }
}

pub fn trace_between(pen: Pen, from: Vector, to: Vector) {
  pen.begin_path()
  pen.move_to(from.x, from.y)
  pen.line_to(to.x, to.y)
}

pub fn trace_circle(pen: Pen, center: Vector, radius: F64) {
  pen.begin_path()
  pen.arc(center.x, center.y, radius, 0, tau)
}

pub fn ink(pen: Pen, color: Str, width: F64) {
  pen.stroke_style = color
  pen.line_width = width
  pen.stroke()
}

pub fn ink_dashed(pen: Pen, color: Str, width: F64, dash: F64, gap: F64) {
  pen.set_line_dash([dash, gap])
  ink(pen, color, width)
  pen.set_line_dash(List<F64>())
}

pub fn fill(pen: Pen, color: Str) {
  pen.fill_style = color
  pen.fill()
}

// Covers the whole canvas, wherever the camera is.
pub fn flood(pen: Pen, color: Str) {
  pen.save()
  pen.reset_transform()
  pen.fill_style = color
  pen.fill_rect(0, 0, pen.canvas.width, pen.canvas.height)
  pen.restore()
}

pub fn dot(pen: Pen, center: Vector, radius: F64, color: Str) {
  trace_circle(pen, center, radius)
  fill(pen, color)
}

// A patch of color that fades to nothing at its edge. `rgb` is three numbers, such as "255 200 0".
pub fn glow(pen: Pen, center: Vector, radius: F64, rgb: Str, opacity: F64) {
  fade = pen.create_radial_gradient(center.x, center.y, 0, center.x, center.y, radius)
  fade.add_color_stop(0, "rgb({rgb} / {opacity})")
  fade.add_color_stop(0.5, "rgb({rgb} / {opacity * 0.45})")
  fade.add_color_stop(1, "rgb({rgb} / 0)")
  pen.fill_style = fade
  trace_circle(pen, center, radius)
  pen.fill()
}
