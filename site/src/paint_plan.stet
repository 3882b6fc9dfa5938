// Paints what the player has planned.
import browser
import ./brush { Pen, dot, stroke, stroke_dashed, trace_circle, trace_points }
import ./cave { diver_radius }
import ./rig { Rig }
import ./vector { Vector }

pub fn paint_plan(pen: Pen, rig: Rig, seconds: F64) {
  trace_points(pen, rig.route)
  stroke(pen, "rgb(220 250 255 / 0.2)", F64(2 * diver_radius))
  stroke_dashed(pen, "#f2fdff", 9.0, 0.1, 24.0)
  if not rig.is_complete() { paint_handle(pen, Vector.at(rig.end()), seconds) }
}

// The end of the route is a ring as wide as the diver, and sends out ripples to catch the eye.
fn paint_handle(pen: Pen, at: Vector, seconds: F64) {
  ripple = (seconds / 1.6).floor_mod(1.0)
  trace_circle(pen, at, F64(diver_radius) + ripple * 70.0)
  stroke(pen, "rgb(255 255 255 / {0.8 * (1.0 - ripple)})", 5.0)
  trace_circle(pen, at, F64(diver_radius))
  stroke(pen, "#10222b", 13.0)
  stroke(pen, "#ffffff", 7.0)
  dot(pen, at, 9.0, "#ffffff")
}
