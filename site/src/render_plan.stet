// Renders what the player has planned.
import browser
import ./cave { diver_radius }
import ./pen { Pen, dot, glow, ink, ink_dashed, trace_circle, trace_points }
import ./rig { Rig }
import ./vector { Vector }

pub const line_color = "#ffd34d"

pub fn render_plan(pen: Pen, rig: Rig, seconds: F64) {
  render_route(pen, rig)
  if not rig.is_complete() { render_handle(pen, Vector.at(rig.end()), seconds) }
}

pub fn render_route(pen: Pen, rig: Rig) {
  trace_points(pen, rig.route)
  ink(pen, "rgb(220 250 255 / 0.2)", F64(2 * diver_radius))
  ink_dashed(pen, "#f2fdff", 9.0, 0.1, 24.0)
  for knob in rig.tied_knobs { render_detour(pen, rig, knob) }
}

fn render_detour(pen: Pen, rig: Rig, knob: Int) {
  turning = rig.turning_for(knob) else return
  trace_points(pen, [rig.route[turning], rig.cave.knobs[knob].at])
  ink_dashed(pen, line_color, 9.0, 0.1, 20.0)
  render_tie(pen, Vector.at(rig.cave.knobs[knob].at))
}

pub fn render_tie(pen: Pen, at: Vector) {
  glow(pen, at, 80.0, "255 211 77", 0.5)
  dot(pen, at, 19.0, line_color)
  trace_circle(pen, at, 19.0)
  ink(pen, "#3a2c05", 5.0)
  trace_circle(pen, at, 26.0)
  ink(pen, line_color, 8.0)
}

// The end of the route is a ring as wide as the diver, and sends out ripples to catch the eye.
fn render_handle(pen: Pen, at: Vector, seconds: F64) {
  ripple = (seconds / 1.6).floor_mod(1.0)
  trace_circle(pen, at, F64(diver_radius) + ripple * 70.0)
  ink(pen, "rgb(255 255 255 / {0.8 * (1.0 - ripple)})", 5.0)
  trace_circle(pen, at, F64(diver_radius))
  ink(pen, "#10222b", 13.0)
  ink(pen, "#ffffff", 7.0)
  dot(pen, at, 9.0, "#ffffff")
}
