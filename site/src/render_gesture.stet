// Renders what a drag in the editor will do once it ends.
import browser
import ./carve { Ground, Width }
import ./cave { diver_radius }
import ./editing { Gesture }
import ./pen { Pen, ink, trace_circle, trace_points }
import ./vector { Vector }

table color_of(ground: Ground) -> Str {
  :water => "rgb(24 130 158 / 0.85)"
  :slot  => "rgb(122 54 38 / 0.85)"
  :rock  => "rgb(58 62 66 / 0.9)"
}

pub fn render_gesture(pen: Pen, gesture: Gesture, width: Width) {
  var radius = F64(diver_radius)
  if gesture.tool is :brush(ground) {
    radius = 50.0 * F64(width)
    trace_points(pen, gesture.dabs + gesture.dabs[max(gesture.dabs.size - 1, 0)..])
    ink(pen, color_of(ground), 2.0 * radius)
  }

  trace_circle(pen, Vector.at(gesture.at), radius)
  ink(pen, "#ffffff", 6.0)
}
