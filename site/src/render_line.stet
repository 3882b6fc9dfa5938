// Renders the line as it's laid, and as it's found afterward.
import browser
import ./dive { Dive }
import ./laying { Laying }
import ./pen {
  Pen, glow, ink, ink_dashed, trace_between, trace_circle, trace_outlines, trace_segments,
}
import ./render_diver { in_lamplight, render_diver, render_lamp }
import ./render_plan { line_color, render_tie }
import ./vector { Vector }

const alarm_color = "#ff5d47"

// The silt hangs back by this many stops, so that the line can be seen to pull taut.
const silt_lag = 8

pub fn render_swim_in(pen: Pen, dive: Dive, seconds: F64) {
  laying = dive.laying
  pen.save()
  trace_outlines(pen, dive.cave.shores)
  pen.clip()
  render_silt(pen, laying, seconds)
  render_lamp(pen, dive.pose)
  pen.restore()

  for stop in laying.stops[laying.done..] {
    if stop.knob is some(knob) {
      trace_circle(pen, Vector.at(knob), 28.0)
      ink_dashed(pen, line_color, 6.0, 8.0, 14.0)
    }
  }

  render_line(pen, laying)
  render_diver(pen, dive.pose, in_lamplight, seconds)
}

// Each cloud swells and thickens as the diver leaves it behind.
fn render_silt(pen: Pen, laying: Laying, seconds: F64) {
  for index in 0..max(laying.done - silt_lag, 0) by 6 {
    growth = min(F64(laying.done - silt_lag - index) / 45.0, 1.0)
    drift = Vector.heading(F64(index) * 2.4 + seconds * 0.5) * (60.0 * growth)
    glow(
      pen,
      Vector.at(laying.stops[index].at) + drift,
      70.0 + 190.0 * growth,
      "38 30 20",
      0.85 * growth.sqrt(),
    )
  }
}

pub fn render_line(pen: Pen, laying: Laying) {
  trace_segments(pen, laying.line.legs)
  ink(pen, "rgb(0 0 0 / 0.55)", 15.0)
  ink(pen, line_color, 8.0)
  for tie in laying.tie_points { render_tie(pen, Vector.at(tie)) }
}

// Shows where the line of a failed dive lay, and where the diver lost it.
pub fn render_snag(pen: Pen, dive: Dive) {
  trace_segments(pen, dive.laying.line.legs)
  ink(pen, "rgb(0 0 0 / 0.4)", 13.0)
  ink(pen, "#ffb08a", 6.0)

  at = Vector.at(dive.hand())
  glow(pen, at, 150.0, "255 70 50", 0.6)
  for (color, width) in [("#1c0705", 24.0), (alarm_color, 13.0)] {
    for arm in [Vector { x: 26.0, y: 26.0 }, Vector { x: 26.0, y: -26.0 }] {
      trace_between(pen, at - arm, at + arm)
      ink(pen, color, width)
    }
  }
}
