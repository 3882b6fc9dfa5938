// Renders the diver, as she's seen from above.
import browser
import math { tau }
import ./dive { Pose }
import ./pen { Pen, dot, fill, glow, ink, trace_between }
import ./vector { Vector }

pub data Suit { body: Str, tank: Str, trim: Str }

pub const in_lamplight = Suit { body: "#0a1218", tank: "#e8eef0", trim: "#ff8a3d" }

pub fn render_diver(pen: Pen, pose: Pose, suit: Suit, seconds: F64) {
  trace_between(pen, pose.body + Vector.heading(pose.heading) * 18.0, pose.hand)
  ink(pen, suit.body, 13.0)

  pen.save()
  pen.translate(pose.body.x, pose.body.y)
  pen.rotate(pose.heading)
  for side in [-1.0, 1.0] { render_leg(pen, suit, side, (seconds * 7.0).sin()) }
  oval(pen, Vector {}, 38.0, 26.0, suit.body)
  for side in [-1.0, 1.0] {
    trace_between(pen, Vector { x: -24.0, y: side * 10.0 }, Vector { x: 12.0, y: side * 10.0 })
    ink(pen, suit.tank, 15.0)
  }

  dot(pen, Vector { x: 42.0 }, 15.0, suit.body)
  dot(pen, Vector { x: 43.0 }, 11.0, suit.trim)
  pen.restore()
}

// Cave divers use a frog kick, in which both legs spread and close together.
fn render_leg(pen: Pen, suit: Suit, side: F64, kick: F64) {
  ankle = Vector { x: -62.0 + kick * 4.0, y: side * (17.0 + kick * 7.0) }
  trace_between(pen, Vector { x: -24.0, y: side * 10.0 }, ankle)
  ink(pen, suit.body, 17.0)
  oval(pen, ankle + Vector { x: -16.0, y: side * kick * 3.0 }, 20.0, 10.0, suit.trim)
}

fn oval(pen: Pen, center: Vector, half_length: F64, half_width: F64, color: Str) {
  pen.begin_path()
  pen.ellipse(center.x, center.y, half_length, half_width, 0, 0, tau)
  fill(pen, color)
}

pub fn render_lamp(pen: Pen, pose: Pose) {
  for step in 1..=3 {
    ahead = pose.body + Vector.heading(pose.heading) * (F64(step) * 85.0)
    glow(pen, ahead, 40.0 + F64(step) * 45.0, "255 250 215", 0.5 / F64(step))
  }
}
