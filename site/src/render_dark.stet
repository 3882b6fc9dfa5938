// Renders the way back, on which there's nothing to see but what the diver feels.
import browser
import random
import ./dive { Dive }
import ./pen { Pen, dot, flood, glow, ink, trace_between, trace_circle }
import ./render_diver { Suit, render_diver }
import ./render_plan { render_tie }
import ./touch { Surface, Touch, touches }
import ./vector { Vector }

// She knows where her own body is, if only dimly.
const in_the_dark = Suit { body: "#2b3138", tank: "#454e57", trim: "#39414a" }

table color_of(surface: Surface) -> Str {
  :rock     => "205 220 228"
  :slot_lip => "255 122 92"
  :line     => "255 211 77"
}

pub fn render_dark(pen: Pen, dive: Dive, seconds: F64) {
  flood(pen, "#040303")
  render_motes(pen, dive.pose.body, seconds)
  if dive.phase is :stopped | :clearing { render_ending(pen, dive, seconds) }

  // She doesn't swim on until the silt has closed in, or once she has stopped.
  render_diver(
    pen,
    dive.pose,
    in_the_dark,
    if dive.phase == :groping { seconds * 0.6 } else { 0.0 },
  )
  felt = touches(dive)
  for touch in felt { render_touch(pen, touch) }
  for tie in dive.laying.tie_points { render_tie_if_felt(pen, Vector.at(tie), felt) }
  render_hand(pen, dive.pose.hand, seconds)
}

// Specks of silt drift past, which shows that she's moving.
fn render_motes(pen: Pen, body: Vector, seconds: F64) {
  var rng = random.new(3)
  for _ in 0..260 {
    drifted = Vector { x: rng.float(), y: rng.float() } * 1000.0
      + Vector.heading(rng.float() * 7.0) * (seconds * 9.0)
    offset = Vector {
      x: (drifted.x - body.x).floor_mod(1000.0) - 500.0,
      y: (drifted.y - body.y).floor_mod(1000.0) - 500.0,
    }

    dot(
      pen,
      body + offset,
      1.0 + rng.float() * 2.2,
      "rgb(150 120 80 / {max(0.5 - offset.length() / 1000.0, 0.0)})",
    )
  }
}

fn render_touch(pen: Pen, touch: Touch) {
  color = color_of(touch.surface)
  trace_between(pen, touch.from, touch.to)
  ink(pen, "rgb({color} / {0.07 * touch.freshness})", 26.0)
  ink(pen, "rgb({color} / {touch.freshness * touch.freshness})", 5.0)
}

fn render_tie_if_felt(pen: Pen, tie: Vector, felt: [Touch]) {
  touch = felt.first_where(it => it.surface == :line and (it.to - tie).length() < 20.0) else return
  opacity = pen.global_alpha
  pen.global_alpha = opacity * touch.freshness
  render_tie(pen, tie)
  pen.global_alpha = opacity
}

fn render_hand(pen: Pen, hand: Vector, seconds: F64) {
  glow(pen, hand, 75.0 + 8.0 * (seconds * 3.0).sin(), "255 211 77", 0.35)
  dot(pen, hand, 9.0, "#fff3cf")
}

// Either daylight comes, or her pulse pounds.
fn render_ending(pen: Pen, dive: Dive, seconds: F64) {
  growth = if dive.phase == :stopped { dive.progress() } else { 1.0 }
  if dive.is_out() {
    return glow(
      pen,
      Vector.at(dive.cave.entrance),
      150.0 + 750.0 * growth,
      "120 240 215",
      0.8 * growth,
    )
  }

  glow(pen, dive.pose.hand, 330.0, "255 50 30", 0.3 * min(growth * 4.0, 1.0))
  for beat in [0.0, 0.22] {
    ripple = (seconds * 1.3 - beat).floor_mod(1.0)
    trace_circle(pen, dive.pose.hand, 20.0 + 220.0 * ripple)
    ink(pen, "rgb(255 93 71 / {0.8 * (1.0 - ripple)})", 5.0)
  }
}
