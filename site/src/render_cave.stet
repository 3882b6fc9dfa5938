// Renders the parts of a cave that never change.
import browser
import math { tau }
import random
import ./carve { map_height, map_width }
import ./cave { Cave, Knob }
import ./pen { Pen, dot, fill, flood, glow, ink, trace_between, trace_circle, trace_outlines }
import ./vector { Vector }

// The pale edge of a slot is this wide. That's a little less than an arm reaches past the lip.
const fringe = 60.0

pub fn render_cave(pen: Pen, cave: Cave) {
  var rng = random.new(7)
  render_rock(pen, cave, edit rng)

  pen.save()
  trace_outlines(pen, cave.shores)
  pen.clip()
  render_slots(pen, cave)
  render_water(pen, cave, edit rng)
  pen.restore()

  trace_outlines(pen, cave.shores)
  ink(pen, "#8d8574", 5.0)
  for knob in cave.knobs { render_knob(pen, knob) }
  render_post(pen, Vector.at(cave.entrance))
  render_post(pen, Vector.at(cave.chamber))
}

// The rock goes on past the edges of the map.
pub fn render_bedrock(pen: Pen) { flood(pen, "#0d0f12") }

fn render_rock(pen: Pen, cave: Cave, edit rng: random.Rng) {
  render_bedrock(pen)

  // Bands that follow the walls look like beds of limestone.
  trace_outlines(pen, cave.shores)
  for band in 0..6 {
    width = 620.0 * 0.62.powi(band)
    ink(pen, "hsl(215 12% {8.5 + F64(band) * 3.0}%)", width + 6.0)
    ink(pen, "hsl({215 - band * 4} {14 - band * 2}% {7.0 + F64(band) * 2.7}%)", width)
  }

  for _ in 0..2600 {
    dot(pen, anywhere(edit rng), 1.5 + rng.float() * 3.0, "rgb(210 200 180 / {rng.float() * 0.12})")
  }
}

fn render_slots(pen: Pen, cave: Cave) {
  trace_outlines(pen, cave.shores)
  fill(pen, "#43201a")
  for i in 0..140 {
    top = Vector { x: F64(i) * 34.0 }
    trace_between(pen, top, top + Vector { x: -map_height, y: map_height })
    ink(pen, "#7a3626", 6.0)
  }

  trace_outlines(pen, cave.shores)
  ink(pen, "rgb(0 0 0 / 0.22)", 90.0)
  trace_outlines(pen, cave.ledges)
  ink(pen, "#6b5d42", 2.0 * fringe)
  ink(pen, "#7d7050", fringe)
}

fn render_water(pen: Pen, cave: Cave, edit rng: random.Rng) {
  pen.save()
  trace_outlines(pen, cave.ledges)
  fill(pen, "#0d5d73")
  pen.clip()
  for step in 1..=9 { ink(pen, "rgb(2 20 36 / 0.1)", F64(step * step) * 2.6) }

  for _ in 0..900 {
    shade = if rng.chance(0.5) { "150 225 230 / 0.09" } else { "0 20 35 / 0.14" }
    dot(pen, anywhere(edit rng), 3.0 + rng.float().powi(4) * 16.0, "rgb({shade})")
  }

  render_daylight(pen, Vector.at(cave.entrance))
  render_crystals(pen, Vector.at(cave.chamber), edit rng)
  pen.restore()
}

fn render_daylight(pen: Pen, entrance: Vector) {
  glow(pen, entrance, 520.0, "90 230 215", 0.55)
  glow(pen, entrance, 190.0, "235 255 240", 0.7)
  for ring in 1..=3 {
    trace_circle(pen, entrance, 30.0 + F64(ring) * 38.0)
    ink(pen, "rgb(255 255 255 / {0.3 - F64(ring) * 0.07})", 3.0)
  }
}

fn render_crystals(pen: Pen, chamber: Vector, edit rng: random.Rng) {
  glow(pen, chamber, 430.0, "160 125 255", 0.6)
  for _ in 0..16 {
    root = chamber + Vector.heading(rng.float() * tau) * (115.0 + rng.float() * 110.0)
    for _ in 0..5 {
      render_crystal(pen, root, rng.float() * tau, 16.0 + rng.float() * 26.0)
      fill(pen, "hsl({250.0 + rng.float() * 45.0} 90% {74.0 + rng.float() * 20.0}% / 0.75)")
    }
  }
}

fn render_crystal(pen: Pen, root: Vector, angle: F64, length: F64) {
  pen.begin_path()
  for (turn, share) in [(0.0, 0.0), (-0.2, 0.7), (0.0, 1.0), (0.2, 0.7)] {
    corner = root + Vector.heading(angle + turn) * (length * share)
    pen.line_to(corner.x, corner.y)
  }
}

fn render_knob(pen: Pen, knob: Knob) {
  at = Vector.at(knob.at)
  trace_between(pen, at, at + (at - Vector.at(knob.perch)).with_length(24.0))
  ink(pen, "#8d8574", 20.0)
  dot(pen, at + Vector { x: 3.0, y: 4.0 }, 20.0, "rgb(0 0 0 / 0.4)")
  dot(pen, at, 18.0, "#cfc5ab")
  dot(pen, at - Vector { x: 4.0, y: 4.0 }, 9.0, "#f1ead6")
}

fn render_post(pen: Pen, at: Vector) {
  dot(pen, at, 22.0, "#10222b")
  dot(pen, at, 15.0, "#ffd34d")
  dot(pen, at, 6.0, "#10222b")
}

fn anywhere(edit rng: random.Rng) -> Vector {
  Vector { x: rng.float() * map_width, y: rng.float() * map_height }
}
