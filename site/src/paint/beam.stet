// A pulse in flight: its trail, the glow of the colors that it has lost, and the pulse itself.
import browser
import colors { Color }
import random
import ../rules/flight { Flight, Pulse }
import ../rules/light { Band }
import ./pen { Pen, disc, faded, glow, line, outline_circle, xy }

// The trail is drawn in stretches of this many steps.
const stretch = 3

// Lifetimes, in steps of the playback.
const spark_life = 150.0
const ripple_life = 70.0

// The playback goes on counting steps for this long after a landing, while the sparks fade.
pub const afterglow = 170.0

pub table band_color(band: Band) -> Color {
  :violet => colors.rgb(140, 100, 255)
  :blue   => colors.rgb(64, 130, 255)
  :cyan   => colors.rgb(50, 205, 230)
  :green  => colors.rgb(80, 210, 110)
  :yellow => colors.rgb(240, 214, 60)
  :orange => colors.rgb(250, 145, 40)
  :red    => colors.rgb(235, 62, 52)
}

pub fn draw_flight(pen: Pen, flight: Flight, step: F64) {
  reached = flight.step_at(step)
  pen.global_composite_operation = :lighter
  for from in 0..reached by stretch {
    to = min(from + stretch, reached)
    draw_lost_light(pen, flight, from, to, step - F64(from))
  }

  pen.global_composite_operation = :source_over
  for from in 0..reached by stretch {
    points = flight.path[from..=min(from + stretch, reached)].map(pulse => pulse.position)
    line(pen, points, 6.0, "{flight.path[from].light.color()}")
  }

  since_landing = step - F64(flight.path.size - 1)
  if since_landing < 0.0 {
    draw_pulse(pen, flight.path[reached])
  } else {
    draw_landing(pen, flight, since_landing)
  }
}

// The glow flares as the pulse goes by, and settles to a haze that stays.
fn draw_lost_light(pen: Pen, flight: Flight, from: Size, to: Size, age: F64) {
  lost = flight.lost_between(from, to)
  amount = lost.power().pow(0.35)
  if amount == 0.0 { return }

  freshness = max(1.0 - age / spark_life, 0.0)
  pulse = flight.path[from]
  glow(
    pen,
    pulse.position,
    30.0 + 14.0 * freshness,
    lost.hue(),
    min(amount, 0.3) * (0.85 + 0.2 * freshness),
  )
  if freshness == 0.0 { return }

  // Each spark is one band, which is as likely as its share of what was lost here.
  var rng = random.new(i128(from))
  for _ in 0..(amount * 22.0).to_int_clamped(0, 16) {
    band = Band.all[rng.weighted(lost.bands.map(strength => F64(strength))) else return]
    drift = xy(rng.normal(), rng.normal()) * 24.0 * (1.0 - freshness * freshness)
    disc(
      pen,
      pulse.position + drift,
      1.0 + 1.6 * rng.float(),
      faded(band_color(band), freshness * 1.4),
    )
  }
}

fn draw_pulse(pen: Pen, pulse: Pulse) {
  glow(pen, pulse.position, 40.0, pulse.light.color(), 0.85)
  disc(pen, pulse.position, 8.0, "{pulse.light.color()}")
}

// A catch sends out rings of the color, and a miss only a small gray one.
fn draw_landing(pen: Pen, flight: Flight, age: F64) {
  end = flight.end()
  is_hit = flight.arrival() is not none
  (color, reach) = if is_hit {
    (end.light.color(), 95.0)
  } else {
    (colors.rgb(190, 190, 205), 22.0)
  }

  for delay in [0.0, 18.0, 36.0] {
    grown = (age - delay) / ripple_life
    if not (0.0 < grown < 1.0) { continue }
    outline_circle(pen, end.position, reach * grown.sqrt())
    pen.line_width = 3
    pen.stroke_style = faded(color, 1.0 - grown)
    pen.stroke()
  }

  if is_hit {
    glow(pen, end.position, 22.0, color, 0.8)
    disc(pen, end.position, 6.0, "{color}")
  }
}
