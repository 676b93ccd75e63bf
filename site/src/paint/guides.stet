// The marks that help the player to aim.
import browser
import colors
import ../rules/flight { Flight }
import ../rules/vector { Vector }
import ./camera { Camera }
import ./labels { label_on_orbit }
import ./pen { Pen, caption, dashed_circle, disc, faded, line }

// The dots stop well short of a long path's end, so there's something left to find out.
const guide_steps = 175

pub fn draw_guide(pen: Pen, prospect: Flight) {
  for step in 25..min(guide_steps, prospect.path.size) by 6 {
    left = 1.0 - F64(step) / F64(guide_steps)
    disc(
      pen,
      prospect.path[step].position,
      1.6 + left * 1.4,
      faded(colors.rgb(255, 255, 255), 0.25 + left),
    )
  }
}

// An earlier attempt, as a thread in the color that it had at its end.
pub fn draw_old_trail(pen: Pen, flight: Flight) {
  line(pen, flight.path.map(pulse => pulse.position), 1.4, faded(flight.end().light.color(), 0.65))
}

pub fn draw_hint(pen: Pen, camera: Camera, sun: Vector) {
  disc(pen, sun, 7.0, "#f59a2e")
  dashed_circle(pen, sun, 24.0, 6.0, "#f59a2e")
  caption(pen, camera, label_on_orbit("her sun", sun))
}
