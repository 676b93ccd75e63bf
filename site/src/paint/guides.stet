// The marks that help the player to aim.
import browser
import colors
import ../rules/flight { Flight }
import ../rules/vector { Vector, polar }
import ../rules/world { orbit_radius }
import ./camera { Camera }
import ./pen { Pen, caption, dashed_circle, disc, faded, line }

// The dots stop well short of a long path's end, so there's something left to find out.
const guide_steps = 175

pub fn draw_guide(pen: Pen, prospect: Flight) {
  for step in 25..min(guide_steps, prospect.path.size) by 6 {
    left = 1.0 - F64(step) / F64(guide_steps)
    disc(
      pen,
      prospect.path[step].position,
      1.6 + left * 1.4,
      faded(colors.rgb(255, 255, 255), 0.25 + left),
    )
  }
}

// An earlier attempt, as a thread in the color that it had at its end.
pub fn draw_old_trail(pen: Pen, flight: Flight) {
  line(pen, flight.path.map(pulse => pulse.position), 1.4, faded(flight.end().light.color(), 0.65))
}

pub fn draw_hint(pen: Pen, camera: Camera, sun: Vector) {
  disc(pen, sun, 7.0, "#f59a2e")
  dashed_circle(pen, sun, 24.0, 6.0, "#f59a2e")
  label_on_orbit(pen, camera, "her sun", sun)
}

// The words go beside the place and a little inside the orbit, clear of the dots and the edges.
pub fn label_on_orbit(pen: Pen, camera: Camera, words: Str, at: Vector) {
  caption(pen, camera, words, polar(at.bearing() - 12.0, orbit_radius - 28.0), "#ffe9c4")
}
