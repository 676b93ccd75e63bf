// The marks that help the player to aim.
import browser
import colors
import ../rules/flight { Flight }
import ./pen { Pen, disc, faded }

// The dots stop well short of a long path's end, so there's something left to find out.
const guide_steps = 175

pub fn draw_guide(pen: Pen, prospect: Flight) {
  for step in 25..min(guide_steps, prospect.path.size) by 6 {
    left = 1.0 - F64(step) / F64(guide_steps)
    disc(
      pen,
      prospect.path[step].position,
      1.6 + left * 1.4,
      faded(colors.rgb(255, 255, 255), 0.25 + left),
    )
  }
}
