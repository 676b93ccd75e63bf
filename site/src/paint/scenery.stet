// Everything that stands still while a pulse flies.
import browser
import colors
import ../rules/subject { Subject }
import ../rules/vector { Vector, polar }
import ../rules/world { orbit_radius }
import ./camera { Camera }
import ./labels { labels_in }
import ./painter
import ./pen { Pen, caption, dashed_circle, disc, glow, line }
import ./planet
import ./sky

pub fn draw_scenery(pen: Pen, camera: Camera, subject: Subject, sun_bearing: F64) {
  world = subject.world()
  sky.draw_air(pen, sun_bearing)
  sky.draw_stars(pen)
  sky.draw_haze(pen, world)
  planet.draw_planet(pen, world, sun_bearing)
  painter.draw_painter(pen, world, subject.target())
  for label in labels_in(world) { caption(pen, camera, label) }
  dashed_circle(pen, Vector {}, orbit_radius, 0.5, "rgb(255 236 200 / 0.4)")
  draw_sun(pen, polar(sun_bearing, orbit_radius))
}

fn draw_sun(pen: Pen, center: Vector) {
  glow(pen, center, 95.0, colors.rgb(255, 240, 205), 0.6)
  for ray in 0..12 {
    outward = polar(F64(ray) * 30.0, 1.0)
    length = if ray % 2 == 0 { 35.0 } else { 31.0 }
    line(pen, [center + outward * 26.0, center + outward * length], 2.4, "#fff4d8")
  }

  disc(pen, center, 20.0, "#ffffff")
}
