// The painter at her easel. She's drawn standing upright at the origin, and then turned into place.
import browser
import colors { Color }
import ../rules/vector { polar }
import ../rules/world { World, painter_reach }
import ./pen { Pen, dashed_circle, disc, glow, line, polygon, xy }

pub fn draw_painter(pen: Pen, world: World, target: Color) {
  glow(pen, world.painter(), painter_reach * 1.9, colors.rgb(255, 240, 214), 0.3)
  dashed_circle(pen, world.painter(), painter_reach, 3.0, "rgb(255 244 222 / 0.8)")

  feet = polar(world.painter_bearing, world.ground_radius(world.painter_bearing) - 1.0)
  pen.save()
  pen.translate(feet.x, feet.y)
  pen.rotate(world.painter_bearing.to_radians())
  draw_easel(pen, target)
  draw_figure(pen)
  pen.restore()
}

fn draw_easel(pen: Pen, target: Color) {
  line(pen, [xy(5.0, 2.0), xy(12.0, -43.0), xy(19.0, 4.0)], 2.0, "#8a5a34")
  pen.fill_style = "#fbf3e2"
  pen.fill_rect(2, -39, 21, 20)
  pen.fill_style = "{target}"
  pen.fill_rect(4.5, -36.5, 16, 15)
}

fn draw_figure(pen: Pen) {
  skin = "#f0c4a0"
  line(pen, [xy(-14.0, -10.0), xy(-14.0, 2.0)], 2.6, "#2a2440")
  line(pen, [xy(-9.0, -10.0), xy(-9.0, 1.0)], 2.6, "#2a2440")
  polygon(pen, [xy(-15.0, -31.0), xy(-8.0, -31.0), xy(-3.5, -8.0), xy(-20.0, -8.0)], "#f6efe0")
  line(pen, [xy(-10.0, -28.0), xy(-4.5, -24.0), xy(-1.0, -27.0)], 3.0, "#e2d7c0")
  line(pen, [xy(-1.0, -27.0), xy(5.0, -30.0)], 1.2, "#2a2440")

  disc(pen, xy(-17.0, -34.5), 3.2, "#5a3020")
  disc(pen, xy(-12.5, -36.5), 5.6, "#5a3020")
  disc(pen, xy(-10.8, -36.0), 4.6, skin)
  line(pen, [xy(-16.5, -40.0), xy(-8.0, -42.0)], 4.6, "#d8402f")
}
