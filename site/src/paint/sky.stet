// The stars, the air, and what floats in it.
import browser
import colors { Color }
import random
import ../rules/vector { Vector, polar }
import ../rules/world { Cloud, Layer, World, air_depth, planet_radius }
import ./pen { Pen, disc, faded, glow, line, outline_circle, polygon, xy }

const starlight = colors.rgb(225, 230, 255)
const dust_color = colors.rgb(196, 160, 118)
const ozone_color = colors.rgb(214, 120, 230)
const dense_color = colors.rgb(150, 215, 255)

// The canvas has to be empty, since the air is drawn as a stencil and then colored in.
pub fn draw_air(pen: Pen, sun_bearing: F64) {
  top = planet_radius + air_depth
  thickness = pen.create_radial_gradient(0, 0, planet_radius, 0, 0, top)
  for i in 0..=10 {
    height = F64(i) / 10.0
    thickness.add_color_stop(height, faded(starlight, 0.8 * (1.0 - height).pow(1.25)))
  }

  outline_circle(pen, Vector {}, top)
  pen.fill_style = thickness
  pen.fill()

  noon = polar(sun_bearing, 300.0)
  daylight = pen.create_linear_gradient(noon.x, noon.y, -noon.x, -noon.y)
  for (at, color) in [
    (0.0, "#3f8fe0"), (0.36, "#3b6fc4"), (0.56, "#6b549e"), (0.74, "#34327c"), (1.0, "#232a6a"),
  ] {
    daylight.add_color_stop(at, color)
  }

  pen.global_composite_operation = :source_atop
  pen.fill_style = daylight
  pen.fill()
  pen.global_composite_operation = :source_over
}

pub fn draw_stars(pen: Pen) {
  var rng = random.new(7)
  for _ in 0..520 {
    at = xy(rng.float() - 0.5, rng.float() - 0.5) * 1900.0
    brightness = rng.float().powi(3)
    if at.length() > planet_radius + air_depth * 0.7 {
      disc(pen, at, 0.8 + brightness * 1.2, faded(starlight, 0.22 + brightness * 0.6))
    }
  }
}

pub fn draw_haze(pen: Pen, world: World) {
  for layer in world.dense_layers {
    draw_sheet(pen, layer, dense_color)
    draw_currents(pen, layer)
  }

  for veil in world.ozone_veils { draw_sheet(pen, veil, ozone_color) }
  for cloud in world.dust_clouds { draw_cloud(pen, cloud) }
}

// A line from end to end, which pinches in toward the layer's middle at its tips.
fn strand(layer: Layer, length: F64, across: F64) -> List<Vector> {
  List.filled_by(61, i => {
    along = F64(i - 30) / 30.0
    layer.place(along * length, across * (1.0 - along.powi(6)).sqrt())
  })
}

// Faint shapes, one inside another, add up to a sheet that's densest in its middle.
fn draw_sheet(pen: Pen, layer: Layer, color: Color) {
  for i in 0..14 {
    size = 1.0 - F64(i) / 15.0
    length = 0.62 + 0.36 * size
    edge = strand(layer, length, size * 0.92) + strand(layer, length, -size * 0.92).reversed()
    polygon(pen, edge, faded(color, 0.034))
  }
}

fn draw_currents(pen: Pen, layer: Layer) {
  for across in [-0.6, -0.3, 0.3, 0.6] {
    line(pen, strand(layer, 0.9, across)[4..57], 1.0, faded(dense_color, 0.25))
  }
}

fn draw_cloud(pen: Pen, cloud: Cloud) {
  glow(pen, cloud.center(), cloud.radius * 1.1, dust_color, 0.35 + 0.3 * cloud.density)
  var rng = random.new(11)
  for _ in 0..(cloud.radius * cloud.density * 3.0).to_int_clamped(0, 500) {
    offset = polar(rng.float() * 360.0, cloud.radius * (rng.float() + rng.float() * 0.5) * 0.62)
    disc(
      pen,
      cloud.center() + offset,
      0.7 + rng.float() * 1.1,
      faded(dust_color, 0.3 + rng.float() * 0.6),
    )
  }
}
