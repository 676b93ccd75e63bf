// The ground, with its fields, trees and lakes.
import browser
import colors
import random
import ../rules/vector { Vector, polar, turn_between }
import ../rules/world { Arc, World, planet_radius }
import ./pen { Pen, glow, line, outline, polygon, xy }

const field_colors: [Str; 5] = ["#5f9b58", "#79ab5c", "#4b8a56", "#a9bb62", "#6fa862"]

pub fn draw_planet(pen: Pen, world: World, sun_bearing: F64) {
  draw_trees(pen, world)
  ground = List.filled_by(360, bearing => on_ground(world, F64(bearing)))
  polygon(pen, ground, "#6aa35b")

  pen.save()
  pen.clip()
  draw_fields(pen)
  draw_night(pen, ground, sun_bearing)
  pen.restore()

  draw_cottages(pen, sun_bearing)
  for lake in world.lakes { draw_lake(pen, lake) }
}

fn on_ground(world: World, bearing: F64) -> Vector { polar(bearing, world.ground_radius(bearing)) }

// A patchwork that's laid out by latitude and longitude, so that the planet looks round.
fn draw_fields(pen: Pen) {
  var rng = random.new(5)
  for south in -90..90 by 15 {
    var west = -90.0
    while west < 90.0 {
      east = min(west + 11.0 + rng.float() * 16.0, 90.0)
      edge = parallel(F64(south), west, east) + parallel(F64(south + 15), east, west)
      polygon(pen, edge, field_colors[rng.below(field_colors.size)])
      line(pen, edge, 1.0, "rgb(40 96 66 / 0.35)")
      west = east
    }
  }
}

fn parallel(latitude: F64, from: F64, to: F64) -> List<Vector> {
  List.filled_by(5, i => on_globe(latitude, from + (to - from) * F64(i) / 4.0))
}

// The globe is tipped to one side, and its lines wander as hedges do.
fn on_globe(latitude: F64, longitude: F64) -> Vector {
  north = (latitude + 4.0 * (longitude / 16.0).sin()).to_radians()
  east = (longitude + 4.0 * (latitude / 13.0).sin()).to_radians()
  (polar(25.0, north.sin()) + polar(115.0, north.cos() * east.sin())) * (planet_radius - 5.0)
}

// The cottages go on after the night does, so that their windows shine in it.
fn draw_cottages(pen: Pen, sun_bearing: F64) {
  var rng = random.new(9)
  for i in 0..11 {
    at = polar(F64(i) * 137.5, 25.0 + F64(i) * 8.0 + rng.float() * 8.0)
    is_night = at.along(polar(sun_bearing, 1.0)) < 0.0
    if is_night { glow(pen, at, 16.0, colors.rgb(255, 196, 100), 0.4) }
    pen.fill_style = if is_night { "#5b5a78" } else { "#f6efe0" }
    pen.fill_rect(at.x - 5.0, at.y - 3.0, 10, 7)
    roof = [at + xy(-6.5, -3.0), at + xy(0.0, -8.5), at + xy(6.5, -3.0)]
    polygon(pen, roof, if is_night { "#44304e" } else { "#c4573a" })
    pen.fill_style = if is_night { "#ffd98a" } else { "#4a4660" }
    pen.fill_rect(at.x - 1.5, at.y - 1.0, 3, 3)
  }
}

fn draw_night(pen: Pen, ground: [Vector], sun_bearing: F64) {
  noon = polar(sun_bearing, planet_radius)
  shade = pen.create_radial_gradient(noon.x, noon.y, 0, noon.x, noon.y, planet_radius * 2.0)
  shade.add_color_stop(0, "rgb(255 240 180 / 0.3)")
  shade.add_color_stop(0.35, "rgb(40 110 110 / 0.1)")
  shade.add_color_stop(0.62, "rgb(16 38 92 / 0.66)")
  shade.add_color_stop(1, "rgb(10 16 58 / 0.9)")
  outline(pen, ground)
  pen.fill_style = shade
  pen.fill()
}

// The trees are only scenery. They keep clear of the lakes and of the painter.
fn draw_trees(pen: Pen, world: World) {
  var rng = random.new(3)
  for _ in 0..64 {
    (bearing, height) = (rng.float() * 360.0, 7.0 + rng.float() * 7.0)
    is_by_painter = turn_between(bearing, world.painter_bearing).abs() < 13.0
    if is_by_painter or world.lakes.any(lake => lake.offset(bearing) < 1.1) { continue }

    (foot, up, side) = (on_ground(world, bearing), polar(bearing, 1.0), polar(bearing + 90.0, 1.0))
    tip = foot + up * height
    polygon(pen, [foot - up * 3.0 - side * 4.5, tip, foot - up * 3.0 + side * 4.5], "#1f4d46")
  }
}

fn draw_lake(pen: Pen, lake: Arc) {
  surface = lake_line(lake, 0.0)
  polygon(pen, surface + lake_line(lake, 28.0).reversed(), "#2a8fb5")
  polygon(pen, surface + lake_line(lake, 14.0).reversed(), "#4fc0d8")
  line(pen, surface, 2.2, "#d9fbff")
}

// A line from shore to shore, which sags to this depth in the middle.
fn lake_line(lake: Arc, depth: F64) -> List<Vector> {
  List.filled_by(41, i => {
    along = F64(i - 20) / 20.0
    polar(
      lake.bearing + along * lake.spread,
      planet_radius - depth * (1.0 - along * along).pow(0.7),
    )
  })
}
