// The planet and its sky: what there is at each point, for a pulse to meet.
import ./light { Haze }
import ./vector { Vector, polar, turn_between }

pub const planet_radius = 170.0
pub const air_depth = 200.0
pub const orbit_radius = 440.0

// The painter catches any light that comes this close to her.
pub const painter_reach = 30.0
const painter_height = 24.0

// How much haze one unit of distance adds, where the medium's density is 1.
const air_per_unit = 0.02
const dust_per_unit = 0.008
const ozone_per_unit = 0.008

// A stretch of the way round the planet, which runs `spread` degrees to each side of `bearing`.
pub data Arc { bearing: F64, spread: F64 }

// This is 0 in the arc's middle, 1 at its ends, and more than 1 outside it.
pub fn Arc.offset(self, bearing: F64) -> F64 { turn_between(@bearing, bearing).abs() / @spread }

pub data Hill { arc: Arc, height: F64 }

// A curved sheet in the sky, which thins out toward its edges and ends.
pub data Layer { arc: Arc, altitude: F64, half_depth: F64, density: F64 }

pub fn Layer.density_at(self, point: Vector) -> F64 {
  across = bump((altitude_of(point) - @altitude) / @half_depth)
  if across == 0.0 { return 0.0 }
  @density * across * bump(@arc.offset(point.bearing()).powi(3))
}

// Both `along` and `across` run from -1 to 1 over the layer.
pub fn Layer.place(self, along: F64, across: F64) -> Vector {
  polar(@arc.bearing + along * @arc.spread, planet_radius + @altitude + across * @half_depth)
}

pub data Cloud { bearing: F64, altitude: F64, radius: F64, density: F64 }

pub fn Cloud.center(self) -> Vector { polar(@bearing, planet_radius + @altitude) }

fn Cloud.density_at(self, point: Vector) -> F64 {
  @density * bump(point.distance_to(@center()) / @radius)
}

// A smooth mound, which is 1 at 0 and falls to nothing at -1 and 1.
fn bump(x: F64) -> F64 {
  if x.abs() < 1.0 { (1.0 - x * x).powi(2) } else { 0.0 }
}

pub fn altitude_of(point: Vector) -> F64 { point.length() - planet_radius }

pub data World {
  painter_bearing: F64,
  hills: List<Hill> = [],
  lakes: List<Arc> = [],
  dense_layers: List<Layer> = [],
  ozone_veils: List<Layer> = [],
  dust_clouds: List<Cloud> = [],
}

// The distance from the planet's center to the ground.
pub fn World.ground_radius(self, bearing: F64) -> F64 {
  planet_radius + @hills.sum(hill => hill.height * bump(hill.arc.offset(bearing)))
}

pub fn World.is_underground(self, point: Vector) -> Bool {
  point.length() < @ground_radius(point.bearing())
}

// A hill that rises from a lake is dry land.
pub fn World.is_lake(self, bearing: F64) -> Bool {
  @lakes.any(lake => lake.offset(bearing) <= 1.0) and @ground_radius(bearing) == planet_radius
}

pub fn World.painter(self) -> Vector {
  polar(@painter_bearing, @ground_radius(@painter_bearing) + painter_height)
}

// The density is 1 at sea level and 0 in space, with the dense layers on top of that.
pub fn World.air_density(self, point: Vector) -> F64 {
  open_air = max(1.0 - altitude_of(point) / air_depth, 0.0).powi(2)
  open_air + @dense_layers.sum(layer => layer.density_at(point))
}

// The direction in which the air thickens. Its length says how fast.
pub fn World.thickening(self, point: Vector) -> Vector {
  (right, down) = (Vector { x: 0.5 }, Vector { y: 0.5 })
  Vector {
    x: @air_density(point + right) - @air_density(point - right),
    y: @air_density(point + down) - @air_density(point - down),
  }
}

// The haze in one unit of distance at this point.
pub fn World.haze_at(self, point: Vector) -> Haze {
  Haze {
    air: @air_density(point) * air_per_unit,
    dust: @dust_clouds.sum(cloud => cloud.density_at(point)) * dust_per_unit,
    ozone: @ozone_veils.sum(veil => veil.density_at(point)) * ozone_per_unit,
  }
}
