import ./light { Haze }
import ./vector { Vector, polar }

const bare = World { painter_bearing: 0.0 }

const sheet = Layer {
  arc: Arc { bearing: 350.0, spread: 30.0 },
  altitude: 100.0,
  half_depth: 20.0,
  density: 0.5,
}

fn above(bearing: F64, altitude: F64) -> Vector { polar(bearing, planet_radius + altitude) }

test "the air thins out with height, and space is empty" {
  expect bare.air_density(above(40.0, 0.0)).is_near(1.0, 1e-9)
  expect bare.air_density(above(40.0, 100.0)).is_near(0.25, 1e-9)
  expect bare.haze_at(above(40.0, 260.0)) == Haze {}
}

test "open air thickens straight down" {
  expect bare.thickening(above(90.0, 100.0)).distance_to(Vector { x: -0.005 }) < 1e-6
}

test "a dense layer adds air only where it lies, even across the top of the clock" {
  world = World { ..bare, dense_layers: [sheet] }
  expect world.air_density(above(350.0, 100.0)).is_near(0.75, 1e-9)
  expect world.air_density(above(5.0, 100.0)) > 0.7
  point = each(above(21.0, 100.0), above(319.0, 100.0), above(350.0, 121.0), above(350.0, 79.0))
  expect world.air_density(point) == bare.air_density(point)
}

test "dust and ozone are each where they were put" {
  cloud = Cloud { bearing: 90.0, altitude: 80.0, radius: 40.0, density: 2.0 }
  world = World { ..bare, dust_clouds: [cloud], ozone_veils: [sheet] }
  in_dust = world.haze_at(above(90.0, 80.0))
  expect in_dust.dust.is_near(0.016, 1e-9) and in_dust.ozone == 0.0
  in_ozone = world.haze_at(above(350.0, 100.0))
  expect in_ozone.ozone.is_near(0.004, 1e-9) and in_ozone.dust == 0.0
}

test "a hill lifts the ground and the painter, and is dry" {
  hill = Hill { arc: Arc { bearing: 0.0, spread: 10.0 }, height: 50.0 }
  world = World { ..bare, hills: [hill], lakes: [Arc { bearing: 20.0, spread: 15.0 }] }
  expect world.is_underground(above(0.0, 49.0)) and not world.is_underground(above(11.0, 1.0))
  expect world.painter().distance_to(above(0.0, 74.0)) < 1e-9
  expect world.is_lake(12.0) and not world.is_lake(8.0) and not world.is_lake(36.0)
}
