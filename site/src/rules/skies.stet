// The world of each round, and the worlds that studies are chosen from.
import random { Rng }
import ./world { Arc, Cloud, Hill, Layer, World }

pub const open_sky = World {
  painter_bearing: 15.0,
  hills: [hill(200.0, 16.0, 16.0), hill(222.0, 12.0, 10.0)],
}

pub const long_way_round = World {
  painter_bearing: 30.0,
  hills: [hill(75.0, 14.0, 34.0), hill(98.0, 14.0, 20.0)],
}

pub const dust_storm = World {
  painter_bearing: 345.0,
  hills: [hill(130.0, 18.0, 22.0)],
  dust_clouds: [
    Cloud { bearing: 48.0, altitude: 100.0, radius: 100.0, density: 1.0 },
    Cloud { bearing: 290.0, altitude: 130.0, radius: 60.0, density: 0.9 },
  ],
}

pub const lakeside = World {
  painter_bearing: 20.0,
  hills: [hill(20.0, 14.0, 46.0), hill(170.0, 20.0, 14.0)],
  lakes: [Arc { bearing: 342.0, spread: 24.0 }],
}

pub const ozone_veil = World {
  painter_bearing: 340.0,
  hills: [hill(215.0, 16.0, 20.0)],
  ozone_veils: [layer(20.0, 50.0, 130.0, 48.0, 2.2)],
}

pub const river_of_air = World {
  painter_bearing: 25.0,
  hills: [hill(25.0, 16.0, 30.0), hill(70.0, 14.0, 24.0)],
  dense_layers: [layer(290.0, 85.0, 70.0, 44.0, 0.55)],
}

pub const two_lakes = World {
  painter_bearing: 340.0,
  hills: [hill(340.0, 14.0, 40.0)],
  lakes: [Arc { bearing: 22.0, spread: 28.0 }, Arc { bearing: 285.0, spread: 26.0 }],
  dust_clouds: [Cloud { bearing: 38.0, altitude: 140.0, radius: 72.0, density: 1.3 }],
}

pub const last_light = World {
  painter_bearing: 0.0,
  hills: [hill(0.0, 14.0, 36.0), hill(150.0, 16.0, 26.0)],
  lakes: [Arc { bearing: 318.0, spread: 26.0 }],
  dense_layers: [layer(85.0, 50.0, 80.0, 38.0, 0.4)],
  ozone_veils: [layer(300.0, 55.0, 135.0, 46.0, 2.6)],
  dust_clouds: [
    Cloud { bearing: 318.0, altitude: 85.0, radius: 66.0, density: 1.5 },
    Cloud { bearing: 190.0, altitude: 110.0, radius: 70.0, density: 1.2 },
  ],
}

// Most seeds give a jumble, so a study's has to be picked with care. Any change here changes every
// study, under the links and swatches that people have kept.
pub fn from_seed(seed: Int) -> World {
  var rng = random.new(seed)
  painter = pick(edit rng, -55, 55)
  var world = World { painter_bearing: painter.floor_mod(360.0) }
  if rng.chance(0.6) {
    world.hills.push(hill(world.painter_bearing, pick(edit rng, 14, 17), pick(edit rng, 20, 46)))
  }

  for _ in 0..rng.between(1, 3) {
    bearing = beside(edit rng, painter, 40, 180)
    world.hills.push(hill(bearing, pick(edit rng, 13, 20), pick(edit rng, 12, 28)))
  }

  for _ in 0..how_many(edit rng) {
    world.lakes.push(Arc {
      bearing: beside(edit rng, painter, 34, 70),
      spread: pick(edit rng, 18, 28),
    })
  }

  if rng.chance(0.5) {
    world.dense_layers.push(pick_layer(edit rng, painter, 65, 30, 60))
  }

  if rng.chance(0.6) {
    world.ozone_veils.push(pick_layer(edit rng, painter, 105, 120, 320))
  }

  for _ in 0..how_many(edit rng) {
    world.dust_clouds.push(Cloud {
      bearing: beside(edit rng, painter, 25, 150),
      altitude: pick(edit rng, 75, 125),
      radius: pick(edit rng, 55, 80),
      density: pick(edit rng, 80, 160) / 100.0,
    })
  }

  world
}

// Whole numbers keep a sky the same on every machine.
fn pick(edit rng: Rng, low: Int, high: Int) -> F64 { F64(rng.between(low, high)) }

fn how_many(edit rng: Rng) -> Int { [0, 0, 1, 1, 2][rng.below(5)] }

// A bearing that's from `nearest` to `farthest` degrees away from her, on either side.
fn beside(edit rng: Rng, painter: F64, nearest: Int, farthest: Int) -> F64 {
  side = if rng.chance(0.5) { 1.0 } else { -1.0 }
  (painter + side * pick(edit rng, nearest, farthest)).floor_mod(360.0)
}

// Its density is from `thinnest` to `thickest` hundredths.
fn pick_layer(edit rng: Rng, painter: F64, lowest: Int, thinnest: Int, thickest: Int) -> Layer {
  layer(
    beside(edit rng, painter, 20, 130),
    pick(edit rng, 38, 75),
    pick(edit rng, lowest, lowest + 35),
    pick(edit rng, 36, 48),
    pick(edit rng, thinnest, thickest) / 100.0,
  )
}

fn hill(bearing: F64, spread: F64, height: F64) -> Hill {
  Hill { arc: Arc { bearing, spread }, height }
}

fn layer(bearing: F64, spread: F64, altitude: F64, half_depth: F64, density: F64) -> Layer {
  Layer { arc: Arc { bearing, spread }, altitude, half_depth, density }
}
