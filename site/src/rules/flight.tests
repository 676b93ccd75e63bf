import ./aim { Aim }
import ./light { Band, Light, white }
import ./world { Arc, Cloud, Hill, Layer, World }

const bare = World { painter_bearing: 0.0 }

// The painter is on the far side, out of the way.
const empty = World { painter_bearing: 180.0 }

const overhead = Aim { sun: 0, tilt: 0 }

fn arrival(world: World, aim: Aim) -> Light {
  fly(world, aim).arrival() else panic("the pulse missed")
}

fn share(light: Light, band: Band) -> F64 { F64(light.strength(band)) / 1e7 }

test "a pulse from overhead crosses as much air as the integral says" {
  // It's caught 54 above the ground, under 0.02 × 200 / 3 × (1 - 54/200)³ = 0.519 of air.
  expect share(arrival(bare, overhead), :blue).is_near((-0.519).exp(), 0.01)
}

test "a miss brings nothing, whether it ends on the ground or in space" {
  grounded = fly(empty, overhead)
  expect grounded.ending == :ground and grounded.arrival() is none
  escaped = fly(empty, Aim { sun: 0, tilt: 600 })
  expect escaped.ending == :space and escaped.arrival() is none
  expect escaped.end().light == white
}

test "a playback has the light of the last step that it has reached, and stays at the end" {
  flight = fly(bare, overhead)
  expect flight.light_at(0.0) == white
  expect flight.light_at(60.9) == flight.path[60].light
  expect flight.light_at(60.9) != flight.light_at(61.0)
  expect flight.light_at(61.0) == flight.path[61].light
  expect flight.light_at(1e6) == arrival(bare, overhead)
}

// Bouguer's law: in round layers of air, n × r × sin(angle from the vertical) never changes.
test "a path curves as the law of refraction says, in open air and in a dense layer" {
  density = each(0.0, 0.5)
  all_round = Arc { bearing: 0.0, spread: 100_000.0 }
  layer = Layer { arc: all_round, altitude: 130.0, half_depth: 30.0, density }
  path =
    fly(World { ..bare, dense_layers: [layer] }, Aim { sun: 90, tilt: each(200, 370, 480) }).path
  kept = path.map(pulse => {
    altitude = pulse.position.length() - 170.0
    open_air = max(1.0 - altitude / 200.0, 0.0).powi(2)
    in_layer = density * max(1.0 - ((altitude - 130.0) / 30.0).powi(2), 0.0).powi(2)
    (at, heading) = (pulse.position, pulse.heading)
    (0.45 * (open_air + in_layer)).exp() * (at.x * heading.y - at.y * heading.x)
  })

  for value in kept { expect value.is_near(kept[0], 0.5) }
}

test "the air carries a grazing pulse round to the night side, and turns it orange" {
  color = arrival(empty, Aim { sun: 0, tilt: 380 }).color()
  expect color.red() > 220 and 90 < color.green() < 125 and color.blue() < 20
}

test "a lake sends a pulse back at the angle that it came in, a little greener" {
  aim = Aim { sun: 0, tilt: 200 }
  landing = fly(empty, aim).end()
  bounced = fly(World { ..empty, lakes: [Arc { bearing: 30.0, spread: 10.0 }] }, aim)
  expect bounced.ending == :space

  // The way out mirrors the way in, so it crosses the orbit twice as far round.
  exit = bounced.path.last_where(pulse => pulse.position.length() < 440.0) else panic("no exit")
  expect exit.position.bearing().is_near(2.0 * landing.position.bearing(), 1.5)
  expect share(exit.light, :red).is_near(share(landing.light, :red).powi(2) * (-1.1).exp(), 0.01)
}

test "dust dims a pulse and doesn't turn it" {
  cloud = Cloud { bearing: 0.0, altitude: 150.0, radius: 60.0, density: 2.0 }
  dusty = World { ..bare, dust_clouds: [cloud] }
  expect fly(dusty, overhead).end().position == fly(bare, overhead).end().position

  // The cloud holds 0.008 × 2 × 60 × 16/15 = 1.024 of dust along its middle.
  dimming = share(arrival(dusty, overhead), :green) / share(arrival(bare, overhead), :green)
  expect dimming.is_near((-1.024).exp(), 0.005)
}

test "a hill casts a shadow" {
  hill = Hill { arc: Arc { bearing: 140.0, spread: 12.0 }, height: 60.0 }
  expect fly(World { ..empty, hills: [hill] }, Aim { sun: 0, tilt: 380 }).ending == :ground
}
