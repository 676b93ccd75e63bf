import ./vector { Vector }

const from_the_left = Aim { sun: 270, tilt: 0 }

expect from_the_left.origin().distance_to(Vector { x: -440.0 }) < 1e-9
expect from_the_left.heading().distance_to(Vector { x: 1.0 }) < 1e-9
expect from_the_left.pointed_at(Vector { y: -440.0 }).tilt == 450
expect from_the_left.pointed_at(Vector { x: -500.0, y: 10.0 }).tilt == -600
expect from_the_left.with_sun_near(Vector { x: -0.1, y: -300.0 }).sun == 0
expect Aim { sun: 1, tilt: 598 }.nudged(sun: -5, tilt: 10) == Aim { sun: 356, tilt: 600 }

test "pointing along an aim gives that aim back" (aim: Aim) {
  expect Aim { ..aim, tilt: 0 }.pointed_at(aim.origin() + aim.heading() * 300.0) == aim
  expect Aim { ..aim, sun: 0 }.with_sun_near(aim.origin()) == aim
}
