// The trails that pulses leave in the sky.
import test_tabs { wait }
import ./helpers { attempt, beam_at, is_flying, launch, open_game, rgb, scenery_at, swatches }
import ./rules/vector { Vector }

with test_tabs

// From the left with no tilt, a pulse runs straight along the x axis, from -440 to the ground.
fn on_axis(x: F64) -> Vector { Vector { x } }

test "a pulse travels slowly, and leaves a trail that turns from white to yellow" {
  tab = open_game()
  launch(tab, -90, 0)
  wait(1s)
  expect is_flying(tab)
  expect beam_at(tab, on_axis(-400.0)) == rgb(255, 255, 255)
  expect beam_at(tab, on_axis(-180.0)).a == 0

  wait(3s)
  expect tab.is_visible("Send a pulse")

  // About 1.1 of air lies above this point, which leaves 30% of the blue, or 149 on a screen.
  low = beam_at(tab, on_axis(-181.0))
  expect low.r > 245 and 210 < low.g < 222 and 143 < low.b < 157
}

test "the lost light glows blue beside the trail, but not out in space" {
  tab = open_game()
  attempt(tab, -90, 0)
  wait(3s)
  haze = beam_at(tab, Vector { x: -270.0, y: 10.0 })
  expect haze.a > 60 and haze.b > haze.g > haze.r
  expect beam_at(tab, Vector { x: -420.0, y: 10.0 }).a == 0
}

test "changing rounds clears the sky, even in the middle of a flight" {
  tab = open_game()
  launch(tab, -90, 0)
  wait(1s)
  tab.click("Round 2: That orange")
  wait(1s)
  expect tab.is_visible("Send a pulse") and beam_at(tab, on_axis(-400.0)).a == 0
}

test "an earlier attempt leaves a thread in the sky" {
  tab = open_game()
  in_space = Vector { x: 400.0 }
  attempt(tab, -90, 0)
  expect scenery_at(tab, in_space).a == 0
  attempt(tab, 90, 0)
  attempt(tab, -90, 0)
  expect scenery_at(tab, in_space).a > 40
}

test "only the last four attempts leave threads, though every one keeps its swatch" {
  tab = open_game()
  attempt(tab, 90, 0)
  for _ in 0..3 { attempt(tab, -90, 0) }
  expect scenery_at(tab, on_axis(400.0)).a > 40
  attempt(tab, -90, 0)
  expect scenery_at(tab, on_axis(400.0)).a == 0
  expect swatches(tab) == ["miss", "miss", "miss", "miss", "miss"]
}
