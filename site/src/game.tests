import test_tabs { wait }
import ./helpers { aim_with_sliders, attempt, beam_at, open_game, rgb }
import ./rules/vector { Vector }

with test_tabs

// From the left with no tilt, a pulse runs straight along the x axis, from -440 to the ground.
fn on_axis(x: F64) -> Vector { Vector { x } }

test "a pulse travels slowly, and leaves a trail that turns from white to yellow" {
  tab = open_game()
  aim_with_sliders(tab, -90, 0)
  tab.click("Send a pulse")
  wait(1s)
  expect tab.is_visible("Hurry it along")
  expect beam_at(tab, on_axis(-400.0)) == rgb(255, 255, 255)
  expect beam_at(tab, on_axis(-180.0)).a == 0

  wait(3s)
  expect tab.is_visible("Send a pulse")

  // About 1.1 of air lies above this point, which leaves 30% of the blue, or 149 on a screen.
  low = beam_at(tab, on_axis(-181.0))
  expect low.r > 245 and 210 < low.g < 222 and 143 < low.b < 157
}

test "the lost light glows blue beside the trail, but not out in space" {
  tab = open_game()
  attempt(tab, -90, 0)
  wait(3s)
  haze = beam_at(tab, Vector { x: -270.0, y: 10.0 })
  expect haze.a > 60 and haze.b > haze.g > haze.r
  expect beam_at(tab, Vector { x: -420.0, y: 10.0 }).a == 0
}

test "changing rounds clears the sky, even in the middle of a flight" {
  tab = open_game()
  aim_with_sliders(tab, -90, 0)
  tab.click("Send a pulse")
  wait(1s)
  tab.click("Round 2: That orange")
  wait(1s)
  expect tab.is_visible("Send a pulse") and beam_at(tab, on_axis(-400.0)).a == 0
}
