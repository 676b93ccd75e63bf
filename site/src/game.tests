// Sending a pulse, and what can happen before it lands.
import test_tabs { wait }
import ./helpers { aim_with_sliders, is_flying, launch, open_game, readings, swatches }

with test_tabs

test "pressing the button again and again during a flight adds only one swatch" {
  tab = open_game()
  tab.double_click("Send a pulse")
  tab.click("Hurry it along")
  wait(5s)
  expect swatches(tab).size == 1
}

test "choosing the color that's already open leaves its pulse in the air, and the aim as it is" {
  tab = open_game()
  launch(tab, -40, 290)
  tab.click("Increase Sun")
  tab.click("Round 1: Honey")
  expect is_flying(tab) and readings(tab) == ["-39°", "29.0°"]
}

test "aiming elsewhere during a flight doesn't change what arrives" {
  tab = open_game()
  launch(tab, -40, 290)
  aim_with_sliders(tab, -90, 0)
  wait(4s)
  expect swatches(tab) == ["100"]
}

test "a flight that's interrupted still adds its one swatch, to its own round" {
  tab = open_game()
  launch(tab, -40, 290)
  wait(400ms)
  if each(true, false) {
    tab.reload()
  } else {
    tab.click("Round 3: Ochre")
    expect swatches(tab) == []
    tab.click("Round 1: Honey")
  }

  wait(4s)
  expect swatches(tab) == ["100"]
}
