import test_tabs
import ./helpers { attempt, open_game, swatches }

with test_tabs

test "the sound starts off, and a flight plays out with it on" {
  tab = open_game()
  expect tab.attribute("Sound", "aria-pressed") == "false"
  tab.click("Sound")
  expect tab.attribute("Sound", "aria-pressed") == "true"
  attempt(tab, -40, 290)
  expect swatches(tab) == ["100"]
}
