import test_tabs { css, role }
import ./helpers { open_game, readings }

with test_tabs

test "keys don't play the game while the instructions are open" {
  tab = open_game()
  tab.click("How to play")
  expect tab.has_text(role(:dialog), "A match of 85% earns a star")
  expect tab.has_text(role(:dialog), "Studies are 100 single colors, each with a sky of its own")
  expect tab.has_text(role(:dialog), "While the pulse flies, the stroke beside her color changes")
  tab.press("right")
  tab.click("Got it")
  expect not tab.is_visible(role(:dialog)) and readings(tab) == ["-25°", "30.0°"]
}

test "the instructions open at their beginning on a phone" {
  tab = open_game()
  tab.resize(667, 375)
  tab.click("How to play")
  expect tab.bounding_box(css("dialog h2")).y > tab.bounding_box(role(:dialog)).y
}
