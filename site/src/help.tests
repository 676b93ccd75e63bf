import test_tabs { css, role }
import ./helpers { attempt, open_game, readings, rgb, scenery_at }
import ./rules/vector { Vector, polar }

with test_tabs

test "keys don't play the game while the instructions are open" {
  tab = open_game()
  tab.click("How to play")
  expect tab.has_text(role(:dialog), "A match of 85% earns a star")
  expect tab.has_text(role(:dialog), "Studies are 100 single colors, each with a sky of its own")
  expect tab.has_text(role(:dialog), "While the pulse flies, the stroke beside her color changes")
  tab.press("right")
  tab.click("Got it")
  expect not tab.is_visible(role(:dialog)) and readings(tab) == ["-25°", "30.0°"]
}

test "the instructions open at their beginning on a phone" {
  tab = open_game()
  tab.resize(667, 375)
  tab.click("How to play")
  expect tab.bounding_box(css("dialog h2")).y > tab.bounding_box(role(:dialog)).y
}

test "after three tries she'll say where the sun was, for that round alone" {
  tab = open_game()
  for _ in 0..3 {
    expect not tab.is_visible("Ask her for a hint")
    attempt(tab, -90, 0)
  }

  tab.click("Ask her for a hint")
  expect tab.texts(css(".hint")) == ["She saw it with the sun at -40°. It's marked on the orbit."]
  expect scenery_at(tab, polar(320.0, 440.0)) == rgb(0xf5, 0x9a, 0x2e)
  tab.click("Round 2: That orange")
  expect tab.count(css(".hint")) == 0
}

test "an earlier attempt leaves a thread in the sky" {
  tab = open_game()
  in_space = Vector { x: 400.0 }
  attempt(tab, -90, 0)
  expect scenery_at(tab, in_space).a == 0
  attempt(tab, 90, 0)
  attempt(tab, -90, 0)
  expect scenery_at(tab, in_space).a > 40
}
