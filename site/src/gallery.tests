import test_tabs { css, role }
import ./helpers { attempt, open_game, paint, painted, said, start_over, swatches }
import ./rules/rounds { Round }

with test_tabs

const bare = "#fffcf4ff"

test "a color goes into the painting once it has a star, and a better one replaces it" {
  tab = open_game()
  attempt(tab, 15, 0)
  expect painted(tab, "sun") == bare and not tab.is_visible("Next color")

  attempt(tab, -38, 322)
  expect tab.count(css(".score .earned")) == 1 and said(tab).contains("I can use that.")
  expect painted(tab, "sun") == paint(tab, "arrived")
  expect painted(tab, "sun") != "#f6cb79ff" and painted(tab, "meadow") == bare

  attempt(tab, -40, 290)
  attempt(tab, 15, 0)
  expect painted(tab, "sun") == "#f6cb79ff"
  tab.click("Next color")
  expect tab.is_visible("Color 2 of 8") and swatches(tab) == []
  expect tab.count(css(".lake.wanted")) == 1 and tab.count(css(".sun.wanted")) == 0
}

test "the whole game can be played through to the finished painting" {
  set_time_limit(120s)
  tab = open_game()
  attempt(tab, -90, 0)
  for round in Round.all {
    attempt(tab, round.setting().solution.sun_from_top(), round.setting().solution.tilt)
    tab.click(if round == :mulberry { "Unveil it" } else { "Next color" })
  }

  expect tab.is_visible(role(:dialog, "Sunset, in your light"))
  expect tab.texts(css(".tally")) == ["24 of 24 stars, from 9 pulses of sunlight."]
  expect tab.count(css(".bare")) == 0 and painted(tab, "lake") == "#ed8d20ff"

  tab.click(css(".exhibit .studies"))
  expect tab.count(role(:dialog)) == 1 and tab.is_focused("Study 1, 0 stars")
  expect tab.texts(css(".tally")) == ["0 of 300 stars, from 0 pulses of sunlight."]
  tab.press("enter")
  tab.click("Look at her painting")
  expect tab.is_visible(role(:dialog, "Sunset, in your light"))
}

test "starting over asks first, and then erases the painting and its swatches" {
  tab = open_game()
  tab.click("Round 5: Rose")
  attempt(tab, 26, -328)
  tab.click("Look at her painting")
  expect tab.is_visible(role(:dialog, "Sunset, unfinished"))
  expect tab.count(css(".exhibit .studies")) == 0
  tab.click("Start a new painting")
  tab.press("escape")
  expect tab.texts(css(".tally")) == ["3 of 24 stars, from 1 pulse of sunlight."]

  tab.click("Start a new painting")
  tab.click("Start over")
  expect tab.is_visible("Color 1 of 8") and painted(tab, "high_sky") == bare
  tab.reload()
  tab.click("Round 5: Rose")
  expect swatches(tab) == []
}

test "of two swatches that tie, the earlier goes into the painting" {
  set_time_limit(120s)
  tab = open_game()
  attempt(tab, -35, 300)
  attempt(tab, -50, 310)
  expect swatches(tab) == ["86", "86"]
  for _ in 0..2 {
    expect paint(tab, "arrived") == "#f5be61ff" and painted(tab, "sun") == "#f8d793ff"
    tab.reload()
  }

  start_over(tab)
  attempt(tab, -50, 310)
  attempt(tab, -35, 300)
  expect swatches(tab) == ["86", "86"] and painted(tab, "sun") == "#f5be61ff"
}
