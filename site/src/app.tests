import test_tabs { css, wait }
import ./helpers {
  attempt, let_it_land, open_game, paint, painted, percent_shown, readings, said, title,
}

with test_tabs

test "a first round goes as README.md says" {
  tab = open_game()
  expect title(tab) == "Honey Color 1 of 8" and readings(tab) == ["-25°", "30.0°"]
  tab.click("Send a pulse")
  let_it_land(tab)
  expect percent_shown(tab) == "72%"
  expect said(tab) == "Too pale. It wants a longer path through the air."

  for key in ["shift+left", "space"] { tab.press(key) }
  let_it_land(tab)
  expect readings(tab) == ["-35°", "30.0°"] and percent_shown(tab) == "86%"
  expect tab.count(css(".score .earned")) == 1 and painted(tab, "sun") == paint(tab, "arrived")

  for _ in 0..5 { tab.press("left") }
  for key in ["shift+down", "space"] { tab.press(key) }
  let_it_land(tab)
  expect readings(tab) == ["-40°", "29.0°"] and percent_shown(tab) == "100%"
  expect said(tab) == "That's it exactly!"

  tab.click("Next color")
  expect title(tab) == "That orange Color 2 of 8"
}

test "on a phone, the sky, both swatches and the button fit on one screen" {
  tab = open_game()
  (width, height) = each((390, 760), (360, 720))
  tab.resize(width, height)
  attempt(tab, 15, 0)
  expect not tab.overflows_horizontally(css("html"))
  (sky, button) = (tab.bounding_box("The sky"), tab.bounding_box("Send a pulse"))
  expect button.y + button.height - sky.y < F64(height) - 30.0
}

test "on a phone that's held sideways, Send needs no scrolling" {
  tab = open_game()
  tab.resize(844, 390)
  button = tab.bounding_box("Send a pulse")
  expect button.y + button.height <= 390.0
}

test "every dialog opens at its top, on a small screen that's held either way" {
  tab = open_game()
  (width, height) = each((568, 320), (320, 568))
  tab.resize(width, height)
  ways: List<List<Text>> = [
    ["How to play"],
    ["Studies"],
    ["Look at her painting", "Start a new painting"],
  ]

  for button in each(ways) {
    tab.click(button)
    newest = tab.count(css("dialog")) - 1
    beginning = tab.bounding_boxes(css("dialog > :first-child"))[newest]
    expect beginning.y >= tab.bounding_boxes(css("dialog"))[newest].y
  }
}

test "the pointer still finds the sun once the window has changed shape" {
  tab = open_game()
  tab.resize(1600, 478, pixel_ratio: 2.0)
  tab.type("Sun", "-90")
  wait(400ms)

  // The sky is now 1200 by 478, so the orbit's radius is 220 pixels.
  tab.point_at("The sky", 380.0, 239.0)
  tab.pointer_down()
  tab.point_at("The sky", 700.0, 339.0)
  expect readings(tab) == ["135°", "30.0°"]
}

test "random use breaks nothing" {
  set_time_limit(120s)
  open_game().run_random_steps(80)
}
