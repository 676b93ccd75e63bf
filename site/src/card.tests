import test_tabs { css, wait }
import ./helpers {
  attempt, beam_at, has_background, launch, open_game, paint, painted, percent_shown, readings, rgb,
  swatches,
}
import ./rules/vector { Vector }

with test_tabs

test "the light that arrives is brushed beside her color, once it has landed" {
  tab = open_game()
  expect paint(tab, "target") == "#f6cb79ff" and tab.is_visible("Nothing yet")
  launch(tab, -40, 290)
  wait(1s)
  expect tab.is_visible("On its way…") and swatches(tab) == []
  wait(3s)
  expect paint(tab, "arrived") == "#f6cb79ff"
  expect percent_shown(tab) == "100%" and swatches(tab) == ["100"]
  expect tab.attribute(css(".score .stars"), "aria-label") == "3 stars"
}

test "a pulse in the air hides no earlier swatch or star, and gives away none of its own" {
  tab = open_game()
  tab.click("Round 5: Rose")
  attempt(tab, 26, -328)
  tab.click("Round 1: Honey")
  attempt(tab, -38, 322)
  launch(tab, -40, 290)
  wait(1s)
  expect tab.is_visible("On its way…") and swatches(tab) == ["85"]
  expect tab.count(css(".rounds .earned")) == 4
  expect painted(tab, "sun") != paint(tab, "target")
  wait(3s)
  expect swatches(tab) == ["85", "100"] and tab.count(css(".rounds .earned")) == 6
  expect painted(tab, "sun") == paint(tab, "target")
}

test "a miss is a black swatch, and doesn't take away the stars already won" {
  tab = open_game()
  attempt(tab, -40, 290)
  attempt(tab, -90, 0)
  expect swatches(tab) == ["100", "miss"] and paint(tab, "arrived") == "#000000ff"
  expect tab.has_text(css(".score"), "0%") and tab.count(css(".score .earned")) == 0
  expect has_background(tab, ".swatches li:last-child span", "rgb(0, 0, 0)")
  expect tab.count(css(".rounds button:first-child .earned")) == 3
  expect tab.count(css(".rounds .earned")) == 3
}

test "an earlier swatch brings back its aim, its color and its trail" {
  tab = open_game()
  attempt(tab, -90, 0)
  attempt(tab, -40, 290)
  on_first_trail = Vector { x: -400.0 }
  expect beam_at(tab, on_first_trail) != rgb(255, 255, 255)
  tab.click("Attempt 1: a miss")
  expect readings(tab) == ["-90°", "0.0°"] and paint(tab, "arrived") == "#000000ff"
  expect beam_at(tab, on_first_trail) == rgb(255, 255, 255)
  attempt(tab, -40, 290)
  expect swatches(tab) == ["miss", "100", "100"] and paint(tab, "arrived") == "#f6cb79ff"
}

test "a poor match is shown in its own color, on the card and among the swatches" {
  tab = open_game()
  attempt(tab, 15, 0)

  // Worked by hand, 0.54 of air leaves 96.7% of a screen's red, 83.4% of its green and 56.4% of its
  // blue, which are levels 251, 235 and 198.
  expect paint(tab, "arrived") == "#fbebc6ff" and paint(tab, "target") == "#f6cb79ff"
  expect has_background(tab, ".swatches li span", "rgb(251, 235, 198)")
  expect has_background(tab, ".rounds button:nth-child(2) .dab", "rgb(237, 141, 32)")
}

test "her request stays in view with her remark, and on a phone so does Send" {
  request = "Air steals the blue from light. Send me some that has lost just a little."
  tab = open_game()
  tab.resize(390, 800)
  before = tab.bounding_box("Send a pulse")
  tab.click("Send a pulse")
  expect tab.is_visible(request)
  wait(4s)
  for words in ["72%", "Too pale. It wants a longer path through the air.", request] {
    box = tab.bounding_box(css("p, strong", text: words))
    expect box.y >= tab.bounding_box("The sky").y >= 0.0 and box.y + box.height <= 800.0
  }

  expect tab.bounding_box("Send a pulse") == before and before.y + before.height <= 800.0
}
