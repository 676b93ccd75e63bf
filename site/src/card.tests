import test_tabs { BrowserTab, css, wait }
import ./helpers {
  aim_with_sliders, attempt, beam_at, has_background, launch, open_game, paint, painted,
  percent_shown, readings, reload_with, rgb, start_over, swatches,
}
import ./rules/vector { Vector }

with test_tabs

test "the light that arrives is brushed beside her color, once it has landed" {
  tab = open_game()
  expect paint(tab, "target") == "#f6cb79ff" and tab.is_visible("Nothing yet")
  launch(tab, -40, 290)
  wait(1s)
  expect tab.is_visible("On its way…") and swatches(tab) == []
  wait(3s)
  expect paint(tab, "arrived") == "#f6cb79ff"
  expect percent_shown(tab) == "100%" and swatches(tab) == ["100"]
  expect tab.attribute(css(".score .stars"), "aria-label") == "3 stars"
}

test "a pulse in the air hides no earlier swatch or star, and gives away none of its own" {
  tab = open_game()
  tab.click("Round 5: Rose")
  attempt(tab, 26, -328)
  tab.click("Round 1: Honey")
  attempt(tab, -38, 322)
  launch(tab, -40, 290)
  wait(1s)
  expect tab.is_visible("On its way…") and swatches(tab) == ["85"]
  expect tab.count(css(".rounds .earned")) == 4
  expect painted(tab, "sun") != paint(tab, "target")
  wait(3s)
  expect swatches(tab) == ["85", "100"] and tab.count(css(".rounds .earned")) == 6
  expect painted(tab, "sun") == paint(tab, "target")
}

test "a miss is a black swatch, and doesn't take away the stars already won" {
  tab = open_game()
  attempt(tab, -40, 290)
  attempt(tab, -90, 0)
  expect swatches(tab) == ["100", "miss"] and paint(tab, "arrived") == "#000000ff"
  expect tab.has_text(css(".score"), "0%") and tab.count(css(".score .earned")) == 0
  expect has_background(tab, ".swatches li:last-child span", "rgb(0, 0, 0)")
  expect tab.count(css(".rounds button:first-child .earned")) == 3
  expect tab.count(css(".rounds .earned")) == 3
}

test "pressing the button again and again during a flight adds only one swatch" {
  tab = open_game()
  tab.double_click("Send a pulse")
  tab.click("Hurry it along")
  wait(5s)
  expect swatches(tab).size == 1
}

test "aiming elsewhere during a flight doesn't change what arrives" {
  tab = open_game()
  launch(tab, -40, 290)
  aim_with_sliders(tab, -90, 0)
  wait(4s)
  expect swatches(tab) == ["100"]
}

test "a flight that's interrupted still adds its one swatch, to its own round" {
  tab = open_game()
  launch(tab, -40, 290)
  wait(400ms)
  if each(true, false) {
    tab.reload()
  } else {
    tab.click("Round 3: Ochre")
    expect swatches(tab) == []
    tab.click("Round 1: Honey")
  }

  wait(4s)
  expect swatches(tab) == ["100"]
}

test "an earlier swatch brings back its aim, its color and its trail" {
  tab = open_game()
  attempt(tab, -90, 0)
  attempt(tab, -40, 290)
  on_first_trail = Vector { x: -400.0 }
  expect beam_at(tab, on_first_trail) != rgb(255, 255, 255)
  tab.click("Attempt 1: a miss")
  expect readings(tab) == ["-90°", "0.0°"] and paint(tab, "arrived") == "#000000ff"
  expect beam_at(tab, on_first_trail) == rgb(255, 255, 255)
  attempt(tab, -40, 290)
  expect swatches(tab) == ["miss", "100", "100"] and paint(tab, "arrived") == "#f6cb79ff"
}

test "two tabs that send at the same time each add their swatch" {
  (one, other) = (open_game(), open_game())
  aim_with_sliders(one, -40, 290)
  aim_with_sliders(other, -90, 0)
  one.click("Send a pulse")
  other.click("Send a pulse")
  wait(4s)
  expect swatches(one) == ["100", "miss"] and swatches(other) == ["100", "miss"]
  expect paint(one, "arrived") == "#f6cb79ff" and paint(other, "arrived") == "#000000ff"
}

test "once another tab has started over, the card shows the new painting's swatch" {
  (one, other) = (open_game(), open_game())
  for _ in 0..2 { attempt(one, -90, 0) }
  start_over(other)
  attempt(other, -40, 290)
  expect swatches(one) == ["100"] and percent_shown(one) == "100%"
}

test "a pulse that another tab has erased doesn't fly on, to land as some other swatch" {
  (one, other) = (open_game(), open_game())
  launch(one, -40, 290)
  one.hide()
  start_over(other)
  attempt(other, -90, 0)
  one.show()
  expect one.is_visible("Send a pulse") and swatches(one) == ["miss"]
}

test "swatches are still added when the browser can't save them" {
  tab = open_game()
  tab.set_storage_full(true)
  attempt(tab, -40, 290)
  attempt(tab, -90, 0)
  expect swatches(tab) == ["100", "miss"]
}

test "a damaged save starts a fresh sketchbook" {
  tab = open_game()
  reload_with(tab, `{"attempts":[{"round":"honey","aim":{"sun":999,"tilt":0}}]}`)
  attempt(tab, -40, 290)
  expect swatches(tab) == ["100"]
}

test "the page opens at the round and the aim that were last tried" {
  tab = open_game()
  tab.click("Round 5: Rose")
  attempt(tab, 26, -328)
  tab.reload()
  expect paint(tab, "target") == paint(tab, "arrived") and readings(tab) == ["26°", "-32.8°"]
  tab.click("Round 3: Ochre")
  expect readings(tab) == ["-50°", "0.0°"]
  tab.click("Round 5: Rose")
  expect readings(tab) == ["26°", "-32.8°"]
}

test "a poor match is shown in its own color, on the card and among the swatches" {
  tab = open_game()
  attempt(tab, 15, 0)

  // Worked by hand, 0.54 of air leaves 96.7% of a screen's red, 83.4% of its green and 56.4% of its
  // blue, which are levels 251, 235 and 198.
  expect paint(tab, "arrived") == "#fbebc6ff" and paint(tab, "target") == "#f6cb79ff"
  expect has_background(tab, ".swatches li span", "rgb(251, 235, 198)")
  expect has_background(tab, ".rounds button:nth-child(2) .dab", "rgb(237, 141, 32)")
}

test "her request stays in view with her remark, and on a phone so does Send" {
  request = "Air steals the blue from light. Send me some that has lost just a little."
  tab = open_game()
  tab.resize(390, 800)
  before = tab.bounding_box("Send a pulse")
  tab.click("Send a pulse")
  expect tab.is_visible(request)
  wait(4s)
  for words in ["72%", "Too pale. It wants a longer path through the air.", request] {
    box = tab.bounding_box(css("p, strong", text: words))
    expect box.y >= tab.bounding_box("The sky").y >= 0.0 and box.y + box.height <= 800.0
  }

  expect tab.bounding_box("Send a pulse") == before and before.y + before.height <= 800.0
}
