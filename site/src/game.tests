import json
import test_tabs { BrowserTab, wait }
import ./helpers {
  aim_with_sliders, attempt, beam_at, is_flying, launch, old_area, open_game, reload_with, rgb,
  store_book, stored_save, swatches,
}
import ./rules/aim { Aim }
import ./rules/sketchbook { Sketchbook }
import ./rules/vector { Vector }

with test_tabs

// From the left with no tilt, a pulse runs straight along the x axis, from -440 to the ground.
fn on_axis(x: F64) -> Vector { Vector { x } }

test "a pulse travels slowly, and leaves a trail that turns from white to yellow" {
  tab = open_game()
  launch(tab, -90, 0)
  wait(1s)
  expect is_flying(tab)
  expect beam_at(tab, on_axis(-400.0)) == rgb(255, 255, 255)
  expect beam_at(tab, on_axis(-180.0)).a == 0

  wait(3s)
  expect tab.is_visible("Send a pulse")

  // About 1.1 of air lies above this point, which leaves 30% of the blue, or 149 on a screen.
  low = beam_at(tab, on_axis(-181.0))
  expect low.r > 245 and 210 < low.g < 222 and 143 < low.b < 157
}

test "the lost light glows blue beside the trail, but not out in space" {
  tab = open_game()
  attempt(tab, -90, 0)
  wait(3s)
  haze = beam_at(tab, Vector { x: -270.0, y: 10.0 })
  expect haze.a > 60 and haze.b > haze.g > haze.r
  expect beam_at(tab, Vector { x: -420.0, y: 10.0 }).a == 0
}

test "changing rounds clears the sky, even in the middle of a flight" {
  tab = open_game()
  launch(tab, -90, 0)
  wait(1s)
  tab.click("Round 2: That orange")
  wait(1s)
  expect tab.is_visible("Send a pulse") and beam_at(tab, on_axis(-400.0)).a == 0
}

// The round and the aim of each attempt in the browser's storage.
fn saved_attempts(tab: BrowserTab) -> List<(Text, Int, Int)> {
  text = stored_save(tab) else return []
  kept = json.try_decode<Sketchbook>(text) else panic("the sketchbook can't be read")
  kept.attempts.map(it => ("{it.subject}", it.aim.sun, it.aim.tilt))
}

test "a send saves one attempt as it leaves, and hurrying, landing and looking back save none" {
  tab = open_game()
  aim_with_sliders(tab, -40, 290)
  expect saved_attempts(tab) == []
  tab.click("Send a pulse")
  expect saved_attempts(tab) == [("honey", 320, 290)]
  tab.click("Hurry it along")
  wait(4s)
  for button in ["Attempt 1: 100%", "Next color", "Increase Tilt"] { tab.click(button) }
  expect saved_attempts(tab) == [("honey", 320, 290)]
  tab.press("space")
  expect saved_attempts(tab) == [("honey", 320, 290), ("orange", 310, 1)]
}

test "a send keeps an attempt that another tab has saved, even before it has heard of it" {
  tab = open_game()
  var others = Sketchbook()
  others.record(:round(:rose), Aim { sun: 26, tilt: -328 })
  store_book(tab, others, is_heard: false)
  attempt(tab, -40, 290)
  expect saved_attempts(tab) == [("rose", 26, -328), ("honey", 320, 290)]
}

test "a pulse that's sent before this tab hears of a fresh start flies on, and is shown" {
  tab = open_game()
  for _ in 0..2 { attempt(tab, -90, 0) }
  store_book(tab, Sketchbook(), is_heard: false)
  attempt(tab, -40, 290)
  expect saved_attempts(tab) == [("honey", 320, 290)] and tab.is_visible("That's it exactly!")
}

test "swatches that an earlier version saved are carried on from, until the player starts over" {
  var earlier = Sketchbook()
  earlier.record(:round(:rose), Aim { sun: 26, tilt: -328 })
  tab = open_game()
  reload_with(tab, json.encode(earlier), area: old_area)
  expect tab.is_visible("Color 5 of 8") and swatches(tab) == ["100"]
  if each(true, false) {
    attempt(tab, -90, 0)
    tab.reload()
    expect swatches(tab) == ["100", "miss"]
  }

  helpers.start_over(tab)
  tab.reload()
  tab.click("Round 5: Rose")
  expect swatches(tab) == [] and tab.browser_messages() == []
}

test "starting over erases a round's attempt that this tab hasn't heard of" {
  tab = open_game()
  var others = Sketchbook()
  others.record(:round(:rose), Aim { sun: 26, tilt: -328 })
  store_book(tab, others, is_heard: false)
  helpers.start_over(tab)
  expect saved_attempts(tab) == []
}
