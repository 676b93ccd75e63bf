// What's saved, and what the page makes of a whole save. damage.tests has the rest.
import json
import test_tabs { TabStorageArea, wait }
import ./helpers {
  aim_with_sliders, attempt, bare_painting, choose_study, no_such_study, notices, old_area,
  open_game, painting_tally, readings, reload_with, save_area, saved_attempts, start_over,
  stored_save, swatches, tallies, title, wide_shot,
}
import ./rules/aim { Aim }
import ./rules/sketchbook { Sketchbook }

with test_tabs

// Honey at 100% and 72%, and Rose at 100%, as the version before studies saved them.
const save_before_studies = `{"attempts":[`
  + `{"round":"honey","aim":{"sun":320,"tilt":290},`
  + `"arrival":{"bands":[884131,1984620,3789708,5960125,7596325,9449665,9871419]}},`
  + `{"round":"honey","aim":{"sun":335,"tilt":300},`
  + `"arrival":{"bands":[2855096,4335907,6056854,7653569,8675655,9711719,9933342]}},`
  + `{"round":"rose","aim":{"sun":26,"tilt":-328},`
  + `"arrival":{"bands":[2456887,3663798,2881215,1891440,2330297,6424327,9397678]}}]}`

test "a send saves one attempt as it leaves, and hurrying, landing and looking back save none" {
  tab = open_game()
  aim_with_sliders(tab, -40, 290)
  expect saved_attempts(tab) == []
  tab.click("Send a pulse")
  expect saved_attempts(tab) == [("honey", 320, 290)]
  tab.click("Hurry it along")
  wait(4s)
  for button in ["Attempt 1: 100%", "Next color", "Increase Tilt"] { tab.click(button) }
  expect saved_attempts(tab) == [("honey", 320, 290)]
  tab.press("space")
  expect saved_attempts(tab) == [("honey", 320, 290), ("orange", 310, 1)]
}

// The other areas can lose a minute of saves if the browser is killed.
test "whatever the player does, the page saves only in the area that outlasts a crash" {
  set_time_limit(120s)
  tab = open_game()
  attempt(tab, -40, 290)
  tab.run_random_steps(30)
  tab.reload()
  start_over(tab)
  for area in TabStorageArea.all {
    expect tab.stored_keys(area).is_empty() == (area != save_area)
  }
}

test "swatches are still added when the browser can't save them" {
  tab = open_game()
  tab.set_storage_full(true)
  attempt(tab, -40, 290)
  attempt(tab, -90, 0)
  expect swatches(tab) == ["100", "miss"]
}

test "swatches in the old storage area are carried on from, until the player starts over" {
  var book = Sketchbook()
  book.record(:round(:rose), Aim { sun: 26, tilt: -328 })
  tab = open_game()
  reload_with(tab, json.encode(book), area: old_area)
  expect tab.is_visible("Color 5 of 8") and swatches(tab) == ["100"]
  if each(true, false) {
    attempt(tab, -90, 0)
    tab.reload()
    expect swatches(tab) == ["100", "miss"]
  }

  start_over(tab)
  tab.reload()
  tab.click("Round 5: Rose")
  expect swatches(tab) == [] and tab.browser_messages() == []
}

test "a save from before studies goes on with them, and they outlast a new painting" {
  set_time_limit(120s)
  tab = open_game()
  reload_with(tab, save_before_studies)
  expect title(tab) == "Rose Color 5 of 8" and notices(tab) == []
  tab.visit("/#study-5")
  expect title(tab) == "Study 5" and stored_save(tab) == save_before_studies
  wide_shot(tab)
  expect painting_tally(tab) == "6 of 24 stars, from 3 pulses of sunlight."

  for (address, notice) in [("/", none), ("/#study-101", some(no_such_study))] {
    other = open_game(address: address)
    expect title(other) == "Study 5" and other.address() == "/#study-5"
    expect readings(other) == ["-50°", "60.0°"] and swatches(other) == ["miss"]
    expect notices(other).join("") == (notice else "")
  }

  start_over(tab)
  expect title(tab) == "Honey Color 1 of 8" and readings(tab) == ["-25°", "30.0°"]
  expect tab.address() == "/" and swatches(tab) == []
  for _ in 0..2 {
    expect tallies(tab) == ["0 of 300 stars, from 1 pulse of sunlight.", bare_painting]
    choose_study(tab, 5)
    expect swatches(tab) == ["miss"]
    tab.reload()
  }
}
