import test_tabs { css, role }
import ./helpers {
  choose_study, has_background, match_study, open_game, readings, rgb, swatches, tallies, title,
  wide_shot,
}
import ./rules/studies { all_studies }

with test_tabs

test "the sheet has every study's number, color and stars, and counts studies alone" {
  tab = open_game()
  wide_shot(tab)
  choose_study(tab, 17)
  expect title(tab) == "Study 17" and readings(tab) == ["-50°", "0.0°"] and swatches(tab) == []
  wide_shot(tab)
  match_study(tab, 17)

  tab.click("Studies")
  expect tab.texts(css(".study-number")) == all_studies.map(study => "{study}")
  expect tab.texts(css(".tally")) == ["3 of 300 stars, from 2 pulses of sunlight."]
  expect tab.count(css("dialog .earned")) == 3 and tab.count(css("#choice-17 .earned")) == 3
  expect tab.name_of(css("dialog [aria-current=step]")) == "Study 17, 3 stars"
  expect has_background(tab, "#choice-1 .dab", "rgb(243, 180, 80)")
  expect has_background(tab, "#choice-17 .dab", "rgb(223, 78, 1)")
  tab.click("Close")
  expect not tab.is_visible(role(:dialog)) and title(tab) == "Study 17"
}

test "the keys choose a study, and neither aim nor send while they do" {
  tab = open_game()
  tab.press_in("Studies", "enter")
  for key in ["up", "left", "down", "down", "down", "up", "right", "right", "left", "tab"] {
    tab.press(key)
  }

  expect tab.is_focused("Study 23, 0 stars") and readings(tab) == ["-25°", "30.0°"]
  tab.press(each("enter", "space"))
  expect title(tab) == "Study 23" and tab.is_visible("Send a pulse") and tab.is_focused("Studies")
  tab.press("enter")
  expect tab.is_focused("Study 23, 0 stars")
}

test "the arrow keys go on from one row to the next, and stop at the sheet's end" {
  tab = open_game(address: "/#study-10")
  tab.click("Studies")
  for (key, presses, reached) in [
    ("right", 1, 11), ("left", 1, 10), ("down", 9, 100), ("down", 1, 100), ("right", 1, 100),
    ("left", 1, 99), ("down", 1, 99),
  ] {
    for _ in 0..presses { tab.press(key) }
    expect tab.is_focused("Study {reached}, 0 stars")
  }

  expect title(tab) == "Study 10" and readings(tab) == ["-50°", "0.0°"]
}

test "on a small phone, the sheet needs no scrolling sideways" {
  tab = open_game()
  tab.resize(320, 568)
  tab.click("Studies")
  expect not tab.overflows_horizontally(css("html, dialog, dialog li"))
  expect tab.bounding_box(css("#choice-100")).width >= 24.0
}

// The tests of the rules don't run in a browser, whose arithmetic might differ.
test "every study can be matched in the page, and Next color then opens the sheet" {
  set_time_limit(10m)
  tab = open_game()
  choose_study(tab, 1)
  for study in all_studies {
    expect title(tab) == "Study {study}"
    match_study(tab, study)
    expect swatches(tab) == ["100"]
    tab.click("Next color")
  }

  expect tab.is_visible(role(:dialog, "Studies"))
  tab.press("escape")
  expect tallies(tab) == [
    "300 of 300 stars, from 100 pulses of sunlight.",
    "0 of 24 stars, from 0 pulses of sunlight.",
  ]
}
