// Playing studies, which leaves the painting alone.
import test_tabs { BrowserTab, css, role }
import ./helpers {
  attempt, bare_painting, choose_study, match_study, old_area, open_game, paint, percent_shown,
  readings, rgb, said, save_area, scenery_at, swatches, tallies, title, wide_shot,
}
import ./rules/studies { all_studies, setting_of }
import ./rules/vector { polar }
import ./words

with test_tabs

// Its request, its color and its sky.
fn expect_study_17(tab: BrowserTab) {
  expect title(tab) == "Study 17" and tab.address() == "/#study-17"
  expect tab.texts(css(".request")) == ["I saw this one in light that had ridden dense air."]
  expect paint(tab, "target") == "#df4e01ff"

  // This is the canvas on her easel.
  world = setting_of(17).world
  (up, right) = (polar(world.painter_bearing, 1.0), polar(world.painter_bearing + 90.0, 1.0))
  expect scenery_at(tab, world.painter() + up * 4.0 + right * 12.0) == rgb(0xdf, 0x4e, 0x01)
}

test "a link opens a study, which plays as a round does and leaves the painting bare" {
  set_time_limit(120s)
  tab = open_game(address: "/#study-17")
  expect_study_17(tab)
  expect readings(tab) == ["-50°", "0.0°"] and swatches(tab) == []
  expect tab.stored_keys(save_area) == [] and tab.stored_keys(old_area) == []

  wide_shot(tab)
  expect swatches(tab) == ["miss"] and paint(tab, "arrived") == "#000000ff"
  expect percent_shown(tab) == "0%"
  expect tab.is_visible("That one got away into space. Its trail shows how close it came.")
  expect tallies(tab) == ["0 of 300 stars, from 1 pulse of sunlight.", bare_painting]

  wide_shot(tab)
  expect not tab.is_visible("Ask her for a hint")
  wide_shot(tab)
  tab.click("Ask her for a hint")
  expect tab.texts(css(".hint")) == ["She saw it with the sun at -172°. It's marked on the orbit."]
  attempt(tab, -172, -399)
  expect tab.is_visible("That's it exactly!") and swatches(tab) == ["miss", "miss", "miss", "100"]
  expect tallies(tab) == ["3 of 300 stars, from 4 pulses of sunlight.", bare_painting]
  expect tab.is_visible(role(:img, "Her painting, with 0 of 8 colors"))

  tab.click("Next color")
  expect title(tab) == "Study 18" and readings(tab) == ["-50°", "0.0°"]
  expect tab.address() == "/#study-18"
}

test "Next color goes round from 100, and a number means the same whatever has been played" {
  set_time_limit(120s)
  tab = open_game(address: "/#study-1")
  match_study(tab, 1)
  choose_study(tab, 100)
  match_study(tab, 100)
  tab.click("Next color")
  expect title(tab) == "Study 2"
  choose_study(tab, 17)
  expect_study_17(tab)
  tab.click("Round 5: Rose")
  expect tab.address() == "/"
}

test "on a phone, Send needs no scrolling with the longest request, remark and notice" {
  study = all_studies.max_by(it => words.request(:study(it)).size) else panic("no studies")
  tab = open_game(address: "/#study-{study}")
  tab.resize(390, 800)
  attempt(tab, 179, 0)
  expect said(tab).contains("That one hit the ground.")
  tab.visit("/#study-x")
  (notice, button) = (tab.bounding_box(role(:alert)), tab.bounding_box("Send a pulse"))
  expect notice.y >= 0.0 and button.y + button.height <= 800.0
}
