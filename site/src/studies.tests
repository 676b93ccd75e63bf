// Playing studies, reaching them by their addresses, and keeping them apart from the painting.
import test_tabs { BrowserTab, css, role, wait }
import ./helpers {
  attempt, choose_study, launch, match_study, notices, old_area, open_game, paint, painting_tally,
  percent_shown, readings, reload_with, rgb, said, save_area, saved_text, scenery_at, send,
  start_over, store_save, stored_save, swatches, tallies, title, wide_shot,
}
import ./rules/studies { all_studies, setting }
import ./rules/vector { polar }
import ./words

with test_tabs

const bare_painting = "0 of 24 stars, from 0 pulses of sunlight."
const no_such_study = "There's no such study."

// Honey at 100% and 72%, and Rose at 100%, as the version before studies saved them.
const earlier_save = `{"attempts":[`
  + `{"round":"honey","aim":{"sun":320,"tilt":290},`
  + `"arrival":{"bands":[884131,1984620,3789708,5960125,7596325,9449665,9871419]}},`
  + `{"round":"honey","aim":{"sun":335,"tilt":300},`
  + `"arrival":{"bands":[2855096,4335907,6056854,7653569,8675655,9711719,9933342]}},`
  + `{"round":"rose","aim":{"sun":26,"tilt":-328},`
  + `"arrival":{"bands":[2456887,3663798,2881215,1891440,2330297,6424327,9397678]}}]}`

// Its request, its color and its sky.
fn expect_study_17(tab: BrowserTab) {
  expect title(tab) == "Study 17" and tab.address() == "/#study-17"
  expect tab.texts(css(".request")) == ["I saw this one in light that had ridden dense air."]
  expect paint(tab, "target") == "#df4e01ff"

  // This is the canvas on her easel.
  world = setting(17).world
  (up, right) = (polar(world.painter_bearing, 1.0), polar(world.painter_bearing + 90.0, 1.0))
  expect scenery_at(tab, world.painter() + up * 4.0 + right * 12.0) == rgb(0xdf, 0x4e, 0x01)
}

test "a link opens a study, which plays as a round does and leaves the painting bare" {
  set_time_limit(120s)
  tab = open_game(address: "/#study-17")
  expect_study_17(tab)
  expect readings(tab) == ["-50°", "0.0°"] and swatches(tab) == []
  expect tab.stored_keys(save_area) == [] and tab.stored_keys(old_area) == []

  wide_shot(tab)
  expect swatches(tab) == ["miss"] and paint(tab, "arrived") == "#000000ff"
  expect percent_shown(tab) == "0%"
  expect tab.is_visible("That one got away into space. Its trail shows how close it came.")
  expect tallies(tab) == ["0 of 300 stars, from 1 pulse of sunlight.", bare_painting]

  wide_shot(tab)
  expect not tab.is_visible("Ask her for a hint")
  wide_shot(tab)
  tab.click("Ask her for a hint")
  expect tab.texts(css(".hint")) == ["She saw it with the sun at -172°. It's marked on the orbit."]
  attempt(tab, -172, -399)
  expect tab.is_visible("That's it exactly!") and swatches(tab) == ["miss", "miss", "miss", "100"]
  expect tallies(tab) == ["3 of 300 stars, from 4 pulses of sunlight.", bare_painting]
  expect tab.is_visible(role(:img, "Her painting, with 0 of 8 colors"))

  tab.click("Next color")
  expect title(tab) == "Study 18" and readings(tab) == ["-50°", "0.0°"]
  expect tab.address() == "/#study-18"
}

test "Next color goes round from 100, and a number means the same whatever has been played" {
  set_time_limit(120s)
  tab = open_game(address: "/#study-1")
  match_study(tab, 1)
  choose_study(tab, 100)
  match_study(tab, 100)
  tab.click("Next color")
  expect title(tab) == "Study 2"
  choose_study(tab, 17)
  expect_study_17(tab)
  tab.click("Round 5: Rose")
  expect tab.address() == "/"
}

test "an earlier save goes on with studies, which outlast a new painting" {
  set_time_limit(120s)
  tab = open_game()
  reload_with(tab, earlier_save)
  expect title(tab) == "Rose Color 5 of 8" and notices(tab) == []
  tab.visit("/#study-5")
  expect title(tab) == "Study 5" and stored_save(tab) == earlier_save
  wide_shot(tab)
  expect painting_tally(tab) == "6 of 24 stars, from 3 pulses of sunlight."

  for (address, notice) in [("/", none), ("/#study-101", some(no_such_study))] {
    other = open_game(address: address)
    expect title(other) == "Study 5" and other.address() == "/#study-5"
    expect readings(other) == ["-50°", "60.0°"] and swatches(other) == ["miss"]
    expect notices(other).join("") == (notice else "")
  }

  start_over(tab)
  expect title(tab) == "Honey Color 1 of 8" and readings(tab) == ["-25°", "30.0°"]
  expect tab.address() == "/" and swatches(tab) == []
  for _ in 0..2 {
    expect tallies(tab) == ["0 of 300 stars, from 1 pulse of sunlight.", bare_painting]
    choose_study(tab, 5)
    expect swatches(tab) == ["miss"]
    tab.reload()
  }
}

test "a study's pulse flies on and counts when another tab starts a new painting" {
  set_time_limit(120s)
  one = open_game()
  for _ in 0..3 { send(one) }
  other = open_game()
  choose_study(one, 5)
  launch(one, -50, 600)
  start_over(other)
  wait(400ms)
  expect one.is_visible("On its way…") and swatches(one) == []

  wait(5s)
  for tab in [one, other] {
    choose_study(tab, 5)
    expect swatches(tab) == ["miss"]
    tab.click("Round 1: Honey")
    expect swatches(tab) == []
  }
}

test "a new painting takes away a round's hint, and not a study's" {
  set_time_limit(120s)
  tab = open_game()
  for button in ["Round 1: Honey", "Studies"] {
    tab.click(button)
    if button == "Studies" { tab.click("Study 5, 0 stars") }
    for _ in 0..3 { wide_shot(tab) }
    tab.click("Ask her for a hint")
  }

  start_over(tab)
  expect tab.count(css(".hint")) == 0
  choose_study(tab, 5)
  expect tab.has_text(css(".hint"), "She saw it with the sun at")
}

test "a study's damaged attempt is left out and counted" {
  set_time_limit(120s)
  tab = open_game()
  send(tab)
  choose_study(tab, 5)
  wide_shot(tab)
  choose_study(tab, 6)
  wide_shot(tab)
  whole = saved_text(tab)
  store_save(tab, whole.replace(`-5","aim":{"sun":310`, `-5","aim":{"sun":999`))

  one_lost = "1 saved swatch couldn't be read. The rest are here."
  expect notices(open_game(address: "/#study-0")) == [one_lost, no_such_study]
  other = open_game()
  expect title(other) == "Study 6" and swatches(other) == ["miss"] and notices(other) == [one_lost]
  choose_study(other, 5)
  expect swatches(other) == []
  other.click("Round 1: Honey")
  expect swatches(other) == ["72"]
}

test "a study that there isn't is said to be missing until the next send or move" {
  tab = open_game(address: "/#study-{each("0", "07", "x", "", "%37")}")
  expect title(tab) == "Honey Color 1 of 8" and tab.address() == "/"
  for button in ["Increase Sun", "Studies", "Close"] { tab.click(button) }
  wait(1m)
  expect notices(tab) == [no_such_study] and tab.stored_keys(save_area) == []
  tab.click(each("Send a pulse", "Round 1: Honey"))
  expect notices(tab) == []
}

test "a tab that's already open follows its address, even from under the sheet or in mid-flight" {
  tab = open_game(address: "/#study-3")
  tab.click("Send a pulse")
  tab.click("Studies")
  tab.visit("/#study-4")
  expect title(tab) == "Study 4" and tab.is_visible("Send a pulse")
  expect not tab.is_visible(role(:dialog))
  for _ in 0..2 {
    tab.visit("/#study-101")
    expect title(tab) == "Study 3" and swatches(tab).size == 1 and notices(tab) == [no_such_study]
    tab.visit("/#study-4")
    expect title(tab) == "Study 4" and notices(tab) == []
  }
}

test "moving about adds nothing to the history, and keeps the rest of the address" {
  tab = open_game(address: "/?from=ann#study-9")
  tab.visit("/?from=ann#study-1")
  match_study(tab, 1)
  tab.click("Next color")
  tab.click("Round 5: Rose")
  expect tab.address() == "/?from=ann"
  choose_study(tab, 40)
  expect tab.address() == "/?from=ann#study-40"
  tab.back()
  expect title(tab) == "Study 9"
}

test "on a phone, Send needs no scrolling with the longest request, remark and notice" {
  study = all_studies.max_by(it => words.request(:study(it)).size) else panic("no studies")
  tab = open_game(address: "/#study-{study}")
  tab.resize(390, 800)
  attempt(tab, 179, 0)
  expect said(tab).contains("That one hit the ground.")
  tab.visit("/#study-x")
  (notice, button) = (tab.bounding_box(role(:alert)), tab.bounding_box("Send a pulse"))
  expect notice.y >= 0.0 and button.y + button.height <= 800.0
}
