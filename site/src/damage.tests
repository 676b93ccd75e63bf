// What the page does with a save that it can't read in full.
import test_tabs { BrowserTab, becomes_true, css }
import ./helpers {
  attempt, bare_painting, choose_study, no_such_study, notices, old_area, open_game, paint,
  painting_tally, percent_shown, readings, reload_with, said, save_area, save_key, saved_text, send,
  start_over, store_save, swatches, title, wide_shot,
}

with test_tabs

const one_lost = "1 saved swatch couldn't be read. The rest are here."
const two_lost = "2 saved swatches couldn't be read. The rest are here."
const all_lost = "Your saved swatches couldn't be read, so this painting starts afresh."

// Sends three pulses, of 100%, 72% and 100%, and returns the save that they leave.
fn send_the_three(tab: BrowserTab) -> Text {
  attempt(tab, -40, 290)
  attempt(tab, -25, 300)
  tab.click("Round 5: Rose")
  attempt(tab, 26, -328)
  saved_text(tab)
}

fn without_second_sun(text: Str) -> Text { text.replace(`"sun":335`, `"sun":999`) }

fn swatches_of(tab: BrowserTab, round: Str) -> List<Text> {
  tab.click(round)
  swatches(tab)
}

fn expect_all_but_the_second(tab: BrowserTab) {
  expect tab.is_visible("Color 5 of 8") and readings(tab) == ["26°", "-32.8°"]
  expect swatches(tab) == ["100"] and swatches_of(tab, "Round 1: Honey") == ["100"]
  expect painting_tally(tab) == "6 of 24 stars, from 2 pulses of sunlight."
  expect notices(tab) == [one_lost]
}

fn expect_afresh(tab: BrowserTab) {
  expect tab.is_visible("Color 1 of 8") and readings(tab) == ["-25°", "30.0°"]
  expect painting_tally(tab) == bare_painting
  expect notices(tab) == [all_lost]
}

test "one damaged attempt is left out, and the page says so until the next send" {
  set_time_limit(120s)
  tab = open_game()
  damaged = without_second_sun(send_the_three(tab))
  reload_with(tab, damaged)
  expect_all_but_the_second(tab)

  tab.reload()
  expect notices(tab) == [one_lost] and saved_text(tab) == damaged
  tab.press("space")
  expect notices(tab) == []
  expect becomes_true(10s, () => swatches(tab) == ["100", "100"])

  tab.reload()
  expect notices(tab) == [] and painting_tally(tab) == "6 of 24 stars, from 3 pulses of sunlight."
}

test "the page opens at the last attempt that can be read, and counts those that can't" {
  tab = open_game()
  (most, _) =
    send_the_three(tab).replace(`"honey","aim":{"sun":320`, `"teal","aim":{"sun":320`).cut_last(',')
  reload_with(tab, most + `]}}]}`)
  expect tab.is_visible("Color 1 of 8") and readings(tab) == ["-25°", "30.0°"]
  expect swatches(tab) == ["72"] and swatches_of(tab, "Round 5: Rose") == []
  expect notices(tab) == [two_lost]
}

test "a save that's cut short starts the painting afresh, and the page says so" {
  set_time_limit(120s)
  tab = open_game()
  whole = send_the_three(tab)
  for size in [whole.size - 1, 60, 0] {
    reload_with(tab, whole.first_bytes(size))
    expect_afresh(tab)
  }
}

test "a damaged save in the old area is read by the same rules, and opening it saves nothing" {
  set_time_limit(120s)
  damaged = without_second_sun(send_the_three(open_game(browser: "elsewhere")))
  tab = open_game()
  reload_with(tab, damaged, area: old_area)
  expect_all_but_the_second(tab)
  expect tab.stored_keys(save_area) == [] and tab.stored_keys(old_area) == [save_key]

  start_over(tab)
  expect notices(tab) == []
  tab.reload()
  expect notices(tab) == [] and painting_tally(tab) == bare_painting
}

test "damage to the newer save doesn't bring back the old area's, which was erased" {
  set_time_limit(120s)
  erased = send_the_three(open_game(browser: "elsewhere"))
  tab = open_game()
  reload_with(tab, erased, area: old_area)
  start_over(tab)
  attempt(tab, -25, 300)
  expect swatches(tab) == ["72"]

  newer = saved_text(tab)
  for size in [60, 0] {
    reload_with(tab, newer.first_bytes(size))
    expect_afresh(tab)
  }
}

test "starting over ends the notice in every tab, even with no swatch left to erase" {
  (one, other) = (open_game(), open_game())
  reload_with(one, "", area: each(old_area, save_area))
  other.reload()
  expect notices(one) == [all_lost] and notices(other) == [all_lost]
  start_over(one)
  expect notices(one) == [] and notices(other) == []
  one.reload()
  expect notices(one) == []
}

test "a send ends the notice even if the browser can't save it" {
  tab = open_game()
  reload_with(tab, "")
  tab.set_storage_full(true)
  expect tab.is_visible(all_lost)
  attempt(tab, -40, 290)
  expect not tab.is_visible(all_lost) and swatches(tab) == ["100"]
}

test "a first visit, a whole save and an empty sketchbook have no notice" {
  tab = open_game()
  expect notices(tab) == []
  attempt(tab, -90, 0)
  tab.reload()
  expect notices(tab) == [] and swatches(tab) == ["miss"]
  start_over(tab)
  tab.reload()
  expect notices(tab) == []
}

test "an attempt that isn't even JSON any more is left out alone" {
  set_time_limit(120s)
  tab = open_game()
  reload_with(tab, send_the_three(tab).replace(`"sun":335`, `"sun":3x5`))
  expect_all_but_the_second(tab)
}

test "a hit whose light has lost its name isn't passed off as a miss" {
  tab = open_game()
  attempt(tab, -40, 290)
  reload_with(tab, saved_text(tab).replace("arrival", "arival"))
  expect_afresh(tab)
}

test "a light that has lost a digit keeps its percent, its stars and a remark" {
  tab = open_game(address: "/#study-17")
  attempt(tab, -172, -399)
  reload_with(tab, saved_text(tab).replace("9194178]", "194178]"))
  expect_dimmed(tab)

  send(tab)
  expect swatches(tab) == ["43", "100"] and said(tab) == "That's it exactly!"
  tab.click("Attempt 1: 43%")
  expect_dimmed(tab)
}

fn expect_dimmed(tab: BrowserTab) {
  expect paint(tab, "arrived") == "#954e01ff"
  expect percent_shown(tab) == "43%" and tab.count(css(".score .earned")) == 0
  expect said(tab) == "That aim was right. Send it again." and notices(tab) == []
}

test "a damaged save starts a fresh sketchbook" {
  tab = open_game()
  reload_with(tab, `{"attempts":[{"round":"honey","aim":{"sun":999,"tilt":0}}]}`)
  attempt(tab, -40, 290)
  expect swatches(tab) == ["100"]
}

test "a study's damaged attempt is left out and counted" {
  set_time_limit(120s)
  tab = open_game()
  send(tab)
  choose_study(tab, 5)
  wide_shot(tab)
  choose_study(tab, 6)
  wide_shot(tab)
  whole = saved_text(tab)
  store_save(tab, whole.replace(`-5","aim":{"sun":310`, `-5","aim":{"sun":999`))

  expect notices(open_game(address: "/#study-0")) == [one_lost, no_such_study]
  other = open_game()
  expect title(other) == "Study 6" and swatches(other) == ["miss"] and notices(other) == [one_lost]
  choose_study(other, 5)
  expect swatches(other) == []
  other.click("Round 1: Honey")
  expect swatches(other) == ["72"]
}
