// Where the page opens, and how it and its address follow each other.
import test_tabs { css, role, wait }
import ./helpers {
  attempt, choose_study, match_study, no_such_study, notices, open_game, paint, readings, save_area,
  swatches, title, wide_shot,
}

with test_tabs

test "the page opens at the round and the aim that were last tried" {
  tab = open_game()
  tab.click("Round 5: Rose")
  attempt(tab, 26, -328)
  tab.reload()
  expect paint(tab, "target") == paint(tab, "arrived") and readings(tab) == ["26°", "-32.8°"]
  tab.click("Round 3: Ochre")
  expect readings(tab) == ["-50°", "0.0°"]
  tab.click("Round 5: Rose")
  expect readings(tab) == ["26°", "-32.8°"]
}

test "a study opens at the aim of its own last attempt" {
  tab = open_game()
  choose_study(tab, 5)
  wide_shot(tab)
  choose_study(tab, 6)
  expect readings(tab) == ["-50°", "0.0°"]
  choose_study(tab, 5)
  expect readings(tab) == ["-50°", "60.0°"] and swatches(tab) == ["miss"]
}

test "a study that there isn't is said to be missing until the next send or move" {
  tab = open_game(address: "/#study-{each("0", "07", "x", "", "%37")}")
  expect title(tab) == "Honey Color 1 of 8" and tab.address() == "/"
  for button in ["Increase Sun", "Studies", "Close"] { tab.click(button) }
  wait(1m)
  expect notices(tab) == [no_such_study] and tab.stored_keys(save_area) == []
  tab.click(each("Send a pulse", "Round 1: Honey"))
  expect notices(tab) == []
}

test "a tab that's already open follows its address, even from under the sheet or in mid-flight" {
  tab = open_game(address: "/#study-3")
  tab.click("Send a pulse")
  tab.click("Studies")
  tab.visit("/#study-4")
  expect title(tab) == "Study 4" and tab.is_visible("Send a pulse")
  expect not tab.is_visible(role(:dialog))
  for _ in 0..2 {
    tab.visit("/#study-101")
    expect title(tab) == "Study 3" and swatches(tab).size == 1 and notices(tab) == [no_such_study]
    tab.visit("/#study-4")
    expect title(tab) == "Study 4" and notices(tab) == []
  }
}

test "moving about adds nothing to the history, and keeps the rest of the address" {
  tab = open_game(address: "/?from=ann#study-9")
  tab.visit("/?from=ann#study-1")
  match_study(tab, 1)
  tab.click("Next color")
  tab.click("Round 5: Rose")
  expect tab.address() == "/?from=ann"
  choose_study(tab, 40)
  expect tab.address() == "/?from=ann#study-40"
  tab.back()
  expect title(tab) == "Study 9"
}

test "an address with no study leaves a round alone, and leads from a study to the last attempt" {
  tab = open_game()
  tab.click("Round 5: Rose")
  attempt(tab, 26, -328)
  tab.click("Round 3: Ochre")
  tab.visit("/#rose")
  expect title(tab) == "Ochre Color 3 of 8" and readings(tab) == ["-50°", "0.0°"]

  tab.visit("/#study-28")
  expect title(tab) == "Study 28"
  expect tab.texts(css(".request"))
    == ["I saw this one in light that had sifted through dust and crossed ozone."]

  tab.visit("/#top")
  expect title(tab) == "Rose Color 5 of 8" and readings(tab) == ["26°", "-32.8°"]
  expect notices(tab) == [] and tab.address() == "/#top"
}
