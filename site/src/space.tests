import test_tabs { BrowserTab, css, role, wait }
import ./helpers { is_flying, let_it_land, open_game, readings, swatches }

with test_tabs

fn is_in_dialog(tab: BrowserTab) -> Bool { tab.is_visible(role(:dialog)) }

fn press_space_and_wait(tab: BrowserTab) {
  tab.press("space")
  let_it_land(tab)
}

fn tab_to(tab: BrowserTab, target: Str) {
  for _ in 0..30 {
    tab.press("tab")
    if tab.is_focused(target) { return }
  }

  panic("Tab never reaches {target}")
}

test "Space sends a new aim after a click on a swatch" {
  tab = open_game()
  tab.click("Send a pulse")
  let_it_land(tab)
  tab.click("Attempt 1: 72%")
  tab.press("shift+left")
  press_space_and_wait(tab)
  expect swatches(tab) == ["72", "86"] and readings(tab) == ["-35°", "30.0°"]
}

test "Space sends in the round whose dab was clicked" {
  tab = open_game()
  tab.click("Round 2: That orange")
  tab.press("left")
  press_space_and_wait(tab)
  expect swatches(tab) == ["miss"] and readings(tab) == ["-51°", "0.0°"]
  tab.click("Round 1: Honey")
  expect swatches(tab) == []
}

test "Space doesn't press a plus that was clicked" {
  tab = open_game()
  tab.click("Increase Tilt")
  press_space_and_wait(tab)
  expect swatches(tab) == ["72"] and readings(tab) == ["-25°", "30.1°"]
}

test "Space sends once instructions that a click opened have closed" {
  tab = open_game()
  tab.click("How to play")
  expect is_in_dialog(tab)
  if each(true, false) { tab.click("Got it") } else { tab.press("escape") }
  press_space_and_wait(tab)
  expect not is_in_dialog(tab) and swatches(tab) == ["72"]
}

test "the Space that closes the painting sends nothing, and the next one sends" {
  tab = open_game()
  tab.click("Look at her painting")
  expect is_in_dialog(tab)
  press_space_and_wait(tab)
  expect not is_in_dialog(tab) and swatches(tab) == []
  press_space_and_wait(tab)
  expect not is_in_dialog(tab) and swatches(tab) == ["72"]
}

test "a button that Tab reached keeps Space until an arrow aims, and keeps Enter after that" {
  tab = open_game()
  tab_to(tab, "Increase Sun")
  press_space_and_wait(tab)
  expect swatches(tab) == [] and readings(tab) == ["-24°", "30.0°"]
  for _ in 0..2 { tab.press("left") }
  press_space_and_wait(tab)
  expect swatches(tab) == ["73"] and readings(tab) == ["-26°", "30.0°"]
  tab.press("enter")
  let_it_land(tab)
  expect swatches(tab) == ["73"] and readings(tab) == ["-25°", "30.0°"]
  tab.press("tab")
  expect tab.is_focused("Decrease Tilt")
}

test "Space that's held after a click sends one pulse, and neither hurries it nor presses" {
  tab = open_game()
  tab.click("Sound")
  tab.key_down("space")
  for tick in 1..=6 {
    wait(400ms)
    tab.key_repeat("space")

    // This flight takes 1.8 seconds, or 0.3 if it's hurried.
    if tick <= 4 { expect is_flying(tab) }
  }

  expect not is_flying(tab)
  tab.key_up("space")
  let_it_land(tab)
  expect swatches(tab) == ["72"] and tab.attribute("Sound", "aria-pressed") == "true"
}

test "Space after a click on Send sends one pulse at its usual pace" {
  tab = open_game()
  tab.click("Send a pulse")
  let_it_land(tab)
  tab.press("space")
  wait(1600ms)
  expect is_flying(tab)
  let_it_land(tab)
  expect swatches(tab) == ["72", "72"]
}

test "Tab gives Space to the next button after a click or an arrow" {
  tab = open_game()
  if each(true, false) {
    tab.click("Increase Sun")
  } else {
    tab_to(tab, "Increase Sun")
    tab.press("right")
  }

  tab.press("tab")
  press_space_and_wait(tab)
  expect swatches(tab) == [] and readings(tab) == ["-24°", "29.9°"]
}

test "a button that was clicked takes Space again once the keyboard has come back to it" {
  tab = open_game()
  tab.click("Look at her painting")
  tab.press("escape")

  // It's the last button, so Tab leaves the page.
  for key in ["tab", "shift+tab", "space"] { tab.press(key) }
  expect is_in_dialog(tab) and not is_flying(tab)
}

test "a button that a screen reader moves to takes Space, even after a click" {
  tab = open_game()
  tab.click("Increase Tilt")
  tab.press_in("Increase Sun", "space")
  expect not is_flying(tab) and readings(tab) == ["-24°", "30.1°"]
}

test "Space sends after a click on the button that Tab had reached" {
  tab = open_game()
  tab_to(tab, "Increase Tilt")
  tab.click("Increase Tilt")
  press_space_and_wait(tab)
  expect swatches(tab) == ["72"] and readings(tab) == ["-25°", "30.1°"]
}

test "Space sends while Shift is still down from aiming" {
  tab = open_game()
  tab.key_down("shift")
  tab.press("left")
  press_space_and_wait(tab)
  expect swatches(tab) == ["86"] and readings(tab) == ["-35°", "30.0°"]
}

test "Shift+Space sends and hurries, and doesn't press a button that was clicked" {
  tab = open_game()
  tab.click("Increase Tilt")
  for _ in 0..2 {
    tab.press("shift+space")
    expect is_flying(tab)
  }

  // This flight takes 1.8 seconds, or 0.3 if it's hurried.
  wait(1s)
  expect swatches(tab) == ["72"] and readings(tab) == ["-25°", "30.1°"]
}

test "Shift+Space presses a button that Tab reached, and sends nothing" {
  tab = open_game()
  tab.click("Decrease Sun")
  for _ in 0..2 { tab.press("tab") }
  expect tab.is_focused("Increase Sun") and readings(tab) == ["-26°", "30.0°"]
  tab.press("shift+space")
  expect not is_flying(tab) and swatches(tab) == [] and readings(tab) == ["-25°", "30.0°"]
}

test "Space with Ctrl, Alt or Meta sends nothing, with or without Shift" {
  tab = open_game()
  for modifier in ["ctrl", "alt", "meta"] {
    for key in ["space", "shift+space"] { tab.press("{modifier}+{key}") }
  }

  expect not is_flying(tab)
  tab.press("space")
  expect is_flying(tab)
}

fn pushed_down(tab: BrowserTab) -> Int { tab.count(css("button:active")) }

test "Space, with or without Shift, doesn't leave a clicked button looking pushed down" {
  tab = open_game()
  tab.click("Increase Tilt")
  if each(true, false) { tab.key_down("shift") }
  tab.key_down("space")
  expect pushed_down(tab) == 0
  tab.key_up("space")
  expect pushed_down(tab) == 0 and tab.is_focused("Increase Tilt")
}

test "a button that the keyboard reached looks pushed down for just as long as Space is held" {
  tab = open_game()
  tab_to(tab, "Increase Tilt")
  tab.key_down("space")
  expect pushed_down(tab) == 1
  tab.key_up("space")
  expect pushed_down(tab) == 0
}

type Way = mouse | keyboard

test "a dialog's button keeps Space only if the keyboard alone opened it and closed it" {
  tab = open_game()
  (opened_by, closed_by) = (each(Way.all), each(Way.all))
  if opened_by == :mouse {
    tab.click("How to play")
  } else {
    tab_to(tab, "How to play")
    tab.press("space")
  }

  tab_to(tab, "Got it")
  if closed_by == :mouse { tab.click("Got it") } else { tab.press("space") }
  expect not is_in_dialog(tab) and not is_flying(tab)
  tab.press("space")
  is_keyboard_alone = opened_by == :keyboard and closed_by == :keyboard
  expect is_in_dialog(tab) == is_keyboard_alone and is_flying(tab) != is_keyboard_alone
}

test "Space sends once the keyboard has started a new painting, in a dialog that a click opened" {
  tab = open_game()
  tab.click("Look at her painting")
  for target in ["Start a new painting", "Start over"] {
    tab_to(tab, target)
    press_space_and_wait(tab)
  }

  expect not is_in_dialog(tab) and swatches(tab) == []
  press_space_and_wait(tab)
  expect not is_in_dialog(tab) and swatches(tab) == ["72"]
}

test "Space that goes down in a dialog does nothing more once the dialog has closed" {
  tab = open_game()
  if each(Way.all) == :mouse {
    tab.click("Look at her painting")
  } else {
    tab_to(tab, "Look at her painting")
    tab.press("enter")
  }

  tab.key_down("space")
  tab.press("escape")
  tab.key_repeat("space")
  tab.key_up("space")
  expect not is_in_dialog(tab) and not is_flying(tab)
}

test "Space that sent a pulse presses nothing in a dialog that opens while it's held" {
  tab = open_game()
  tab.key_down("space")
  tab.click("Look at her painting")
  tab.key_repeat("space")
  tab.key_up("space")
  expect is_in_dialog(tab)
}

test "Space that sent a pulse doesn't press a button that the mouse is down on" {
  tab = open_game()
  tab.key_down("space")
  tab.hover("Increase Tilt")
  tab.pointer_down()
  tab.key_up("space")
  tab.pointer_up()
  let_it_land(tab)
  expect swatches(tab) == ["72"] and readings(tab) == ["-25°", "30.1°"]
}

test "Space that goes down on a button sends nothing, even if an arrow aims while it's held" {
  tab = open_game()
  tab_to(tab, "Increase Tilt")
  tab.key_down("space")
  tab.press("left")
  tab.key_repeat("space")
  tab.key_up("space")
  expect not is_flying(tab) and readings(tab) == ["-26°", "30.1°"]
}
