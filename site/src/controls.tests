import test_tabs { wait }
import ./helpers { aim_with_sliders, is_flying, open_game, readings }

with test_tabs

test "the arrow keys aim, in larger steps with Shift" {
  tab = open_game()
  for key in ["right", "right", "left", "up", "up", "down"] { tab.press(key) }
  expect readings(tab) == ["-24°", "30.1°"]
  for key in ["shift+left", "shift+down"] { tab.press(key) }
  expect readings(tab) == ["-34°", "29.1°"]
  tab.key_down("up")
  tab.key_repeat("up")
  expect readings(tab) == ["-34°", "29.3°"]
}

test "a slider that has the focus is the only thing that its arrow keys move" {
  tab = open_game()
  tab.press_in("Tilt", "right")
  expect readings(tab) == ["-25°", "30.1°"]
}

test "the sun goes on round the orbit, and the tilt stops at its end" {
  tab = open_game()
  aim_with_sliders(tab, 179, -600)
  tab.click("Increase Sun")
  tab.click("Decrease Tilt")
  expect readings(tab) == ["-180°", "-60.0°"]
  tab.click("Decrease Sun")
  tab.click("Increase Tilt")
  expect readings(tab) == ["179°", "-59.9°"]
}

test "Space sends one pulse, however long it's held" {
  tab = open_game()
  tab.key_down("space")
  expect is_flying(tab)
  wait(3s)
  tab.key_repeat("space")
  expect tab.is_visible("Send a pulse")
}

test "a button that has the focus keeps Space for itself" {
  tab = open_game()
  tab.press_in("Increase Sun", "space")
  expect readings(tab) == ["-24°", "30.0°"] and tab.is_visible("Send a pulse")
}
