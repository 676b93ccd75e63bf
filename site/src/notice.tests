import test_tabs { BrowserTab, css, role, wait }
import ./helpers { open_game, send, store_save, swatches }

with test_tabs

// This brings up the longest notice.
fn reload_with_damage(tab: BrowserTab) {
  store_save(tab, "", is_heard: false)
  tab.reload()
}

test "the notice is in view and covers no control, even if the page had been scrolled" {
  tab = open_game()
  (width, height) = each((1280, 800), (390, 760), (320, 568), (568, 320))
  tab.resize(width, height)
  tab.click("Round 8: Mulberry")
  reload_with_damage(tab)
  wait(400ms)

  notice = tab.bounding_box(role(:alert))
  expect notice.x >= 0.0 and notice.x + notice.width <= F64(width)
  expect notice.width == tab.bounding_box("The sky").width
  expect notice.y >= 0.0 and notice.y + notice.height <= F64(height)
  expect not tab.overflows_horizontally(role(:alert))
  for control in tab.bounding_boxes(css("button, input, .stage")) {
    expect not notice.overlaps(control)
  }
}

test "the Send button stays under the finger as the notice goes" {
  tab = open_game()
  tab.resize(390, 760)
  reload_with_damage(tab)
  before = tab.bounding_box("Send a pulse")
  tab.click("Send a pulse")
  expect not tab.is_visible(role(:alert)) and tab.bounding_box("Hurry it along") == before
}

test "the notice takes no focus, and outlasts everything but a send" {
  tab = open_game()
  reload_with_damage(tab)
  expect tab.count(css(":focus")) == 0
  tab.focus("Tilt")
  wait(1m)
  expect tab.is_focused("Tilt")

  for button in ["Round 2: That orange", "Increase Sun", "How to play", "Got it"] {
    tab.click(button)
  }

  for key in ["escape", "left"] { tab.press(key) }
  expect tab.count(role(:alert)) == 1
  send(tab)
  expect tab.count(role(:alert)) == 0 and swatches(tab) == ["miss"]
}
