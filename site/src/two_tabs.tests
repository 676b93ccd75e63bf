// Two tabs share one save. A tab may act on it before it has heard what the other has done.
import test_tabs { wait }
import ./helpers {
  aim_with_sliders, attempt, bare_painting, choose_study, launch, open_game, paint, painting_tally,
  percent_shown, saved_attempts, send, start_over, store_book, swatches,
}
import ./rules/aim { Aim }
import ./rules/rounds { Round }
import ./rules/sketchbook { Sketchbook }

with test_tabs

test "two tabs that send at the same time each add their swatch" {
  (one, other) = (open_game(), open_game())
  aim_with_sliders(one, -40, 290)
  aim_with_sliders(other, -90, 0)
  one.click("Send a pulse")
  other.click("Send a pulse")
  wait(4s)
  expect swatches(one) == ["100", "miss"] and swatches(other) == ["100", "miss"]
  expect paint(one, "arrived") == "#f6cb79ff" and paint(other, "arrived") == "#000000ff"
}

test "once another tab has started over, the card shows the new painting's swatch" {
  (one, other) = (open_game(), open_game())
  for _ in 0..2 { attempt(one, -90, 0) }
  start_over(other)
  attempt(other, -40, 290)
  expect swatches(one) == ["100"] and percent_shown(one) == "100%"
}

test "a pulse that another tab has erased doesn't fly on, to land as some other swatch" {
  (one, other) = (open_game(), open_game())
  launch(one, -40, 290)
  one.hide()
  start_over(other)
  attempt(other, -90, 0)
  one.show()
  expect one.is_visible("Send a pulse") and swatches(one) == ["miss"]
}

test "a study's pulse flies on and counts when another tab starts a new painting" {
  set_time_limit(120s)
  one = open_game()
  for _ in 0..3 { send(one) }
  other = open_game()
  choose_study(one, 5)
  launch(one, -50, 600)
  start_over(other)
  wait(400ms)
  expect one.is_visible("On its way…") and swatches(one) == []

  wait(5s)
  for tab in [one, other] {
    choose_study(tab, 5)
    expect swatches(tab) == ["miss"]
    tab.click("Round 1: Honey")
    expect swatches(tab) == []
  }
}

test "a send keeps an attempt that another tab has saved, even before it has heard of it" {
  tab = open_game()
  var others = Sketchbook()
  others.record(:round(:rose), Aim { sun: 26, tilt: -328 })
  store_book(tab, others, is_heard: false)
  attempt(tab, -40, 290)
  expect saved_attempts(tab) == [("rose", 26, -328), ("honey", 320, 290)]
}

test "a pulse that's sent before this tab hears of a fresh start flies on, and is shown" {
  tab = open_game()
  for _ in 0..2 { attempt(tab, -90, 0) }
  store_book(tab, Sketchbook(), is_heard: false)
  attempt(tab, -40, 290)
  expect saved_attempts(tab) == [("honey", 320, 290)] and tab.is_visible("That's it exactly!")
}

test "starting over erases a round's attempt that this tab hasn't heard of" {
  tab = open_game()
  var others = Sketchbook()
  others.record(:round(:rose), Aim { sun: 26, tilt: -328 })
  store_book(tab, others, is_heard: false)
  start_over(tab)
  expect saved_attempts(tab) == []
}

test "starting over keeps the studies, even one that this tab hasn't heard of" {
  tab = open_game()
  attempt(tab, -40, 290)
  var book = Sketchbook()
  book.record(:round(:honey), Round.honey.setting().solution)
  book.record(:study(5), Aim { sun: 310, tilt: 600 })
  store_book(tab, book, is_heard: false)

  tab.click("Look at her painting")
  tab.click("Start a new painting")
  expect tab.is_visible("This one and its swatches will be gone. Your studies stay.")
  tab.click("Start over")
  expect tab.is_visible("Color 1 of 8") and swatches(tab) == []
  tab.reload()
  expect tab.is_visible("Study 5") and swatches(tab) == ["miss"]
  expect painting_tally(tab) == bare_painting
}
