// Whatever the player has done, a press of Space does just one of two things: what Enter would do,
// or what the Send button would. These tests play in two browsers at once. One gets Space, its twin
// gets whichever of those the rules call for, and the two have to go on showing the same page.
// Shift may be down for any part of the press, and the twin never hears of it.
import json
import random
import test_tabs { BrowserTab, css, role, wait }
import ./helpers { open_game, store_book }
import ./rules/aim { Aim }
import ./rules/sketchbook { Sketchbook }

with test_tabs

type Pointer = mouse | finger

table Key  | chord: Str {
  tab      | "tab"
  back_tab | "shift+tab"
  left     | "left"
  fast_up  | "shift+up"
  enter    | "enter"
  escape   | "escape"
}

// A click's number picks one of the buttons that are within reach, so new buttons are tried too.
type Move = click(Pointer, Int) | key(Key) | pause

// Whether Shift is down as Space goes down, as it repeats, and as it comes up.
data Shift { at_start: Bool = false, at_repeat: Bool = false, at_end: Bool = false }

type Twins { player: BrowserTab, twin: BrowserTab, is_tabbing: Bool = false }

fn Twins.new() -> Twins {
  var twins = Twins { player: open_game(), twin: open_game(browser: "twin") }
  twins.start_afresh()
  twins
}

// Three tries and one star bring out every kind of button.
fn Twins.start_afresh(edit self) {
  aim = Aim { sun: 322, tilt: 322 }
  var book = Sketchbook()
  for _ in 0..3 { book.record(:round(:honey), aim) }

  @is_tabbing = false
  for tab in [@player, @twin] {
    store_book(tab, book)

    // A reload would stay in a study that had been opened.
    tab.visit("/")
    expect tab.is_visible("Next color") and tab.is_visible("Ask her for a hint")
  }
}

fn click(tab: BrowserTab, pointer: Pointer, number: Int) {
  top_layer = match tab.count(css("dialog")) {
    0 => "main"
    1 => "dialog"
    else => "dialog:not(.exhibit)"
  }

  buttons = tab.bounding_boxes(css("{top_layer} button"))
  (button, layer) = (buttons[number % buttons.size], tab.bounding_box(css(top_layer)))
  (x, y) = (button.x - layer.x + button.width / 2.0, button.y - layer.y + button.height / 2.0)
  match pointer {
    :mouse => {
      tab.point_at(css(top_layer), x, y)
      tab.pointer_down()
      tab.pointer_up()
    }
    :finger => {
      tab.finger_down(css(top_layer), x, y)
      tab.finger_up()
    }
  }
}

fn Twins.is_in_dialog(self) -> Bool { @twin.count(css("dialog")) > 0 }

fn Twins.make(edit self, move: Move) {
  match move {
    :click(pointer, number) => {
      @is_tabbing = false
      for tab in [@player, @twin] { click(tab, pointer, number) }
    }
    :key(key) => {
      if not @is_in_dialog() {
        if key is :tab | :back_tab { @is_tabbing = true }
        if key is :left | :fast_up { @is_tabbing = false }
      }

      for tab in [@player, @twin] {
        tab.press(key.chord)

        // If two test browsers both back out of their pages, the first is put back in and the
        // second isn't. So each comes back by itself.
        if key == :back_tab and tab.count(css(":focus")) == 0 { tab.press("tab") }
      }
    }
    :pause => wait(1s)
  }
}

// A button is pressed as Space is let go, so it's only a press that sends which is held through a
// move here.
fn Twins.press_space(edit self, shift: Shift = Shift {}, meanwhile: Move? = none) {
  is_for_button = @is_in_dialog() or (@is_tabbing and @twin.count(css("button:focus")) == 1)
  @move_shift(false, shift.at_start)
  @player.key_down("space")
  @move_shift(shift.at_start, false)
  if is_for_button {
    @twin.press("enter")
  } else {
    @twin.fire_event(css(".send"), "click")
    if meanwhile is some(move) { @make(move) }
  }

  @move_shift(false, shift.at_repeat)
  @player.key_repeat("space")
  @move_shift(shift.at_repeat, shift.at_end)
  @player.key_up("space")
  @move_shift(shift.at_end, false)
}

fn Twins.move_shift(self, was_down: Bool, is_down: Bool) {
  if is_down == was_down { return }
  if is_down { @player.key_down("shift") } else { @player.key_up("shift") }
}

// The page and its focus. The tooltip is left out, since any key can bring one up.
fn state_of(tab: BrowserTab) -> Text {
  screen = tab.screen()
  page = screen.strip_suffix(tab.texts(role(:tooltip)).join("")) else screen
  focus = if tab.count(css("button:focus")) == 1 { tab.name_of(css(":focus")) } else { "no button" }
  "{page.trim()}\nThe focus is on {focus}"
}

fn Twins.expect_alike(self) { expect state_of(@player) == state_of(@twin) }

test "after a click or a tap on any button, Space does what it should, and so does the next" {
  set_time_limit(5m)
  pointer = each(Pointer.all)
  var twins = Twins()
  for number in 0..twins.player.count(css("button")) {
    twins.make(:click(pointer, number))
    for _ in 0..2 {
      twins.press_space()
      twins.expect_alike()
    }

    twins.start_afresh()
  }
}

fn draw_move(edit rng: random.Rng) -> Move {
  match rng.below(8) {
    0 | 1 => :click(Pointer.all[rng.below(Pointer.all.size)], rng.below(100))
    2 => :pause
    3 => :key(:tab)
    else => :key(Key.all[rng.below(Key.all.size)])
  }
}

fn draw_shift(edit rng: random.Rng) -> Shift {
  Shift { at_start: rng.below(2) == 0, at_repeat: rng.below(2) == 0, at_end: rng.below(2) == 0 }
}

// Opening two browsers is slow, so these are a few long sessions in place of many short ones.
test "any mix of clicks and keys leaves Space doing the one thing that it should" {
  set_time_limit(5m)
  seed = each(1, 2, 3)
  var rng = random.new(seed), shift_rng = random.new(seed + 3), twins = Twins()
  for _ in 0..80 {
    match rng.below(6) {
      0 => twins.press_space(shift: draw_shift(edit shift_rng))
      1 => twins.press_space(shift: draw_shift(edit shift_rng), meanwhile: draw_move(edit rng))
      else => twins.make(draw_move(edit rng))
    }

    twins.expect_alike()
  }
}
