// Space both sends a pulse and presses buttons. This decides which of them each press is for.
import browser

// The control that last had the focus outside a dialog, which gets it back when one closes.
var control: Element? = none

// Whether the keyboard reached that control, and the player hasn't clicked or aimed since.
var is_reached_by_keys = false

// Whether the latest press of Space is the game's. That's settled as the key goes down, since the
// focus may move while it's held.
pub var is_for_game = false

// Space is `interrupted` once another key has moved while it's held. A browser may not mark the
// repeat that follows. `down` alone can't tell, since a key is heard twice if nothing has the
// focus.
type Hold = up | down | interrupted
var hold = Hold.up

// Whether a keydown of Space that the browser has marked like this only goes on with a press.
pub fn is_repeat(is_marked: Bool) -> Bool { is_marked or @hold == :interrupted }

// After this, Space sends until the keyboard reaches a button again. The focus stays where it is,
// for Enter and Tab.
pub fn give_to_game() { @is_reached_by_keys = false }

fn is_dialog_open() -> Bool { document.query_selector("dialog[open]") is not none }

// These listen on the way down, since a dialog keeps its keys from the handlers round it.
pub fn listen() {
  document.on_mousedown(event => mouse_down(event), capture: true)
  document.on_focusin(event => focus_in(event), capture: true)
  document.on_keydown(event => key_down(event), capture: true)
  document.on_keyup(event => key_up(event), capture: true)

  // Space may be let go in another window.
  window.on_blur(_ => @hold = :up)
}

// A tap counts too. This comes just before the focus moves to what was pressed.
fn mouse_down(event: MouseEvent) {
  if not is_dialog_open() { @control = event.target_element?.closest("button") }
  give_to_game()
}

// The focus that comes back from a dialog or from another window hasn't reached anything new.
fn focus_in(event: FocusEvent) {
  target = event.target_element else return
  if target.closest("dialog") is not none or target.is_same_node(@control) { return }
  @control = target
  @is_reached_by_keys = true
}

fn key_down(event: KeyboardEvent) {
  // Tab may leave the page, and then reach the same control again. Alt+Tab only changes windows.
  if event.key == "Tab" and not event.alt_key and not is_dialog_open() { @control = none }
  if event.key != " " { return interrupt() }

  // The system may take a shortcut, and keep its keyup from the page.
  if @hold == :up and not (event.ctrl_key or event.alt_key or event.meta_key) { @hold = :down }

  is_on_button = document.active_element?.as<HTMLButtonElement>() is not none
  if not is_repeat(event.repeat) {
    @is_for_game = not is_dialog_open() and not (is_on_button and @is_reached_by_keys)
  }

  // A repeat would begin a new press, on whatever has the focus by then. And a button mustn't be
  // pushed down by a press that's the game's, since `key_up` won't let the browser release it.
  if is_repeat(event.repeat) or (@is_for_game and is_on_button) { event.prevent_default() }
}

// A browser presses a button as Space is let go.
fn key_up(event: KeyboardEvent) {
  if event.key != " " { return interrupt() }
  @hold = :up
  if @is_for_game { event.prevent_default() }
}

fn interrupt() {
  if @hold == :down { @hold = :interrupted }
}
