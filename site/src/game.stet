// The three things that a player does to several parts of the state at once.
import ./rules/flight { fly }
import ./rules/sketchbook { Sketchbook }
import ./state/here
import ./state/hints
import ./state/on_card
import ./state/opening
import ./state/other_tabs
import ./state/playback
import ./state/saved
import ./state/visible

// Only one pulse flies at a time, so asking for another hurries the one that's in the air.
pub fn send_or_hurry() {
  claim not old opening.is_save_back or old playback.launch is not none or save_and_launch called

  if not opening.is_save_back { return }
  if playback.launch is none { send() } else { playback.hurry() }
}

fn send() {
  proved require opening.is_save_back and playback.launch is none

  save_and_launch()
  playback.play()
  on_card.pin_just_sent()
  here.forget_broken_link()
  other_tabs.announce_send()
}

// This stands apart because a proof can't tell what's in the air once the playback has begun.
fn save_and_launch() {
  proved require opening.is_save_back

  // This needs an empty sky and leaves a pulse in it, so it can't be called twice for one pulse.
  proved require playback.launch is none
  claim playback.launch is some(sent)
    and identical(sent.flight, fly(old here.subject.world(), old here.aim))
  claim Sketchbook.record(_, old here.subject, old here.aim) returned _

  playback.put_in_air(saved.record(here.subject, here.aim))
}

// Shows an earlier attempt again, and aims as it was aimed.
pub fn revisit(position: Int) {
  on_card.pin(position)
  here.set_aim(visible.attempts[position].aim)
}

pub fn start_over() {
  proved require opening.is_save_back

  on_card.unpin()
  saved.erase_rounds()
  here.go(:new_painting)
  hints.forget_rounds()
}
