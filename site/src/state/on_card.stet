// The attempt that's on her card. It's the one that the player last sent or pressed, for as long as
// that exists and its subject stays open. Otherwise it's the subject's latest.
import ../rules/flight { fly }
import ../rules/judge { judge }
import ../rules/sketchbook { Attempt }
import ./here
import ./playback
import ./saved
import ./visible

// The subject's attempts, ending with the one that was sent or pressed. A position wouldn't do,
// since it means some other attempt once another tab has started over.
var pinned = List<Attempt>()

// Its place among the subject's attempts, which a pulse in the air keeps as it lands.
pub live position = (if @pinned.is_empty() { visible.attempts.size } else { @pinned.size }) - 1

// This is none until she has something to judge, and so while a pulse is in the air.
pub live attempt = if playback.is_flying { none } else { visible.attempts.get(@position) }

// What's beside her color. A pulse in the air is shown as it would be judged if it arrived now.
pub live swatch = if playback.light is some(light) {
  some(judge(light, here.subject.target()))
} else {
  @attempt?.swatch()
}

// The flight whose trail is in the sky.
pub live flight = if playback.launch is some(launch) {
  some(launch.flight)
} else {
  @attempt.map(it => fly(here.subject.world(), it.aim))
}

// The card will show this attempt, even if another tab adds a later one before it lands.
pub fn pin_just_sent() { @pinned = saved.book.attempts_at(here.subject) }

pub fn pin(position: Int) {
  playback.cut_short()
  @pinned = visible.attempts[..=position]
}

// A pulse in the air is always the pinned attempt, so it goes too.
pub fn unpin() {
  playback.cut_short()
  @pinned.clear()
}

task unpin_on_move {
  restart on here.subject

  unpin()
}

task unpin_if_erased {
  restart on saved.outside_changes

  if not saved.book.attempts_at(here.subject).starts_with(@pinned) { unpin() }
}
