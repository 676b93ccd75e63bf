// The state of play, and everything that the player can do to it.
import ./paint/beam { afterglow }
import ./rules/flight { fly }
import ./rules/judge { judge }
import ./rules/launch { Launch }
import ./rules/progress
import ./rules/save
import ./rules/sketchbook { Attempt, Sketchbook }
import ./rules/subject { Subject }
import ./state/here
import ./state/opening
import ./state/other_tabs
import ./state/playback
import ./state/saved

const old_trails_shown = 4
const attempts_before_hint = 3

var hinted = Set<Subject>()

// The subject's attempts up to the one to show. If there are none, the latest is shown. A position
// wouldn't do, since it means some other attempt once another tab has started over.
var up_to_chosen = List<Attempt>()

// The sketchbook as the player may see it, which leaves out a pulse that hasn't landed.
pub live book = if playback.launch is some(launch) {
  launch.hidden_from(saved.book)
} else {
  saved.book
}

pub live attempts = @book.attempts_at(here.subject)

// The position of the attempt that's on her card, which a pulse in the air keeps as it lands.
pub live card_index = if @up_to_chosen.is_empty() {
  @attempts.size - 1
} else {
  @up_to_chosen.size - 1
}

// The attempt that she has judged. There's none while a pulse is in the air.
pub live inspected_index: Int? = if playback.is_flying or @attempts.is_empty() {
  none
} else {
  @card_index
}

pub live inspected = @attempts.get(try @inspected_index)

// What's beside her color. A pulse in the air is shown as it would be judged if it arrived now.
pub live card_swatch = if playback.light is some(light) {
  some(judge(light, here.subject.target()))
} else {
  @inspected?.swatch()
}

// The flight whose trail is in the sky.
pub live trail = if playback.launch is some(launch) {
  some(launch.flight)
} else {
  @inspected.map(attempt => fly(here.subject.world(), attempt.aim))
}

pub live old_trails = @attempts[max(@attempts.size - old_trails_shown, 0)..].map(
  attempt => fly(here.subject.world(), attempt.aim)
)

// A hint gives away where the sun stands in this aim, and leaves its tilt to be found.
pub live hint = if @hinted.has(here.subject) { some(here.subject.solution()) } else { none }

pub live can_ask_for_hint = @hint is none
  and @attempts.size >= attempts_before_hint
  and progress.stars(@book, here.subject) < 3

// Where a pulse would go if it were sent now. The player is shown only the start of it.
pub live prospect = fly(here.subject.world(), here.aim)

pub fn start_over() {
  proved require opening.is_save_back

  forget_chosen()
  saved.erase_rounds()
  here.go(:new_painting)
  @hinted.retain(it => it is :study(_))
}

// A pulse in the air is always the chosen attempt, so it goes too.
task forget_if_erased {
  restart on saved.outside_changes

  if not saved.book.attempts_at(here.subject).starts_with(@up_to_chosen) { forget_chosen() }
}

task forget_on_move {
  restart on here.subject

  forget_chosen()
}

fn forget_chosen() {
  playback.cut_short()
  @up_to_chosen.clear()
}

// Shows an earlier attempt again, and aims as it was aimed.
pub fn revisit(index: Int) {
  playback.cut_short()
  here.set_aim(@attempts[index].aim)
  @up_to_chosen = @attempts[..=index]
}

pub fn ask_for_hint() { @hinted.add(here.subject) }

// Only one pulse flies at a time, so asking for another hurries the one that's in the air.
pub fn send_or_hurry() {
  claim not old opening.is_save_back or old playback.launch is not none or save_and_launch called

  if not opening.is_save_back { return }
  if playback.launch is none { send() } else { playback.hurry() }
}

fn send() {
  proved require opening.is_save_back and playback.launch is none

  save_and_launch()

  // The card will show this attempt, even if another tab adds a later one before it lands.
  @up_to_chosen = saved.book.attempts_at(here.subject)
  here.forget_broken_link()
  playback.play()
  other_tabs.announce_send()
}

// This stands apart because a proof can't tell what's in the air once the playback has begun.
fn save_and_launch() {
  proved require opening.is_save_back

  // This needs an empty sky and leaves a pulse in it, so it can't be called twice for one pulse.
  proved require playback.launch is none
  claim playback.launch is some(sent)
    and identical(sent.flight, fly(old here.subject.world(), old here.aim))
  claim Sketchbook.record(_, old here.subject, old here.aim) returned _

  playback.put_in_air(saved.record(here.subject, here.aim))
}
