// The state of play, and everything that the player can do to it.
import browser
import router
import ./paint/beam { afterglow }
import ./rules/aim { Aim }
import ./rules/flight { fly }
import ./rules/judge { judge }
import ./rules/launch { Launch }
import ./rules/link { Link }
import ./rules/progress
import ./rules/save
import ./rules/sketchbook { Attempt, Sketchbook }
import ./rules/subject { Subject }
import ./state/playback
import ./state/saved

const old_trails_shown = 4
const attempts_before_hint = 3
const first_round = Subject.round(:honey)

// After a kill, the page first reads an older save. The latest is put back a moment later, over
// anything that's been saved meanwhile. This is true once that can't happen any more.
pub var can_save = false

// This is the fragment as it's spelled, since a study has just one address.
live link = Link.from_fragment(router.url.cut('#').1 else "")

// The page opens at the study in its address, or else where the player left off.
pub var subject = linked_subject(@link)
pub var aim = latest_aim(saved.book, @subject)

// The address that the page was opened by, to follow again once the latest save is back. It's none
// if the page is to stay where it is.
var opening_link: Link? = @link

// Whether the address named a study that there isn't, since the last send or move.
pub var is_link_broken = false

var hinted = Set<Subject>()

// The subject's attempts up to the one to show. If there are none, the latest is shown. A position
// wouldn't do, since it means some other attempt once another tab has started over.
var up_to_chosen = List<Attempt>()

// The sketchbook as the player may see it, which leaves out a pulse that hasn't landed.
pub live book = if playback.launch is some(launch) {
  launch.hidden_from(saved.book)
} else {
  saved.book
}

pub live attempts = @book.attempts_at(@subject)

// The position of the attempt that's on her card, which a pulse in the air keeps as it lands.
pub live card_index = if @up_to_chosen.is_empty() {
  @attempts.size - 1
} else {
  @up_to_chosen.size - 1
}

// The attempt that she has judged. There's none while a pulse is in the air.
pub live inspected_index: Int? = if playback.is_flying or @attempts.is_empty() {
  none
} else {
  @card_index
}

pub live inspected = @attempts.get(try @inspected_index)

// What's beside her color. A pulse in the air is shown as it would be judged if it arrived now.
pub live card_swatch = if playback.light is some(light) {
  some(judge(light, @subject.target()))
} else {
  @inspected?.swatch()
}

// The flight whose trail is in the sky.
pub live trail = if playback.launch is some(launch) {
  some(launch.flight)
} else {
  @inspected.map(attempt => fly(@subject.world(), attempt.aim))
}

pub live old_trails = @attempts[max(@attempts.size - old_trails_shown, 0)..].map(
  attempt => fly(@subject.world(), attempt.aim)
)

// A hint gives away where the sun stands in this aim, and leaves its tilt to be found.
pub live hint = if @hinted.has(@subject) { some(@subject.solution()) } else { none }

pub live can_ask_for_hint =
  @hint is none and @attempts.size >= attempts_before_hint and progress.stars(@book, @subject) < 3

// Where a pulse would go if it were sent now. The player is shown only the start of it.
pub live prospect = fly(@subject.world(), @aim)

fn linked_subject(address: Link) -> Subject {
  if address is :study(study) { return :study(study) }
  saved.book.attempts.last()?.subject else first_round
}

fn latest_aim(book: Sketchbook, subject: Subject) -> Aim {
  book.attempts.last_where(it => it.subject == subject)?.aim else subject.opening_aim()
}

task finish_opening {
  other_tabs = open_channel()
  other_tabs?.on_message(_ => stay_put())

  // There's no such file. Storage takes its calls in turn, so it answers after any putting back.
  _ = await Storage.get_file("sketchbook")
  other_tabs?.close()
  @can_save = true
  move_to(linked_subject(@opening_link else return))
  @aim = latest_aim(saved.book, @subject)
}

fn stay_put() { @opening_link = none }

// A tab says here that it has sent a pulse, since the others can't tell that from its putting a
// save back. A browser that allows no storage may refuse this too, and then its tabs share no save.
fn open_channel() -> BroadcastChannel? {
  BroadcastChannel("sends") catch _ { return none }
}

fn tell_other_tabs() {
  other_tabs = open_channel() else return
  other_tabs.post_message(none)
  other_tabs.close()
}

task follow_address {
  restart on @link

  if @link == link_to(@subject) { return }
  if @link != @opening_link { stay_put() }
  @is_link_broken = @link == :broken
  move_to(linked_subject(@link))
}

fn link_to(subject: Subject) -> Link {
  if subject is :study(study) { :study(study) } else { :plain }
}

fn show_in_address() {
  if @link == link_to(@subject) { return }
  if @subject is :study(_) { return router.replace("#{@subject}") }

  // A path that begins with two slashes would be taken for another site.
  router.replace(Href.on_this_site(router.url.cut('#').0) else "/")
}

pub fn open(next: Subject) {
  stay_put()
  @is_link_broken = false
  move_to(next)
}

fn move_to(next: Subject) {
  if next != @subject {
    forget_chosen()
    @subject = next
    @aim = latest_aim(saved.book, next)
  }

  show_in_address()
}

pub fn start_over() {
  proved require @can_save

  forget_chosen()
  saved.erase_rounds()
  open(first_round)
  @aim = first_round.opening_aim()
  @hinted.retain(it => it is :study(_))
}

// A pulse in the air is always the chosen attempt, so it goes too.
task forget_if_erased {
  restart on saved.outside_changes

  if not saved.book.attempts_at(@subject).starts_with(@up_to_chosen) { forget_chosen() }
}

fn forget_chosen() {
  playback.cut_short()
  @up_to_chosen.clear()
}

// Shows an earlier attempt again, and aims as it was aimed.
pub fn revisit(index: Int) {
  playback.cut_short()
  set_aim(@attempts[index].aim)
  @up_to_chosen = @attempts[..=index]
}

pub fn ask_for_hint() { @hinted.add(@subject) }

pub fn set_aim(next: Aim) {
  stay_put()
  @aim = next
}

pub fn nudge(sun: i16 = 0, tilt: i16 = 0) { set_aim(@aim.nudged(sun: sun, tilt: tilt)) }

// Only one pulse flies at a time, so asking for another hurries the one that's in the air.
pub fn send_or_hurry() {
  claim not old @can_save or old playback.launch is not none or save_and_launch called

  if not @can_save { return }
  if playback.launch is none { send() } else { playback.hurry() }
}

fn send() {
  proved require @can_save and playback.launch is none

  save_and_launch()

  // The card will show this attempt, even if another tab adds a later one before it lands.
  @up_to_chosen = saved.book.attempts_at(@subject)
  @is_link_broken = false
  playback.play()
  tell_other_tabs()
}

// This stands apart because a proof can't tell what's in the air once the playback has begun.
fn save_and_launch() {
  proved require @can_save

  // This needs an empty sky and leaves a pulse in it, so it can't be called twice for one pulse.
  proved require playback.launch is none
  claim playback.launch is some(sent)
    and identical(sent.flight, fly(old @subject.world(), old @aim))
  claim Sketchbook.record(_, old @subject, old @aim) returned _

  playback.put_in_air(saved.record(@subject, @aim))
}
