// The state of play, and everything that the player can do to it.
import storage
import ./paint/beam { afterglow }
import ./rules/aim { Aim }
import ./rules/flight { Flight, fly }
import ./rules/rounds { Round, opening_aim }
import ./rules/sketchbook { Sketchbook }

const steps_a_second = 85.0
const hurried_pace = 6.0

// A pulse that's in the air. Its attempt is already saved, so nothing can stop it from counting.
data Launch { attempts_before: Size, is_hurried: Bool = false }

pub var round = Round.honey
pub var aim = opening_aim(:honey)
var launch: Launch? = none

// The flight whose trail is in the sky, and how far along it the playback is.
pub var trail: Flight? = none
pub var step = 0.0

live saved = storage.slot("sketchbook", Sketchbook())

pub live is_flying = @launch is not none

// The sketchbook as the player may see it, which leaves out a pulse that hasn't landed.
pub live book = if @launch is some(launch) {
  @saved.value.as_of(launch.attempts_before)
} else {
  @saved.value
}

// Where a pulse would go if it were sent now. The player is shown only the start of it.
pub live prospect = fly(@round.world, @aim)

pub fn open_round(next: Round) {
  if next == @round { return }
  land()
  @round = next
  @aim = opening_aim(next)
  @trail = none
}

pub fn set_aim(next: Aim) { @aim = next }

pub fn nudge(sun: i16 = 0, tilt: i16 = 0) { @aim = @aim.nudged(sun: sun, tilt: tilt) }

// Only one pulse flies at a time, so asking for another hurries the one that's in the air.
pub fn send_or_hurry() {
  if edit @launch is some(launch) { launch.is_hurried = true } else { send() }
}

fn send() {
  (sent_in, sent_at, flight) = (@round, @aim, @prospect)
  attempts_before = @saved.change(it => {
    it.record(sent_in, sent_at, flight)
    it.attempts.size - 1
  })

  @launch = Launch { attempts_before }
  @trail = flight
  @step = 0.0
  play_back(F64(flight.path.size - 1))
}

action play_back(last_step: F64) {
  restart if running

  var last_frame = await Window.next_frame()
  while @step < last_step + afterglow {
    now = await Window.next_frame()

    // A hidden tab gets no frames, so a long gap counts as a short one.
    seconds = min(now - last_frame, 250.0) / 1000.0
    last_frame = now
    pace = if @launch?.is_hurried == true { hurried_pace } else { 1.0 }
    @step += seconds * steps_a_second * pace
    if @step >= last_step { @launch = none }
  }
}

// Ends the playback at once.
fn land() {
  play_back.stop()
  @launch = none
}
