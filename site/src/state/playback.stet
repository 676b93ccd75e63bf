// Plays back the flight of the pulse that was just sent, and then the glow that it leaves.
import browser
import ../paint/beam { afterglow }
import ../rules/launch { Launch }

const steps_a_second = 85.0
const hurried_pace = 6.0
const at_rest = 1e6

// The pulse that's in the air.
pub var launch: Launch? = none

// How far along the trail the playback is. At rest it's far past the end.
pub var step = at_rest

pub live is_flying = @launch is not none
pub live light = @launch.map(it => it.flight.light_at(@step))

// The pulse waits at the sun until `play` is called.
pub fn put_in_air(take sent: Launch) {
  @launch = sent
  @step = 0.0
}

pub action play() {
  restart if running

  last_step = F64((@launch else return).flight.path.size - 1)
  var last_frame = await Window.next_frame()
  while @step < last_step + afterglow {
    now = await Window.next_frame()

    // A hidden tab gets no frames, so a long gap counts as a short one.
    seconds = min(now - last_frame, 250.0) / 1000.0
    last_frame = now
    pace = if @launch?.is_hurried == true { hurried_pace } else { 1.0 }
    @step += seconds * steps_a_second * pace

    // This is the landing.
    if @step >= last_step { @launch = none }
  }

  @step = at_rest
}

pub fn hurry() {
  if edit @launch is some(launch) { launch.is_hurried = true }
}

pub fn cut_short() {
  play.stop()
  @launch = none
  @step = at_rest
}
