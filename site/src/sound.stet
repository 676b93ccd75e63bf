// A pulse sounds as a chord with a note for each band, so its high notes fade as its blues do.
import browser
import icons { Icon }
import ./rules/light { Band, Light, full, white }
import ./state/playback

const loudest_note = 0.03

table pitch(band: Band) -> F64 {
  :violet => 1046.5
  :blue   => 784.0
  :cyan   => 587.3
  :green  => 493.9
  :yellow => 329.6
  :orange => 196.0
  :red    => 130.8
}

data Organ { context: AudioContext, volumes: List<GainNode> }

// A browser allows sound only after a press, so the organ is built when the sound is turned on.
var organ: Organ? = none
var is_on = false

fn Organ.new() -> Organ {
  context = AudioContext()
  var volumes = List<GainNode>()
  for band in Band.all {
    tone = OscillatorNode(context, frequency: pitch(band))
    volume = GainNode(context, gain: 0.0)
    tone.connect(volume)
    volume.connect(context.destination)
    tone.start()
    volumes.push(volume)
  }

  Organ { context, volumes }
}

// The chord dies away unless it's played again, so a hidden tab, which gets no frames, falls
// silent.
fn Organ.play(self, light: Light) {
  now = @context.current_time
  for band in Band.all {
    gain = @volumes[Int(band)].gain
    gain.cancel_scheduled_values(now)
    gain.set_target_at_time(loudest_note * F64(light.strength(band)) / F64(full), now, 0.05)
    gain.set_target_at_time(0.0, now + 0.2, 0.35)
  }
}

task follow_pulse {
  run while @is_on
  restart on playback.step

  if @organ is some(organ) and playback.light is some(light) { organ.play(light) }
}

fn toggle() {
  @is_on = not @is_on
  if @organ is none and window.supports("AudioContext") { @organ = Organ() }
  if @is_on and @organ is some(organ) { organ.play(white) }
}

pub view SoundSwitch() {
  <button class="ghost icon" aria-label="Sound" aria-pressed={@is_on} on.click={toggle()}>
    <Icon name={if @is_on { icons.volume_2 } else { icons.volume_x }}/>
  </button>
}
