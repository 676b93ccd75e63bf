// The sliders and keys that aim, for those who can't drag or want to be exact.
import icons { Icon }
import widgets/shortcuts { Command }
import ./game
import ./onward { Onward }
import ./rules/aim { Aim, Tilt, max_tilt }
import ./space
import ./state/here
import ./state/opening
import ./state/playback

pub type Order = send | sun(i16) | tilt(i16)

pub const commands: List<Command<Order>> = [
  Command { id: :send, label: "Send a pulse, or hurry it", keys: "space" },
  Command { id: :send, label: "Send or hurry, with Shift still down", keys: "shift+space" },
  Command { id: :sun(1), label: "Sun clockwise", keys: "right" },
  Command { id: :sun(-1), label: "Sun counterclockwise", keys: "left" },
  Command { id: :tilt(1), label: "Tilt up", keys: "up" },
  Command { id: :tilt(-1), label: "Tilt down", keys: "down" },
  Command { id: :sun(10), label: "Sun clockwise, fast", keys: "shift+right" },
  Command { id: :sun(-10), label: "Sun counterclockwise, fast", keys: "shift+left" },
  Command { id: :tilt(10), label: "Tilt up, fast", keys: "shift+up" },
  Command { id: :tilt(-10), label: "Tilt down, fast", keys: "shift+down" },
]

var listener = shortcuts.Listener()

pub fn press_key(event: KeyEvent) {
  if event.key == " " and not space.is_for_game { return }

  match order_for(event) else return {
    :send => if not space.is_repeat(event.repeat) { game.send_or_hurry() }
    :sun(degrees) => aim_by_key(sun: degrees)
    :tilt(tenths) => aim_by_key(tilt: tenths)
  }
}

// This stands apart so that the proofs about sending needn't follow how keys are matched.
fn order_for(event: KeyEvent) -> Order? { @listener.press(event, commands) }

fn aim_by_key(sun: i16 = 0, tilt: i16 = 0) {
  here.nudge(sun: sun, tilt: tilt)
  space.give_to_game()
}

pub view Controls() {
  <section class="controls" aria-label="Aim">
    <Dial
      name="Sun"
      position={here.aim.sun_from_top()}
      low={-180}
      high={179}
      reading="{here.aim.sun_from_top()}°"
      on.nudge={here.nudge(sun: value)}
      on.slide={here.set_aim(Aim { ..here.aim, sun: value.floor_mod(360) })}
    />
    <Dial
      name="Tilt"
      position={here.aim.tilt}
      low={-max_tilt}
      high={max_tilt}
      reading="{(F64(here.aim.tilt) / 10.0).to_fixed(1)}°"
      on.nudge={here.nudge(tilt: value)}
      on.slide={here.set_aim(Aim { ..here.aim, tilt: Tilt(value) })}
    />
    <div class="actions">
      <SendButton/>
      <Onward/>
    </div>
  </section>
}

view SendButton() {
  <button class="primary send" disabled={not opening.is_save_back} on.click={game.send_or_hurry()}>
    if playback.is_flying {
      <Icon name={icons.fast_forward}/>"Hurry it along"
    } else {
      <Icon name={icons.sun}/>"Send a pulse"
    }
  </button>
}

view Dial(
  name: Str,
  position: Int,
  low: Int,
  high: Int,
  reading: Str,
  on.nudge: i16,
  on.slide: Int,
) {
  <div class="dial">
    <span>{name}</span>
    <button class="ghost icon small" aria-label="Decrease {name}" on.click={on.nudge(-1)}>
      <Icon name={icons.minus}/>
    </button>
    <input
      type="range"
      aria-label={name}
      aria-valuetext={reading}
      min={low}
      max={high}
      value={position}
      on.input={on.slide(value)}
      // A slider that has the focus keeps the arrow keys for itself.
      on.keydown={if event.key.starts_with("Arrow") { event.stop_propagation() }}
    />
    <button class="ghost icon small" aria-label="Increase {name}" on.click={on.nudge(1)}>
      <Icon name={icons.plus}/>
    </button>
    <span class="reading">{reading}</span>
  </div>
}
