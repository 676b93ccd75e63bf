// The canvases on which the world is drawn, and the gestures that aim in it.
import browser
import ./paint/beam
import ./paint/camera { Camera }
import ./paint/guides
import ./paint/labels { label_on_orbit }
import ./paint/pen { caption, fresh_pen }
import ./paint/scenery { draw_scenery }
import ./rules/aim { Aim }
import ./rules/flight { fly }
import ./state/here
import ./state/hints
import ./state/on_card
import ./state/playback
import ./state/saved
import ./state/visible

// A press this many pixels from the sun's center still picks it up.
const sun_grip = 40.0

const old_trails_shown = 4

type Handle = sun | aim

// `before` is put back if the browser takes the gesture over.
data Drag { pointer: Int, handle: Handle, before: Aim }

var camera = Camera { width: 1.0, height: 1.0 }
var drag: Drag? = none
var is_over_sun = false

// How often a canvas has come back empty from a reset of the browser's graphics.
var wipes = 0

live old_trails = visible.attempts[max(visible.attempts.size - old_trails_shown, 0)..].map(
  attempt => fly(here.subject.world(), attempt.aim)
)

// Where a pulse would go if it were sent now. The player is shown only the start of it.
live prospect = fly(here.subject.world(), here.aim)

fn watch_canvases(element: HTMLElement) {
  // This event doesn't bubble.
  element.on_contextrestored(_ => @wipes += 1, capture: true)

  ResizeObserver(_ => {
    box = element.get_bounding_client_rect()
    pixel_ratio = min(window.device_pixel_ratio, 2.0)
    @camera = Camera { width: box.width, height: box.height, pixel_ratio }
  }).observe(element)
}

fn is_on_sun(event: PointerEvent) -> Bool {
  @camera.to_world(event.x, event.y).distance_to(here.aim.origin()) * @camera.scale() <= sun_grip
}

fn press(event: PointerEvent) {
  is_second_finger = @drag is some(held) and held.pointer != event.id
  if event.button != 0 or is_second_finger { return }
  handle: Handle = if is_on_sun(event) { :sun } else { :aim }
  @drag = Drag { pointer: event.id, handle, before: here.aim }
  if handle == :aim { move(event) }
}

fn move(event: PointerEvent) {
  point = @camera.to_world(event.x, event.y)
  match held_by(event)?.handle {
    some(:sun) => here.set_aim(here.aim.with_sun_near(point))
    some(:aim) => here.set_aim(here.aim.pointed_at(point))
    none => @is_over_sun = is_on_sun(event)
  }
}

fn release(event: PointerEvent) {
  if held_by(event) is not none { @drag = none }
}

fn cancel(event: PointerEvent) {
  if held_by(event) is some(held) { here.set_aim(held.before) }
  release(event)
}

// A second finger holds nothing, so it can't disturb the first.
fn held_by(event: PointerEvent) -> Drag? {
  if @drag?.pointer == event.id { @drag } else { none }
}

pub view Stage() {
  <div
    class="stage"
    class.over-sun={@is_over_sun}
    role="img"
    aria-label="The sky"
    tabindex="-1"
    on.mount={watch_canvases(element)}
    on.pointerdown={press(event)}
    on.pointermove={move(event)}
    on.pointerup={release(event)}
    on.pointercancel={cancel(event)}
  >
    <Scenery/>
    <Light/>
  </div>
}

view Scenery() {
  var canvas: HTMLCanvasElement? = none

  task repaint {
    restart on @canvas,
      @camera,
      @wipes,
      here.subject,
      here.aim.sun,
      @old_trails,
      hints.given,
      saved.is_empty

    pen = fresh_pen(@canvas else return, @camera) else return
    draw_scenery(pen, @camera, here.subject, F64(here.aim.sun))
    for flight in @old_trails { guides.draw_old_trail(pen, flight) }
    if hints.given is some(hint) { guides.draw_hint(pen, @camera, hint.origin()) }
    if saved.is_empty {
      caption(pen, @camera, label_on_orbit("drag me", here.aim.origin()))
    }
  }

  <canvas class="scenery" on.mount={@canvas = element}></canvas>
}

// What moves has a canvas of its own, so that the scenery needn't be drawn for each frame.
view Light() {
  var canvas: HTMLCanvasElement? = none

  task repaint {
    restart on @canvas, @camera, @wipes, here.subject, here.aim, playback.step, on_card.attempt

    pen = fresh_pen(@canvas else return, @camera) else return
    if on_card.flight is some(flight) { beam.draw_flight(pen, flight, playback.step) }

    // The dots would only hide the color of a trail that shows the same aim.
    is_new_aim = on_card.attempt?.aim != here.aim
    if is_new_aim and not playback.is_flying { guides.draw_guide(pen, @prospect) }
  }

  <canvas class="beam" on.mount={@canvas = element}></canvas>
}
