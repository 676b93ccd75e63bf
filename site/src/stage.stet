// The canvas on which the world is drawn.
import browser
import ./game
import ./paint/camera { Camera }
import ./paint/pen { fresh_pen }
import ./paint/scenery { draw_scenery }

pub view Stage() {
  var camera = Camera { width: 1.0, height: 1.0 }
  var scenery: HTMLCanvasElement? = none

  fn measure(element: HTMLElement) {
    box = element.get_bounding_client_rect()
    @camera = Camera {
      width: box.width,
      height: box.height,
      pixel_ratio: min(window.device_pixel_ratio, 2.0),
    }
  }

  task paint_scenery {
    restart on @scenery, @camera, game.round, game.aim.sun

    pen = fresh_pen(@scenery else return, @camera) else return
    draw_scenery(pen, @camera, game.round, F64(game.aim.sun))
  }

  <div
    class="stage"
    role="img"
    aria-label="The sky"
    on.mount={ResizeObserver(_ => measure(element)).observe(element)}
  >
    <canvas class="scenery" on.mount={@scenery = element}></canvas>
  </div>
}
