#!/usr/bin/env -S python3 -B
"""All round its orbit, on any screen, nothing is drawn over the sun or takes a press from it."""
import itertools

from support.chromium import Game, serve_site

# The phones of the day, and both sides of each size at which the layout changes.
SIDES = [320, 360, 375, 390, 412, 479, 480, 568, 607, 608, 640, 667, 700, 768, 844, 1023, 1024, 1920]
SCREENS = [size for size in itertools.product(SIDES, repeat=2) if max(size) >= 568]

# With this, what's found at a point is what's drawn last there, even if a press would go through.
FEEL_EVERYTHING = """
  const sheet = new CSSStyleSheet()
  sheet.replaceSync('* { pointer-events: auto !important }')
  document.adoptedStyleSheets = [sheet]
"""

# The sky's shorter side is 956 units. The orbit's radius is 440, and the sun's is 20.
FAULTS = """{
  scrollTo(0, 0)
  const stage = document.querySelector('.stage'), sky = stage.getBoundingClientRect()
  const unit = Math.min(sky.width, sky.height) / 956, faults = {}
  const step = ([x, y], degrees, units) => [
    x + Math.sin(degrees * Math.PI / 180) * units * unit,
    y - Math.cos(degrees * Math.PI / 180) * units * unit,
  ]
  for (let bearing = 0; bearing < 360; bearing++) {
    const sun = step([sky.x + sky.width / 2, sky.y + sky.height / 2], bearing, 440)
    for (const point of [sun, step(sun, bearing, 20), step(sun, bearing, -20)]) {
      const found = document.elementFromPoint(...point)
      if (stage.contains(found)) continue
      (faults[found?.closest('button')?.ariaLabel ?? found?.closest('[class]').classList[0]] ??= bearing)
    }
  }
  for (const name of ['Sound', 'How to play']) {
    const button = document.querySelector(`button[aria-label="${name}"]`)
    const box = button.getBoundingClientRect(), middle = [box.x + box.width / 2, box.y + box.height / 2]
    const isThere = degrees => button.contains(document.elementFromPoint(...step(middle, degrees, 21 / unit)))
    if (![0, 45, 90, 135, 180, 225, 270, 315].every(isThere)) faults[name] = 'hard to press'
  }
  faults
}"""


def expect_clear(game, state):
    game.ask(FEEL_EVERYTHING)
    for width, height in SCREENS:
        game.resize(width, height)
        faults = game.ask(FAULTS)
        assert faults == {}, f"at {width} by {height}, {state}: {faults}"


with Game(serve_site()) as game:
    # Buttons are largest on a touch screen.
    game.use_touch()
    game.send()
    expect_clear(game, "with no notice")

    # Each notice takes its room from the sky.
    game.replace_save("")
    game.reload()
    expect_clear(game, "with one notice")
    game.set_fragment("study-x")
    game.wait_for("document.querySelectorAll('.notice').length == 2")
    expect_clear(game, "with two notices")
