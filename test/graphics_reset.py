#!/usr/bin/env -S python3 -B
"""All that was drawn comes back by itself after the browser's graphics are reset.

This compares pictures of the window. Reading a canvas's own pixels would move it off the GPU.
"""
import time

from support.chromium import Game, serve_site


def reset_graphics(game):
    """Returns a second after every canvas has its graphics again."""
    game.ask("""
      window.restored = 0
      for (const canvas of document.querySelectorAll('canvas')) {
        canvas.addEventListener('contextrestored', () => restored++, {once: true})
      }
    """)
    game.call("Browser.crashGpuProcess")
    game.wait_for("restored == document.querySelectorAll('canvas').length")
    time.sleep(1)


def picture(game):
    """Waits until nothing moves, as when a glow has faded."""
    last, deadline = None, time.monotonic() + 30
    while (now := game.call("Page.captureScreenshot")["data"]) != last:
        assert time.monotonic() < deadline, "the page never came to rest"
        last = now
        time.sleep(1.5)
    return now


def expect_all_back(game):
    before = picture(game)
    reset_graphics(game)
    assert game.call("Page.captureScreenshot")["data"] == before, "the sky has changed"


def a_trail_and_a_flight(game):
    game.attempt(-25, 300)
    expect_all_back(game)
    assert game.texts(".score strong") == ["72%"]

    game.aim(-40, 290)
    game.click("Send a pulse")
    reset_graphics(game)
    game.wait_for_swatches(2)
    assert game.swatches() == ["72", "100"]
    after = picture(game)
    game.reload()
    assert picture(game) == after, "the sky differs from one that's drawn afresh"


def a_first_visit_twice(game):
    for _ in range(2):
        expect_all_back(game)


def old_trails_a_hint_and_a_new_aim(game):
    for sun in [-90, 0, 90]:
        game.attempt(sun, 0)
    game.click("Ask her for a hint")
    game.aim(140, 250)
    expect_all_back(game)


# Each has a browser of its own, since Chromium gives up on a GPU that keeps crashing.
address = serve_site()
for ending, check in [
    ("", a_trail_and_a_flight),
    ("", a_first_visit_twice),
    ("#study-85", old_trails_a_hint_and_a_new_aim),
]:
    with Game(address + ending) as game:
        check(game)
