#!/usr/bin/env -S python3 -B
"""On small phones, a broad finger can drag the sun to the top from every degree of its orbit.

Run it from the project's top, after `stet build`, with SITE=site/tmp/site and PYTHONPATH=test.
"""
import math

from support.chromium import Game, serve_site


def on_orbit(sky, bearing):
    radius, angle = min(sky["width"], sky["height"]) * 440 / 956, math.radians(bearing)
    return {
        "x": sky["x"] + sky["width"] / 2 + radius * math.sin(angle),
        "y": sky["y"] + sky["height"] / 2 - radius * math.cos(angle),
        "radiusX": 12, "radiusY": 12,
    }


with Game(serve_site() + "#study-28") as game:
    game.use_touch()
    for width, height in [(360, 640), (375, 667), (320, 568), (568, 320)]:
        game.resize(width, height)
        sky = game.ask("document.querySelector('.stage').getBoundingClientRect().toJSON()")
        for bearing in range(-180, 180):
            game.aim(bearing, 0)

            # It goes by way of the far side, since a browser ignores a very short move.
            for kind, at in [("Start", bearing), ("Move", bearing + 180), ("Move", 0)]:
                game.call("Input.dispatchTouchEvent", type=f"touch{kind}", touchPoints=[on_orbit(sky, at)])
            game.call("Input.dispatchTouchEvent", type="touchEnd", touchPoints=[])
            assert game.texts(".reading") == ["0°", "0.0°"], (width, height, bearing)

    assert game.ask("document.querySelector('[aria-label=Sound]').ariaPressed") == "false"
