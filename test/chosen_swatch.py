#!/usr/bin/env -S python3 -B
"""The swatch that's on the card stands out more than one that only has the focus."""
from support.chromium import Game, serve_site

LOOKS = """
  [...document.querySelectorAll('.swatches button')].map(it => getComputedStyle(it))
    .map(style => [style.backgroundColor, style.outlineStyle == 'none' ? '' : style.outlineWidth])
"""

with Game(serve_site()) as game:
    for _ in range(2):
        game.send()
    game.ask("document.querySelector('.send').focus()")
    game.press("tab")
    game.wait_for("document.querySelector('.swatches li:first-child :focus-visible') != null")

    clear, ink = "rgba(0, 0, 0, 0)", "rgb(43, 34, 48)"
    game.wait_for(f"JSON.stringify({LOOKS}) == JSON.stringify([['{clear}', '1px'], ['{ink}', '']])")
