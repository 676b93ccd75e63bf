#!/usr/bin/env -S python3 -B
"""The swatch that's on the card stands out more than one that only has the focus."""
import tempfile

from support.chromium import Game, serve_site

TAB = {"key": "Tab", "code": "Tab", "windowsVirtualKeyCode": 9}

LOOKS = """
  [...document.querySelectorAll('.swatches button')].map(it => getComputedStyle(it))
    .map(style => [style.backgroundColor, style.outlineStyle == 'none' ? '' : style.outlineWidth])
"""

with tempfile.TemporaryDirectory(ignore_cleanup_errors=True) as profile:
    with Game(serve_site(), profile) as game:
        for _ in range(2):
            game.send()
        game.ask("document.querySelector('.send').focus()")
        game.call("Input.dispatchKeyEvent", type="keyDown", **TAB)
        game.wait_for("document.querySelector('.swatches li:first-child :focus-visible') != null")

        clear, ink = "rgba(0, 0, 0, 0)", "rgb(43, 34, 48)"
        game.wait_for(f"JSON.stringify({LOOKS}) == JSON.stringify([['{clear}', '1px'], ['{ink}', '']])")
