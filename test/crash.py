#!/usr/bin/env -S python3 -B
"""Every swatch that the player has seen is still there after the browser is killed."""
import tempfile
import time

from support.chromium import Game, serve_site

address = serve_site()
with tempfile.TemporaryDirectory(ignore_cleanup_errors=True) as profile:
    # A browser writes its first save to the disk within five seconds, and puts off the later ones.
    with Game(address, profile) as game:
        for _ in range(5):
            game.send()
        time.sleep(2)

    with Game(address, profile) as game:
        game.wait_for_swatches(5)
