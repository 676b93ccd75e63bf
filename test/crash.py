#!/usr/bin/env -S python3 -B
"""Every swatch that the player has seen is still there after the browser is killed."""
from support.chromium import killed_after, serve_site


# A browser writes its first save to the disk within five seconds, and puts off the later ones.
def send_five(game):
    for _ in range(5):
        game.send()


with killed_after(serve_site(), send_five) as reopen, reopen() as game:
    game.wait_for_swatches(5)
