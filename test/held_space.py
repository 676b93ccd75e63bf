#!/usr/bin/env -S python3 -B
"""A held Space is one press, even if the browser doesn't mark the repeat that follows Shift.

A browser that finds repeats by comparing each key event with the last sees a new press there. A
page test's keyboard always marks its repeats.
"""
from support.chromium import WITH_META, WITH_SHIFT, Game, serve_site

with Game(serve_site()) as game:
    game.key_down("space")
    game.wait_for_swatches(1)
    game.key_down("shift", WITH_SHIFT)
    game.key_down("space", WITH_SHIFT)
    assert not game.is_flying(), "pressing Shift made a second press"
    game.key_up("shift")
    game.key_down("space")
    assert not game.is_flying(), "releasing Shift made a second press"
    game.key_up("space")

    # A page hears nothing of a key that's let go in another window, or on a Mac under Meta.
    game.key_down("space")
    game.wait_for_swatches(2)
    game.ask("dispatchEvent(new Event('blur'))")
    game.key_down("space", WITH_META)
    game.key_down("shift", WITH_SHIFT)
    game.key_down("space", WITH_SHIFT)
    game.wait_for_swatches(3)
