#!/usr/bin/env -S python3 -B
"""A held Space is one press, even if the browser doesn't mark the repeat that follows Shift.

A browser that finds repeats by comparing each key event with the last sees a new press there. A
page test's keyboard always marks its repeats.
"""
import tempfile

from support.chromium import Game, serve_site

SPACE = {"key": " ", "code": "Space", "windowsVirtualKeyCode": 32, "text": " "}
SHIFT = {"key": "Shift", "code": "ShiftLeft", "windowsVirtualKeyCode": 16}
WITH_META, WITH_SHIFT = 4, 8


def down(key, modifiers=0):
    game.call("Input.dispatchKeyEvent", type="keyDown", modifiers=modifiers, **key)


def up(key, modifiers=0):
    game.call("Input.dispatchKeyEvent", type="keyUp", modifiers=modifiers, **key)


def is_flying():
    return "Hurry it along" in game.screen()


with tempfile.TemporaryDirectory(ignore_cleanup_errors=True) as profile:
    with Game(serve_site(), profile) as game:
        down(SPACE)
        game.wait_for_swatches(1)
        down(SHIFT, WITH_SHIFT)
        down(SPACE, WITH_SHIFT)
        assert not is_flying(), "pressing Shift made a second press"
        up(SHIFT)
        down(SPACE)
        assert not is_flying(), "releasing Shift made a second press"
        up(SPACE)

        # A page hears nothing of a key that's let go in another window, or on a Mac under Meta.
        down(SPACE)
        game.wait_for_swatches(2)
        game.ask("dispatchEvent(new Event('blur'))")
        down(SPACE, WITH_META)
        down(SHIFT, WITH_SHIFT)
        down(SPACE, WITH_SHIFT)
        game.wait_for_swatches(3)
