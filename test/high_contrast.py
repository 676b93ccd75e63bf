#!/usr/bin/env -S python3 -B
"""A high-contrast theme replaces a page's colors, but mustn't change what the game shows by them."""
import tempfile

from support.chromium import Game, serve_site


def styles(game, selector, name):
    found = f"[...document.querySelectorAll('{selector}')]"
    return game.ask(f"{found}.map(it => getComputedStyle(it)['{name}'])")


with tempfile.TemporaryDirectory(ignore_cleanup_errors=True) as profile:
    with Game(serve_site(), profile) as game:
        # This scores 72%, which earns no star. The second pulse takes the first one's highlight.
        for _ in range(2):
            game.send()
        usual = styles(game, ".chip-of-paint", "background-color")

        theme = {"forced-colors": "active", "prefers-color-scheme": "dark"}
        features = [{"name": name, "value": value} for name, value in theme.items()]
        game.call("Emulation.setEmulatedMedia", features=features)
        game.wait_for("matchMedia('(forced-colors: active)').matches")
        forced = styles(game, ".chip-of-paint", "background-color")
        assert len(usual) == 2 and forced == usual, f"{usual} became {forced}"
