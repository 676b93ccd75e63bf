#!/usr/bin/env -S python3 -B
"""A high-contrast theme replaces a page's colors, but mustn't change what the game shows by them."""
from support.chromium import Game, serve_site

# Whatever has no words and no parts can only be saying something by its color.
PATCHES = """
  [...document.querySelectorAll('main :is(div, span):empty')]
    .map(it => [it.className, getComputedStyle(it).backgroundColor])
"""

LOOKS_OF_STARS = """
  [...document.querySelectorAll('.score .stars > span')]
    .map(it => getComputedStyle(it)).map(style => `${style.color} ${style.opacity}`)
"""

with Game(serve_site()) as game:
    # This aim earns one star. There are two swatches, since the chosen one has its own style.
    game.aim(-35, 300)
    for _ in range(2):
        game.send()
    usual = game.ask(PATCHES)
    assert sum("chip-of-paint" in name for name, _ in usual) == 2, usual

    for scheme in ["dark", "light"]:
        theme = {"forced-colors": "active", "prefers-color-scheme": scheme}
        features = [{"name": name, "value": value} for name, value in theme.items()]
        game.call("Emulation.setEmulatedMedia", features=features)
        game.wait_for(f"matchMedia('(forced-colors) and (prefers-color-scheme: {scheme})').matches")

        changed = {was[0] for was, now in zip(usual, game.ask(PATCHES), strict=True) if was != now}
        assert not changed, f"these lost their color: {sorted(changed)}"
        sky = game.ask("getComputedStyle(document.querySelector('.stage')).backgroundColor")
        assert sky == "rgb(10, 13, 34)", "white light needs a dark sky"
        first, second, third = game.ask(LOOKS_OF_STARS)
        assert first != second == third, "an earned star looks like the others"
