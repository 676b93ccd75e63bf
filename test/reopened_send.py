#!/usr/bin/env -S python3 -B
"""A pulse that's sent as a killed browser reopens adds one swatch, and costs no other."""
import time

from support.chromium import killed_after, serve_site

SEND_WHEN_DRAWN = """
  new MutationObserver(() => {
    const button = document.querySelector('.send')
    if (!button) return
    window.hasFlown ||= button.textContent.includes('Hurry')
    if (window.sentAt) return
    window.sentAt = [...document.querySelectorAll('.reading')].map(it => it.textContent).join(' ')
    button.click()
  }).observe(document, {subtree: true, childList: true, characterData: true})
"""

SAVED = ["72", "86", "100"]
SCORES = {"-25° 30.0°": "72", "-35° 30.0°": "86", "-40° 29.0°": "100"}


def send_three(game):
    game.attempt(-25, 300)
    game.let_the_disk_catch_up()
    game.attempt(-35, 300)
    game.attempt(-40, 290)


def expect_kept(game, swatches):
    game.wait_for("!document.querySelector('.send').innerText.includes('Hurry')")
    assert game.swatches() == swatches, game.swatches()
    game.reload()
    assert game.swatches() == swatches, game.swatches()


with killed_after(serve_site(), send_three) as reopen:
    with reopen(first=SEND_WHEN_DRAWN) as game:
        time.sleep(1)
        if game.ask("hasFlown"):
            sent_at = game.ask("sentAt")
        else:
            assert game.swatches() == SAVED, game.swatches()
            sent_at = " ".join(game.texts(".reading"))
            game.send()
        expect_kept(game, SAVED + [SCORES[sent_at]])
