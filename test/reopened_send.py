#!/usr/bin/env -S python3 -B
"""Whatever is done as a killed browser reopens is either kept in full or not begun."""
import time

from support.chromium import SLOW_DISK, killed_after, serve_site

SEND_WHEN_DRAWN = """
  new MutationObserver(() => {
    const button = document.querySelector('.send')
    if (!button) return
    window.hasFlown ||= button.textContent.includes('Hurry')
    if (window.sentAt) return
    window.sentAt = [...document.querySelectorAll('.reading')].map(it => it.textContent).join(' ')
    button.click()
  }).observe(document, {subtree: true, childList: true, characterData: true})
"""

SAVED = ["72", "86", "100"]
SCORES = {"-25° 30.0°": "72", "-35° 30.0°": "86", "-40° 29.0°": "100"}


def send_three(game):
    game.attempt(-25, 300)
    game.let_the_disk_catch_up()
    game.attempt(-35, 300)
    game.attempt(-40, 290)


def expect_kept(game, swatches):
    game.let_it_land()
    assert game.swatches() == swatches, game.swatches()
    game.reload()
    assert game.swatches() == swatches, game.swatches()


with killed_after(serve_site(), send_three) as reopen:
    with reopen(first=SEND_WHEN_DRAWN) as game:
        time.sleep(1)
        if game.ask("hasFlown"):
            sent_at = game.ask("sentAt")
        else:
            assert game.swatches() == SAVED, game.swatches()
            sent_at = " ".join(game.texts(".reading"))
            game.send()
        expect_kept(game, SAVED + [SCORES[sent_at]])

    # However long the save takes to come back, a pulse that has flown counts.
    for press in [lambda game: game.click_send(), lambda game: game.press("space")]:
        with reopen(first=SLOW_DISK) as game:
            assert game.swatches() != SAVED, "the kill took nothing"
            game.aim(-35, 300)
            time.sleep(1.5)
            press(game)
            sent = ["86"] if game.is_flying() else []
            game.wake_the_disk()
            press(game)
            expect_kept(game, SAVED + sent + ["86"])

    with reopen(first=SLOW_DISK) as game:
        game.start_over()
        game.wake_the_disk()
        expect_kept(game, [])
