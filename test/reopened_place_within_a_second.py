#!/usr/bin/env -S python3 -B
"""With the disk at its own pace, a killed browser's page is at the last attempt within a second."""
import time

from support.chromium import killed_after, serve_site

address = serve_site()


def expect_shown(game, place, swatches, percent):
    time.sleep(1)
    shown = (game.place(), game.swatches(), game.texts(".score strong"))
    assert shown == (place, swatches, percent), shown


def go_on_to_rose(game):
    game.attempt(-25, 300)
    game.let_the_disk_catch_up()
    game.click("Round 5: Rose")
    game.attempt(26, -328)
    game.attempt(30, -300)


with killed_after(address, go_on_to_rose) as reopen, reopen() as game:
    at_rose = (("Rose", "30°", "-30.0°", ""), ["100", "90"], ["90%"])
    expect_shown(game, *at_rose)

    with game.in_new_tab(address):
        game.click("Round 1: Honey")
        assert game.swatches() == ["72"]
        game.send()
    expect_shown(game, *at_rose)


def match_a_study(game):
    game.attempt(-50, 600)
    game.let_the_disk_catch_up()
    game.attempt(-172, -395)


with killed_after(address + "#study-17", match_a_study) as reopen:
    for at in [address + "#study-17", address]:
        with reopen(at) as game:
            expect_shown(game, ("Study 17", "-172°", "-39.5°", "#study-17"), ["miss", "99"], ["99%"])


def erase_rose(game):
    game.click("Round 5: Rose")
    game.attempt(26, -328)
    game.let_the_disk_catch_up()
    game.start_over()


with killed_after(address, erase_rose) as reopen, reopen() as game:
    expect_shown(game, ("Honey", "-25°", "30.0°", ""), [], [])
    game.click("Look at her painting")
    assert game.texts(".tally") == ["0 of 24 stars, from 0 pulses of sunlight."]
