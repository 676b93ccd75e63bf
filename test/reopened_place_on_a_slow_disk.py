#!/usr/bin/env -S python3 -B
"""With the disk held back, a killed browser's page ends up as a plain reload would have it, by any
address. It stays put if the player aims or chooses a color meanwhile, or if another tab sends."""
from support.chromium import IS_READY, SLOW_DISK, killed_after, serve_site

address = serve_site()


# The older save ends in a study and the latest in a round, and each study's last aim differs.
def play(game):
    game.attempt(-50, 600)
    game.let_the_disk_catch_up()
    game.attempt(-172, -395)
    game.set_fragment("study-5")
    game.wait_for_swatches(0)
    game.attempt(-90, 0)
    game.click("Round 5: Rose")
    game.attempt(30, -300)


OLDER = ("Study 17", "-50°", "60.0°", "#study-17")
LATEST = ("Rose", "30°", "-30.0°", "")


def press_the_sky(game):
    for kind in ["mousePressed", "mouseReleased"]:
        game.call("Input.dispatchMouseEvent", type=kind, x=200, y=200, button="left")


def choose_the_same_study(game):
    game.click("Studies")
    game.click("Study 17, 0 stars")


def change_the_address(game):
    game.set_fragment("study-5")
    game.wait_for_swatches(0)


def aim_away_and_back(game):
    for button in ["Increase Sun", "Decrease Sun"]:
        game.click(button)


def send_in_another_tab(game):
    with game.in_new_tab(address):
        game.attempt(-90, 0)


REASONS_TO_STAY = [
    press_the_sky, choose_the_same_study, change_the_address, aim_away_and_back, send_in_another_tab,
    lambda game: game.press("right"),
    lambda game: game.aim(10, 100),
    lambda game: game.click("Attempt 1: a miss"),
    lambda game: game.click("Round 5: Rose"),
]

with killed_after(address + "#study-17", play) as reopen:
    for ending in ["", "#study-17", "#study-5", "#study-6", "#study-x"]:
        with reopen(address + ending, SLOW_DISK) as game:
            game.wake_the_disk()
            reopened = (game.place(), game.screen())
            game.open_tab(address + ending)
            assert reopened == (game.place(), game.screen()), (ending, reopened[0], game.place())

    for number, act in enumerate(REASONS_TO_STAY):
        with reopen(address, SLOW_DISK) as game:
            assert game.place() == OLDER, game.place()
            act(game)
            chosen = game.place()
            game.wake_the_disk()
            assert game.ask(IS_READY) and game.place() == chosen, (number, chosen, game.place())

    # A press that sends nothing is no reason to stay, and nor is a second tab's putting the save back.
    with reopen(address, SLOW_DISK) as game:
        game.click("Send a pulse")
        with game.in_new_tab(address):
            assert game.place() == LATEST, game.place()
        game.wake_the_disk()
        assert game.place() == LATEST, game.place()
