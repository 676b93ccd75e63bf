#!/usr/bin/env -S python3 -B
"""With 50 attempts in every study, the page and the sheet each open within a second."""
import json
import random
import time

from support.chromium import Game, serve_site


def attempt(study):
    aim = {"sun": random.randrange(360), "tilt": random.randint(-600, 600)}
    bands = [random.randrange(10_000_000) for _ in range(7)]
    return {"round": f"study-{study}", "aim": aim, "arrival": {"bands": bands}}


def open_the_page():
    game.reload(until="document.querySelectorAll('.swatches li').length == 50")


def open_the_sheet(pulses):
    game.ask("document.querySelector('.studies').click()")
    game.wait_for(f"document.querySelector('dialog .tally')?.innerText.includes('from {pulses:,} pulses')")


def seconds_to(act):
    """It's the best of five tries, since the machine may be busy with other tests."""
    times = []
    for _ in range(5):
        start = time.monotonic()
        act()
        game.call("Page.captureScreenshot", clip={"x": 0, "y": 0, "width": 1, "height": 1, "scale": 1})
        times.append(time.monotonic() - start)
        game.ask("document.querySelector('dialog [aria-label=Close]')?.click()")
    return min(times)


random.seed(1)
attempts = [attempt(study) for _ in range(50) for study in range(1, 101)]
whole = json.dumps({"attempts": attempts}, separators=(",", ":"))

with Game(serve_site()) as game:
    game.send()

    # A damaged save takes longer to read.
    for save, pulses in [(whole, 5000), (whole.replace('"sun":', '"sun":x', 1), 4999)]:
        game.replace_save(save)
        page = seconds_to(open_the_page)
        sheet = seconds_to(lambda: open_the_sheet(pulses))
        print(f"the page opened in {page:.2f} s, and the sheet in {sheet:.2f} s")
        assert page < 1 and sheet < 1
