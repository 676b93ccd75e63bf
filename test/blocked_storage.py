#!/usr/bin/env -S python3 -B
"""The page doesn't wait for its save in a browser that allows it no storage."""
from support.chromium import IS_READY, Game, serve_site

BLOCK_SITE_DATA = {"profile": {"default_content_setting_values": {"cookies": 2}}}

# Chromium allows a channel even then, but not every browser does.
REFUSE_CHANNELS = "BroadcastChannel = function () { throw new DOMException('', 'SecurityError') }"

with Game(serve_site(), REFUSE_CHANNELS, preferences=BLOCK_SITE_DATA) as game:
    assert game.ask("try { localStorage.length } catch (error) { error.name }") == "SecurityError"
    game.wait_for(IS_READY)
    game.send()
    assert game.swatches() == ["72"] and "Something went wrong" not in game.screen()
