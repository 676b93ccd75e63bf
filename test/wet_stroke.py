#!/usr/bin/env -S python3 -B
"""On a real screen's frames the stroke is the pulse's color, and it's neither redone nor read out."""
from support.chromium import Game, serve_site

# It looks just before each frame is painted, which is when a ResizeObserver is called.
WATCH = """
  window.seen = []; window.heard = []
  const beam = document.querySelector('canvas.beam').getContext('2d')
  let head, stroke
  beam.fill = function () {
    head = this.fillStyle
    CanvasRenderingContext2D.prototype.fill.call(this)
  }

  const probe = document.body.appendChild(document.createElement('div'))
  probe.style = 'position: fixed; top: 0; height: 1px'
  new ResizeObserver(() => {
    const now = document.querySelector('.arrived')
    if (!now && !stroke) return
    stroke ??= now
    seen.push({
      flying: document.querySelector('.send').innerText.includes('Hurry'),
      whole: now == stroke && now.getAnimations({subtree: true}).length == 0,
      color: now && now.querySelector('.paint').getAttribute('fill').slice(0, 7),
      head,
    })
  }).observe(probe)
  let width = 0
  const tick = () => { probe.style.width = `${++width % 2 + 1}px`; requestAnimationFrame(tick) }
  tick()

  for (const region of document.querySelectorAll('[role=status], [role=alert], [aria-live]')) {
    new MutationObserver(() => heard.push(region.textContent))
      .observe(region, {subtree: true, childList: true, characterData: true})
  }
"""

for presses in [1, 2]:
    with Game(serve_site()) as game:
        game.ask(WATCH)
        for _ in range(presses):
            game.click_send()
        game.wait_for("seen.filter(frame => !frame.flying).length > 5")

        seen, heard = game.ask("seen"), game.ask("heard")
        assert seen[0]["flying"] and seen[-1]["color"] == "#fae2ad", seen
        assert all(frame["whole"] for frame in seen), "the stroke was blanked or brushed on"
        apart = [frame for frame in seen if frame["color"] != frame["head"]]
        assert not apart, f"the stroke and the pulse differ: {apart}"
        assert heard == ["72%★★★Too pale. It wants a longer path through the air."], heard
        print(f"{sum(frame['flying'] for frame in seen)} frames in flight")
