# Reviews

## 2027-01-09, of 24eff3e

I played the built page in Chromium with the mouse and the keys, at twelve screen sizes. I tried
flights that were hurried, left or reloaded, double clicks, held Enter, odd addresses and Back, two
tabs, full storage, a killed browser, and damaged saves of up to 5,000 attempts. Outside the page I
flew every aim in the eight rounds, and one aim in six in each study, looking for a panic, a miss
that scores, or advice about a lake that contradicts the flight. That sweep found none.

### Bugs, worst first

**1. One lost digit in a study's saved light makes the card panic.**

- Input: open `#study-17` and send at -172°, -39.9°, which scores 100%. In localStorage, under
  `stet-account/:unsent/sketchbook`, change the last band from `9194178` to `194178`. Reload.
- Right: the swatch scores 43%, and the card shows that with her remark. README.md says that saved
  light is trusted, and that damage which leaves a fair attempt isn't noticed.
- Seen: the page says "Something went wrong.", and the card has no percent, stars or remark. A new
  pulse brings them back, but they go again whenever that swatch is pressed. Studies 1 to 20 all do
  the same, given an attempt at her own aim whose saved bands are all 0.

**2. After the browser is killed, the page opens at an older attempt, and not the last.**

- Input: send Honey at -25°, 30.0°, and wait 7 seconds. Send Rose at 26°, -32.8° and at 30°, -30.0°.
  Wait 2 seconds, kill Chromium as test/crash.py does, and open the page again.
- Right: Rose, at 30°, -30.0°. README.md says that "the page opens at the last attempt", and that a
  study "opens at its last attempt's aim".
- Seen: it opens at Honey, -25°, 30.0°, and stays there. Rose's swatches are all kept.
- In a study, the aim and the card disagree. Send Study 17 at -50°, 60.0°, wait 7 seconds, send at
  -172°, -39.5°, and kill it 2 seconds later. `#study-17` then shows the 99% swatch on the card, with
  the aim of the earlier miss.
- If it's killed just after starting over, it opens at the erased painting's last round and aim,
  such as Rose at 26°, -32.8°, where a new painting opens at Honey.

**3. A new painting keeps the old one's hint in another tab.** This one is small.

- Input: open two tabs. In the first, send three pulses at That orange and ask for the hint. In the
  second, start a new painting.
- Right: the hint goes with the swatches, as it does in the tab that starts over. README.md says
  that a new painting erases the rounds' "swatches and hints", and that a hint takes three tries.
- Seen: the first tab has no swatches, and still says "She saw it with the sun at -117°."

### For the owner to decide

- **A pulse that's sent in the first moment after a killed browser reopens is lost.** With the input
  of bug 2, but all in Honey, I sent as soon as the page was drawn. The pulse vanished, with no
  swatch and no notice, three times out of three. A tenth of a second later it was kept, so a hand
  could only do this on a much slower device.
- **Damage to the last attempt alone can cost the whole save.** With three attempts, and the last
  one stopping in its last band, the page started afresh and said so. README.md gives this as a
  limit, but it's an exception to "damage to one saved attempt never removes another".
- **A miss can be lost uncounted.** When the hit after it has nothing left but its light, both go,
  and the notice counts one. README.md gives this limit too.
- **Her advice can't raise the score on about half the hits in five studies:** 58, 64, 82, 85 and
  91. README.md's "one hit in 200" is for the rounds alone. Nearly all of these hits score 0%, and
  would after any one change, as Study 58 does at -50°, 21.0°. Her advice there is still true.
- **On the smallest phones, Send needs scrolling.** Its lower edge is at 601 pixels on a screen of
  320 by 568, and at 363 on one of 568 by 320. It fits at 390 by 800 and at 844 by 390.
- **A miss turns black and 0% as it ends,** where the ticket has the stroke stay as it stopped. That
  question is still open, at the top of README.md.

## 2027-01-09, of 689f2e0

The code is the same as in the review above, so I looked elsewhere. In Chromium I tried touch at
fourteen screen sizes, a second finger, drags that leave the sky or meet a dialog, double clicks on
"Next color", large text, a dark theme, blocked storage, coming Back from another page, the sound's
levels, a graphics reset, and kills just as a pulse lands and several in a row. I looked at all 100
skies with their hints, and made 2,100 random presses while checking the card against the save.
Outside the page I checked the score and her remark on 279,680 hits against the two colors, and read
about 190,000 saves in which a run of up to 140 characters was dropped or overwritten. Every score
was right.

### Bugs, worst first

**1. Damage just after a miss removes that miss too, though it's whole.**

- Input: send Honey at -25°, 30.0°, at -100°, 0.0°, at -40°, 29.0° and at -41°, 29.0°. The swatches
  are 72, miss, 100 and 98. In localStorage, under `stet-account/:unsent/sketchbook`, delete the two
  characters `,{` that follow `"tilt":0}}`. Reload.
- Right: 72, miss and 98, with one swatch that couldn't be read. README.md says that damage to one
  attempt never removes another, and this is neither of the two exceptions under "Limits". The same
  two characters, lost after a hit, cost just one swatch.
- Seen: 72 and 98, and "1 saved swatch couldn't be read. The rest are here." Two are gone, and the
  next send makes that final.
- Changing only that comma to `x` loses the miss as well, though all four attempts are whole. After
  a hit, that change loses nothing.

**2. The sky goes blank when the browser's graphics are reset.**

- Input: open the page, and end Chromium's GPU process, as a fault in a graphics driver would. I
  used the DevTools command `Browser.crashGpuProcess`. Both canvases get `contextlost`, and then
  `contextrestored`.
- Right: the sky is drawn again, since the player can't aim without it.
- Seen: there's no planet, painter, sun or trail, four times out of four, and they were still gone
  after 15 seconds. Pressing the sky brings back only the aiming dots. The rest returns on a send,
  or when the sun is moved by the keys. Nothing saved is lost.

**3. On a small phone, the sun can be left under the Sound button, where it can't be picked up.**

- Input: at 360 by 640, with touch, drag the sun to 34°, which is where her hint puts it in Studies
  28 and 79. Lift the finger. Put it on the middle of the sun, and drag toward the top of the orbit.
- Right: the sun follows. README.md says "Drag the sun round its orbit".
- Seen: it stays at 34°, and a tap on it turns the sound on. The slider still moves it. The middle
  of the sun is covered from 32° to 36° at that size, from 33° to 35° at 375 by 667, and from 27° to
  39° at 320 by 568. At 390 by 800 it's never covered.

### For the owner to decide

- **Damage across two attempts can move a swatch to another round, with no notice.** Send Honey at
  -100°, 0.0°, and Rose at 26°, -32.8°. Delete `":{"sun":260,"tilt":0}},{"` from the save, and
  reload. The miss is gone, Rose has lost its three stars, and Honey has Rose's light as a swatch of
  19. README.md allows this, as damage that leaves a fair attempt.
- **She can call a swatch "Not pink enough" or "Not green enough" when her own color is brown.**
  Study 98 at 9°, -39.0° brings a red, b22b00, beside her 8a410d, and she wants it pinker. Study 85
  at 33°, -33.0° brings a cream, f9dc9f, beside her 775425, and she wants it greener. The ozone or
  the lake that she then asks for is right. About one hit in 450 gets a word on pink or green that
  points the wrong way like this.
