# Aim for That Orange

A painter on a tiny planet has mixed a color. Send her a pulse of white sunlight that arrives as
exactly that color. Air takes its blue and bends its path, dust dims it, lakes reflect it and ozone
turns it pink, while whatever it loses glows along its trail. There are eight colors to find, and
your best match for each goes into her painting of a sunset.

- **Aim.** Drag the sun round its orbit, and drag anywhere else in the sky to tilt the pulse. The
  sliders and the arrow keys do the same, and Shift takes larger steps.
- **Send.** Press the button or Space. Press it again to hurry the pulse along.
- **Compare.** What arrives is brushed beside her color. 85% earns a star and a place in the
  painting, 93% earns two and 98% three. Press an earlier swatch to go back to its aim. After three
  tries at a color she offers a hint.

Space presses a button only if you reached it by the keyboard, and haven't clicked, tapped or aimed
with an arrow key since. Otherwise it sends, and Enter and Tab still work from that button. While a
dialog is open, Space works the dialog's controls and sends nothing. Closing a dialog doesn't count
as reaching the button that opened it. One press of Space does one thing, however long it's held.

Swatches are saved in the browser. The page is written in Stet, whose pages are experimental, and it
has only been tried in Chromium.

    stet run --watch                  # serves it at http://127.0.0.1:8080
    stet prove --thorough             # proves the claims
    stet test --thorough --scripts    # runs the tests, which need Node 22.15 and Chromium

## The rules that it keeps

**No band of color ever grows stronger along the path.** This is proved for every flight, in any
world and with any aim: it starts white, and none of its seven bands is stronger at a later step
than at an earlier one. It's also proved that weaker light has no more red, green or blue in it.
The last step, from those amounts to a screen's levels, is only tested. The glow beside the trail
is the light that was lost, and it's brightened so that it can be seen.

**The match is judged from the light that actually arrives, by the same measure in every round.**
It's proved that a flight is a hit exactly when one of its steps is within the painter's reach, that
what arrives is the light at the end of its path, and that the swatch is the color of that light.
It's proved that every swatch's score is one function of its color and her color, and of nothing
else. That function is the distance in Oklab. The arithmetic of that distance, of her reach and of
turning light into a color is only tested, and so is the page's handing the sketchbook the flight
that it shows.

**Each attempt adds exactly one swatch, which is black for a miss.** It's proved that recording an
attempt adds one swatch to the end of its round, changes no other, and makes it black for a miss.
That each pulse is recorded once is only tested, with double clicks, held keys, a reload or a change
of round in mid-flight, full storage, and two tabs at once. An attempt is saved as it leaves the sun,
and shown when it lands. A browser has no lock on its storage, so two tabs that save within a few
milliseconds of each other could still lose one.

It's also proved that a part of the painting is colored exactly when its round has a swatch of 85% or
more, and then with such a swatch's color, and that starting over needs a yes from the player. That
last proof rests on Stet's experimental model of a page.

These are only tested:

- The physics, against the laws of refraction and reflection, and against sums worked by hand.
- That every color can be matched at 100%, and that a slightly unsteady hand still earns a star.
- Whether Space sends or presses, after a click or a tap on each button of the main screen, and in
  random mixes of clicks and keys. Sending with it never changes the aim or the round.
- The painter's advice, the gestures and keys, and what the canvas, the card and the bars show.

The sound is only tested to turn on without an error. Nobody has listened to it.

## Choices that the brief left open

- The sun moves as well as the aim. With only an angle to choose, reaching her would leave no choice
  of color.
- The air bends light far more than real air, and favors red more strongly, so that oranges are
  bright. Ozone, and the green that a lake gives, were added for a wider palette.
- A pulse that's still flying after 1,200 steps counts as a miss.
- Every round is open from the start.

## The code

- `site/src/rules/` has the light, the world, the flight, the judging and the sketchbook, with
  their claims. It has no vars or views.
- `site/src/paint/` draws on the canvas.
- `site/src/game.stet` holds the state, `space.stet` decides what each press of Space is for, and
  the other files beside them are the views.
- `saved/` records the layout of what's kept in the browser. `stet accept` updates it.

The page uses Stet's look, icons, dialog, tooltips and shortcuts. It leaves out extra/gestures, which
is for panning and zooming, since a drag here follows one pointer's own position. It leaves out
toasts too, since the painter's remark belongs beside the swatch and should stay there.
