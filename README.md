# Aim for That Orange

A painter on a tiny planet has mixed a color. Send her a pulse of white sunlight that arrives as
exactly that color. Air takes its blue and bends its path, dust dims it, lakes reflect it and ozone
turns it pink, while whatever it loses glows along its trail. There are eight colors to find, and
your best match for each goes into her painting of a sunset. A hundred studies follow.

- **Aim.** Drag the sun round its orbit, and drag anywhere else in the sky to tilt the pulse. The
  sliders and the arrow keys do the same, and Shift takes larger steps. A slider that has the focus
  keeps all four arrows for itself, at its own pace.
- **Send.** Press the button or Space. Press it again to hurry the pulse along.
- **Watch.** While the pulse flies, the stroke beside her color changes with it, and so does the
  percent. You can see the light pass through her color and go too deep.
- **Compare.** What arrives is brushed beside her color. 85% earns a star and a place in the
  painting, 93% earns two and 98% three. Her request stays in view, with her remark. Press an
  earlier swatch to go back to its aim. After three tries at a color she offers a hint.

Space presses a button only if you reached it by the keyboard, and haven't clicked, tapped or aimed
with an arrow key since. Otherwise it sends, and Enter and Tab still work from that button. While a
dialog is open, Space works the dialog's controls and sends nothing. Closing a dialog doesn't count
as reaching the button that opened it. Shift+Space does just what Space would. One press does one
thing, however long it's held, and whatever Shift does meanwhile.

Swatches are saved in the browser, and outlast its being killed. If another tab starts over, a
round's pulse that's in the air here goes with the rest. The page is written in Stet, whose pages
are experimental, and it has only been tried in Chromium.

    stet run --watch                  # serves it at http://127.0.0.1:8080
    stet prove --thorough             # proves the claims
    stet test --thorough --scripts    # tests it, with Node 22.15, Python 3.10 and Chromium

## The card in flight

- From the moment of sending, the whole stroke shows the color that the pulse has just then. It
  starts white, and its caption is "On its way…". The percent is what that color would score, and
  can fall as well as climb. Aiming again changes neither, and the counting moves nothing else.
- The stars, her remark and the new swatch wait until the flight ends. A screen reader hears the
  verdict then, and none of the counting.
- When a pulse reaches her, the stroke and the percent stay where they stopped, as its swatch and
  score, and the caption goes back to "Your light". A miss ends on black and 0%, and its trail alone
  shows what it had reached. Neither is brushed on a second time.
- Pressing a swatch, coming back to a color or reloading shows what that flight ended on, even if it
  was left in mid-air. Before a color's first pulse, the box says "Nothing yet".

## The sky

- The sun passes in front of the title and the bars, and no button is ever over it, on any screen
  from 320 by 568 up, upright or sideways. In a small sky, that puts "How to play" in the corner
  below Sound.
- If the browser's graphics are reset, all that was drawn comes back by itself.

## Opening after a kill

- A killed browser first gives the page an older save, and the latest a moment later. So as any page
  opens, Send and Space do nothing until that moment has passed, and starting over waits for it.
- The page then goes where a plain reload would have put it. It stays where it is if the player has
  aimed or chosen a color by then, or if another tab has sent.

## Studies

A study is a single color with a sky of its own. They're numbered 1 to 100, and a number means the
same sky and color for everyone. One plays as a round does, and is saved as a round is.

- Her color is one that some aim really brings her. Her request names each of dust, a lake, ozone
  and dense air that this aim's light meets, in the order that it meets them, and no other.
- With the sun where her hint says, some tilt scores 100%, and every tilt within 1.0° of it earns a
  star. A study opens at its last attempt's aim, or else at -50°, 0.0°, which never earns one.
- "Studies", by the eight colors and on the finished painting, opens a sheet of them all. Once a
  study has a star, "Next color" opens the next that has none, going round from 100 to 1, or else
  the sheet. The arrow keys move about the sheet, as Tab does.
- While Study 17 is open, the address ends in `#study-17`, and that address opens it. With no study
  in the address, the page opens at the last attempt. Moving about adds nothing to the history. A
  tab that's already open follows its address by the same rules, but stays in a round for an
  address that has no `#study-`.
- If anything else follows `#study-`, the page opens at the last attempt too, and says "There's no
  such study." until the next send, or the next move to a round or a study.
- The painting, its stars and its pulses come from the eight rounds alone. Starting a new one erases
  only their swatches and hints, and a study's pulse that's in the air in another tab flies on.

## A damaged save

- An attempt whose round or study, aim or light can't be read is left out, and the others keep their
  order, color and score. The page opens at the last of those, and says how many it couldn't read.
- If none can be read, or the save is cut short or has no list of attempts, the painting and the
  studies start afresh, and the page says so.
- The notice is above the sky. It stays, through reloads too, until the next send or start over in
  any tab. That send saves the attempts that could be read. Opening the page saves nothing.
- Where a hit has under three stars but she has no change to ask for, as when its saved light has
  lost a digit, her whole remark is "That aim was right. Send it again."
- An earlier version's save stands in only while there's no newer one, whole or damaged. It's read
  by the same rules.

## Limits

- Saved light is trusted, so a star that was earned is never taken back. Someone who edits their own
  save can give a miss a score, and damage that leaves a fair attempt isn't noticed.
- Two tabs that send within a few milliseconds of each other may lose one swatch.
- A tab that still runs the version before studies takes their attempts for damage, and drops them
  if it sends or starts over. So would a rollback to that version.
- Where no one change would help, she still names the worse mistake. In the rounds that's about one
  hit in 200, nearly all in Rose.
- In some studies, no one change lifts many of the hits above 0%.
- "Pink" and "green" name what ozone and lakes do, and can look wrong beside a brown.
- Damage that stops a save from being JSON may also cost an attempt beside it, and the count may be
  off. Damage across two attempts may join them into one, unnoticed.
- A tab keeps its hint when another tab starts a new painting.
- On the smallest phones, Send needs scrolling.
- If the browser's disk doesn't answer for about 20 seconds as the page opens, Stet gives up on
  putting back what a kill took, and play goes on from the older save.

## The rules that it keeps

Each rule below says which part of it is proved. What's said of a round holds for a study too. Three
gaps are common to them all, and are covered only by tests:

- **What's on the screen.** No proof says what the page draws or what she says.
- **What's really saved.** The proofs are about the *sketchbook*, the list of all attempts. They
  don't show that sending or starting over puts the right one in the browser's storage, or that it
  stays there.
- **The arithmetic.** That's which sky and color each round has, where an aim puts the sun and the
  pulse, what one step of a flight does, where she and the ground are, turning light into a color,
  and the distance between two colors.

The proofs about sending and starting over also rest on Stet's experimental model of a page.

**No band of color ever grows stronger along the path.** This is proved for every flight, in any sky
and with any aim. It starts white, and none of its seven bands is ever stronger than it was before.
It's also proved that weaker light has no more red, green or blue in it. The glow beside the trail
is the light that was lost, and it's brightened so that it can be seen.

**The match is judged from the light that actually arrives, by the same measure in every round.**
These are proved:

- A flight leaves the sun as it was aimed, and each step follows from the last.
- It's a hit exactly when one of its steps is within 30 units of the painter. Otherwise it ends only
  in the ground, out in space or after 1,200 steps, and it never goes on through the ground.
- What arrives is the light at the end of the path, and the swatch is the color of that light.
- An attempt records the light of the very flight that's put in the air.
- A score depends on the swatch's color and her color, and on nothing else.

The measure is the distance between the two colors in Oklab. A saved attempt is scored afresh when
it's read back, but its light is taken on trust.

**Each attempt adds exactly one swatch, which is black for a miss.** These are proved:

- A round has one swatch for each of its attempts, in order, and a miss's is black.
- Recording an attempt adds one swatch to the end of its round, and changes no other.
- Only the Send button and the game's keys can send. Once the page has opened, and with no pulse in
  the air, sending records an attempt. No pulse flies without being recorded.
- Hiding an attempt while its pulse flies hides none that came before it, even if another tab has
  added more.
- Only sending and starting over can write to the browser's storage, and starting over needs a yes
  from the player.

It's only tested that one press sends just one pulse, that a press in mid-flight hurries it and
sends no other, and that sending never erases earlier swatches from the save. The tests have double
clicks, held keys, a reload or a change of round in mid-flight, full storage, a killed browser, and
a second tab that sends or starts over.

**A pulse that's sent as the page opens adds exactly one swatch, and costs no other, like any later
one.** It's proved that nothing is sent or erased until the page has marked its save as back. That it
does so, and at the right moment, is only tested, by killing Chromium and holding its disk back. The
page waits on a read that Stet answers only after putting a save back, an order that was seen and
that its guides don't promise. Where the page then goes is only tested too, against a plain reload.

**In flight, the stroke, the percent and the bars all show the same moment, and none is ahead of the
pulse. Hurrying, or a slow screen, never changes where the stroke and the percent end.** Only the
two ends are proved. The light that they're drawn from starts white, and for a hit it ends as the
light that she receives, however far the last frame overshoots. It's also proved that the step
chosen for a frame is the last one that the pulse has reached.

It's only tested that the stroke, the percent, the bars and the trail show that step's light on the
way. The tests follow flights frame by frame, hurried and not, at 2 to 20 frames a second, and on
Chromium's own frames. They also check that the counting moves nothing, that the stroke isn't
brushed on again, and that a screen reader is given just the verdict. Nobody has heard that in one.

**Damage to one saved attempt never removes, reorders or changes another, and never brings back a
swatch that was erased. When the page opens without something that was saved, it says so.** This is
mostly tested, and "Limits" says where it falls short. These parts are proved:

- Given a list of attempts, some of them unreadable, the rest are kept as they are and in order, and
  the unreadable ones are counted. Recording an attempt clears that count.
- A damaged save is never taken for a missing one.

Getting that list from the saved text is only tested, with every cut and a range of one-character
slips at every place in an attempt. So are the notice and the choice between an older and a newer
save, in random mixes of damage, sends, reloads and fresh starts in two tabs.

**Whatever a save holds, every swatch that's shown has its percent, its stars and a remark.** It's
proved that making her remark never panics or comes out empty, for any attempt and any flight. That
the card shows all three is only tested, on saves of random aims and light.

**The sun can be seen and picked up wherever it's left.** This is only tested. At every degree of
the orbit, on over 250 sizes of screen, with notices and without, nothing is over the sun's middle or
its rim. Real touches drag it from every degree on four small phones.

**Playing a study never changes the painting, and starting a new painting never changes a study.**
These are proved:

- Adding a study's attempt leaves the painting's colors, its stars and its count of pulses alone.
- The sketchbook for a new painting has every study's swatches as they were, and none of a round's.
- If another tab starts a new painting while a study's pulse flies, hiding that attempt still hides
  none of the studies' earlier ones. That the pulse flies on is only tested.

**Every study can be matched, and a number means the same sky and color for everyone.** This isn't
proved, but it's tested on all 100, at her own aim and at every tilt within 1.0° of it, and each is
played to 100% in Chromium. The skies and colors are fixed as the page is built, and a test fails if
any changes. Tests of all 100 also cover her requests, how far apart the colors are, the opening
aim, the score of a miss, and that labels don't overlap in a sky of 320 pixels, going by a generous
letter width.

**An address never names the wrong study.** It's proved that one is read as Study 17 only if it ends
in exactly `#study-17`, and likewise for the others. That it then opens that study is only tested.

**"Next color" leads to a color that has no star.** It's proved that it never picks one with a star.
That it looks through every round or study, and picks the next in order, is only tested.

**Stars and the painting come from the best swatch.** It's proved that a round has one, two or three
stars exactly when its best swatch reaches 85%, 93% or 98%. With a star, that swatch's color is the
one for the painting, and without one there's none.

**Her advice leads toward her own color.** It's proved that she asks for more air, dust, ozone or
water only if the pulse met less of it than her light did, and for less only if it met more. She has
advice whenever the two differ. Adding up what the pulse met is only tested. So is which change she
picks: on a sweep of real flights in every round, and a coarser one in every study, it raises the
score wherever one of them would.

These are only tested too:

- The physics, against the laws of refraction and reflection, and against sums worked by hand, and
  that a pulse never jumps or stalls.
- That every color can be matched at 100%, and that a slightly unsteady hand still earns a star.
- Whether Space sends or presses, after a click or a tap on each button of the main screen, and in
  random mixes of clicks and keys, with Shift down for any part of the press. Sending with it never
  changes the aim or the round, and never leaves a clicked button looking pushed down.
- That the window is the same to the pixel after Chromium's graphics are reset.
- The painter's words, the gestures and keys, and what the canvas, the card, the painting and the
  bars show.
- That the notice is in view on a desktop and a phone, covers no control and takes no focus. It's
  marked as an alert, but nobody has heard it in a screen reader.
- That the page and the sheet each open within a second, with 50 attempts in every study.
- That her request, her remark and Send fit a phone, and that the swatch on the card outweighs the
  focus.
- That dialogs open at their top on a phone, and that a high-contrast theme leaves the paint alone.

The sound is only tested to turn on without an error. Nobody has listened to it.

## Choices that the brief left open

- The sun moves as well as the aim. With only an angle to choose, reaching her would leave no choice
  of color.
- The air bends light far more than real air, and favors red more strongly, so that oranges are
  bright. Ozone, and the green that a lake gives, were added for a wider palette.
- A pulse that's still flying after 1,200 steps counts as a miss.
- Every round is open from the start.
- A study's sky has hills and at least two of the other four things, which her light may not meet.
  The studies run roughly from easy to hard.

## The code

- `site/src/rules/` has the light, the world, the flight, the judging, the advice, the sketchbook,
  the reading of a save and the launch of a pulse, with their claims. It has no vars or views. A
  `Subject` is a round or a study, and `studies.stet` has the seed and the aim of each study.
- `site/src/paint/` draws on the canvas.
- `site/src/game.stet` holds the state and keeps the address in step, `space.stet` decides what each
  press of Space is for, and the other files beside them are the views. `app.stet` has the claims
  about the whole page.
- `saved/` records the layout of what's kept in the browser. `stet accept` updates it.
- `proofs/` has the proofs that took a long search. `stet prove` writes it.
- `test/` has scripts for what a page test can't do: killing Chromium or its graphics, blocking its
  storage, changing its theme, reading a style, timing it, watching its real frames, and repeating a
  key without marking it as a repeat. `slow/` has one that's too long for every run.

The page uses Stet's look, icons, router, dialog, tooltips and shortcuts. It leaves out
extra/gestures, which is for panning and zooming, since a drag here follows one pointer's own
position. It leaves out toasts too, since the painter's remark belongs beside the swatch and should
stay there. The notice of a damaged save isn't one either, since a toast can be dismissed and may
cover a control. The sheet leaves out widgets/list_keys, which moves along one axis where the sheet
has two.
