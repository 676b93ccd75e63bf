# Aim for That Orange

This is a game about why sunsets are orange. A painter on a tiny planet has mixed a color, and you
send her a pulse of white sunlight that has to arrive as exactly that color. Air takes its blue and
bends its path, dust dims it, lakes reflect it and turn it green, and ozone turns it pink. Eight
rounds fill in her painting of a sunset, and a hundred single studies follow.

## Run it

You need Stet and Node 22.15 or later. Run this in the project's folder, and open
http://127.0.0.1:8080.

    stet run --watch

## Play a first round

The game opens at Honey, with the sun at -25° and the tilt at 30.0°.

1. Press "Send a pulse". The light arrives as a cream that scores 72%, and she says "Too pale. It
   wants a longer path through the air."
2. Press Shift+Left to move the sun to -35°, and press Space to send again. That scores 86%, which
   earns a star and colors the sun in her painting.
3. Press Left five times and Shift+Down once, for -40° and 29.0°, and press Space. That scores 100%,
   and she says "That's it exactly!"
4. Press "Next color" to go on to That orange.

## The rules

A *color* here is a round or a study, which play and are saved alike.

### Aiming and sending

- Drag the sun round its orbit, and drag anywhere else in the sky to tilt the pulse. The sliders and
  the arrow keys do the same, and Shift takes larger steps. A slider that has the focus keeps all
  four arrows, at its own pace.
- Send or Space sends a pulse, or hurries the one that's in the air.
- Space presses a button instead only if you reached it by the keyboard, and haven't clicked, tapped
  or aimed with an arrow key since. Enter and Tab work from that button either way. In a dialog,
  Space works its controls and sends nothing, and closing one doesn't count as reaching its button.
- One press of Space does one thing, however long it's held and whatever Shift does. Sending with it
  never changes the aim or the color, or leaves a clicked button looking pushed down.

### The light and its score

- No band of color ever grows stronger along the path. What the pulse loses glows beside its trail,
  brightened so that it can be seen.
- A pulse hits if it comes within 30 units of her. It misses if it meets the ground, escapes into
  space or is still flying after 1,200 steps.
- Each attempt adds exactly one swatch, which is the light that arrives, or black for a miss. Its
  score comes from its distance to her color in Oklab, in the same way for every color.
- A color's best swatch earns one star at 85%, two at 93% and three at 98%. In a round, a best
  swatch with a star goes into the painting.
- Every color is open from the start, and can be matched at 100%. A slightly unsteady hand still
  earns a star.
- Once a color has a star, "Next color" opens the next that has none, going round to the first.
  When they all have one, the button opens the painting, or the sheet of studies.

### Her card

- Before a color's first pulse, the box beside hers says "Nothing yet". From the moment of sending,
  the whole stroke shows the pulse's color, starting from white, under the caption "On its way…".
  The percent is what that color would score, and can fall as well as climb.
- The stroke, the percent and the bars show the same moment, and none is ahead of the pulse. Aiming
  again doesn't affect them, and the counting moves nothing else.
- The stars, her remark and the new swatch wait until the flight ends, when the caption becomes
  "Your light". A screen reader hears the verdict then, and none of the counting.
- A hit's stroke and percent stay where they stopped. A miss ends on black and 0%, and its trail
  alone shows what it had reached. Neither is brushed on a second time.
- A flight ends the same if it's hurried, left in mid-air or shown on a slow screen. Coming back to
  a color, reloading or pressing a swatch shows that end, and the swatch also brings back its aim.
- Her request stays in view with her remark, and her advice leads toward her own color. After three
  tries she offers a hint.
- Whatever a save holds, every swatch has its percent, its stars and a remark. If a hit has under
  three stars but she has no change to ask for, as when its saved light has lost a digit, she says
  only "That aim was right. Send it again."

### Studies

- "Studies", by the eight colors and on the finished painting, opens a sheet of them all. The arrow
  keys and Tab move about it.
- They're numbered 1 to 100, roughly from easy to hard, and a number means the same sky and color
  for everyone. A sky has hills, and at least two of dust, a lake, ozone and dense air.
- Her color is one that some aim really brings her. Her request names just those of the four that
  this aim's light meets, in the order that it meets them.
- With the sun where her hint says, some tilt scores 100%, and every tilt within 1.0° of it earns a
  star. An untried study opens at -50°, 0.0°, which never earns one.
- The painting, its stars and its pulses come from the rounds alone. Starting a new one needs a yes,
  and erases only the rounds' swatches and hints. A round's pulse that's in the air in another tab
  goes with them, and a study's flies on.

### Where the page opens

- While Study 17 is open, the address ends in `#study-17`, and that address opens it. Any other
  address opens the color of the last attempt. A color opens at its own last attempt's aim.
- If what follows `#study-` names no study, the page also says "There's no such study." until the
  next send or move to a color.
- An open tab follows its address by the same rules, but stays in a round for an address that has no
  `#study-`. Moving about adds nothing to the history.

### Saving

- Swatches are saved in the browser, and outlast its being killed. Opening the page saves nothing.
- A killed browser first gives the page an older save, and the latest a moment later. So as any page
  opens, Send and Space do nothing until that moment has passed, and starting over waits for it.
- The page then goes where a plain reload would have put it, unless the player has aimed or chosen a
  color by then, or another tab has sent.
- A damaged attempt, whose color, aim or light can't be read, is left out. The others keep their
  order, color and score, and a notice says how many couldn't be read.
- If none can be read, or the save is cut short or has no list of attempts, the painting and the
  studies start afresh, and the notice says so.
- That notice is in view above the sky, covers no control and takes no focus. It stays, through
  reloads too, until any tab sends or starts over. That send saves the attempts that could be read.
- A save in the storage area that the first versions used is read by the same rules. It stands in
  only while there's no newer save, whole or damaged, so damage never brings back an erased swatch.

### The screen

- On any screen from 320 by 568 up, upright or sideways, the sun passes in front of the title and
  the bars, and no button is ever over it. In a small sky, "How to play" is in the corner below
  Sound.
- Her request, her remark and Send fit a phone, and dialogs open at their top.
- The swatch that's on the card stands out more than one that has the focus, and a high-contrast
  theme doesn't recolor the paint.
- If the browser's graphics are reset, all that was drawn comes back by itself.
- With 50 attempts in every study, the page and the sheet each open within a second.

## Limits

- Stet's pages are experimental, and this one has only been tried in Chromium.
- A saved attempt is scored afresh, but its light is trusted, so a star is never taken back. Someone
  who edits their save can give a miss a score, and damage that leaves a fair attempt isn't noticed.
- Damage that stops a save from being JSON may also cost an attempt beside it, and the count may be
  off. Damage across two attempts may join them into one, unnoticed.
- If the browser's disk doesn't answer as the page opens, Send stays off for about 40 seconds. Stet
  has by then given up on putting back what a kill took, and play goes on from the older save.
- Two tabs that send within a few milliseconds of each other may lose one swatch.
- A tab keeps its hint when another tab starts a new painting.
- The version before studies, in an old tab or after a rollback, takes their attempts for damage. It
  drops them if it sends or starts over.
- Where no one change would help, she still names the worse mistake. In the rounds that's about one
  hit in 200, nearly all in Rose. In some studies, no one change lifts many of the hits above 0%.
- "Pink" and "green" name what ozone and lakes do, and can look wrong beside a brown.
- On the smallest phones, Send needs scrolling.

## What is proved

    stet prove --thorough

The *sketchbook* is the list of all attempts. These hold for every sky, aim and sketchbook.

- **The light.** A flight starts white, and none of its seven bands ever gains. Weaker light has no
  more red, green or blue in it.
- **The flight.** It leaves the sun as it was aimed, and each step follows from the last. It hits
  and misses just as the rules say, and never goes on through the ground.
- **The match.** A swatch is the color of the light at the end of the path, and a miss's is black.
  Its score depends on that color and hers, and on nothing else.
- **The swatches.** A color has one for each of its attempts, in order. Recording an attempt adds
  one at the end, from the very flight that's put in the air, and changes no other.
- **Sending.** Only the Send button and the game's keys can send. Once the page has marked its save
  as back, a send with no pulse in the air records an attempt, and no pulse flies unrecorded.
- **Storage.** Only sending and starting over can write to it, and neither does before that mark.
  Starting over needs the player's yes.
- **A pulse in the air.** Hiding its attempt hides none that came before, even if another tab adds
  more or, for a study, starts a new painting. A frame's step is the last that the pulse has
  reached. The light for the card starts white, and a hit's ends as the light that she receives.
- **Stars.** The stars and the painting's colors follow the best swatch as the rules say, and "Next
  color" never picks a color that has a star.
- **Studies.** A study's attempt leaves the painting's colors, stars and pulses alone. A new
  painting's sketchbook has every study's swatches as they were, and none of a round's. An address
  is read as a study only if it ends in exactly that study's name.
- **Damage.** Given a list of attempts, those that can be read are kept as they are and in order,
  and the rest are counted until an attempt is recorded. A damaged save is never taken for a missing
  one.
- **Her remark.** Making it never panics or comes out empty. She asks for more air, dust, ozone or
  water only if the pulse met less of it than her light did, and for less only if it met more. She
  has advice whenever the two differ.

The proofs about sending and storage rest on Stet's experimental model of a page.

## What is only tested

    stet test --thorough --scripts    # this also needs Python 3.10 and Chromium

Every other rule is only tested. These are the largest gaps that the proofs leave.

- **The screen.** No proof says what the page draws, what she says, or where the page goes. Tests
  follow flights frame by frame, try Space in random mixes of clicks and keys, and check the sun at
  every degree on over 250 sizes of screen.
- **What's really saved.** No proof says that the right sketchbook reaches storage or stays there,
  or that one press sends just one pulse. Tests have double clicks, held keys, reloads in
  mid-flight, full storage, a second tab and a killed browser.
- **When the save is back.** The page waits on a read that Stet answers only after putting a save
  back. Stet's guides don't promise that order, so tests kill Chromium and hold its disk back.
- **Finding the attempts in a saved text.** Tests try every cut, and a range of slips at every place
  in an attempt. They also mix damage, sends, reloads and fresh starts in two tabs.
- **The arithmetic.** That is each color's sky and recipe, where an aim puts the pulse, what one
  step does, where she and the ground are, turning light into a color, and the distance between two
  colors. Tests hold the physics to the laws of refraction and reflection, and to sums done by hand.
- **Her advice.** Tests add up what the pulse met. On a sweep of real flights in every color, they
  check that the change she picks raises the score wherever any one would.
- **The studies.** All 100 are played to 100% in Chromium, and checked for colors that are too alike
  and labels that overlap. A test fails if any sky or color changes.

The sound is only tested to turn on without an error. Nobody has listened to it, or heard the page
in a screen reader.

## The code

- `site/src/rules/` has the rules as plain functions, with their claims. A `Subject` is a round or a
  study, `place.stet` says where the page goes, and `save.stet` reads a save, damaged or not.
- `site/src/state/` has what the page knows, one thing to a file. `site/src/game.stet` has the acts
  that change several of those at once, and `space.stet` decides what each press of Space is for.
- Most other files in `site/src/` are views, each with its style sheet beside it. `app.stet` lays
  out the page and has the claims about all of it, and `paint/` draws on the canvas.
- A `.tests` file is named for the file or the topic that it tests, and `helpers.tests` has the
  steps that page tests share. The spec functions, the three `_model.tests` files and the tests' own
  arithmetic are apart from the code on purpose, so that one slip can't change both.
- `test/` has scripts for what a page test can't do to a browser, and they share
  `support/chromium.py`. `slow/` has one that's too long for every run, which drags the sun from
  every degree on four small phones.
- `stet accept` records the save's layout in `saved/`, and `stet prove` keeps long proofs in
  `proofs/`.

The brief left the physics open. The sun moves as well as the aim, since an angle alone would leave
no choice of color. The air bends light and favors red far more than real air does, so that oranges
are bright. Ozone and a lake's green were added for a wider palette.

The page uses Stet's look, icons, router, dialog, tooltips and shortcuts. It leaves out
extra/gestures, which pans and zooms, since a drag here follows one pointer's own position. It
leaves out toasts, since her remark and the notices have to stay put and cover nothing. The sheet
leaves out widgets/list_keys, which moves along one axis where the sheet has two.
