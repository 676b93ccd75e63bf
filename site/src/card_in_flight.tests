// What her card shows while a pulse flies, and as it lands.
import sim { always }
import test_tabs { BrowserTab, css, wait }
import ./helpers {
  attempt, beam_at, is_flying, launch, open_game, paint, painted, percent_shown, rgb, said,
  store_save, swatches,
}
import ./rules/flight { Pulse, fly }
import ./rules/judge { likeness }
import ./rules/subject { Subject }

with test_tabs

data Card { stroke: Text, percent: Int, caption: Text }

fn card(tab: BrowserTab) -> Card {
  Card {
    stroke: (paint(tab, "arrived") else panic("there's no stroke"))[1..7],
    percent: percent_shown(tab).strip_suffix("%")?.to_int() else panic("it isn't a whole percent"),
    caption: tab.texts(css(".comparison figcaption"))[1],
  }
}

fn flying(stroke: Str, percent: Int) -> Card { Card { stroke, percent, caption: "On its way…" } }
fn landed(stroke: Str, percent: Int) -> Card { Card { stroke, percent, caption: "Your light" } }

fn is_untried(tab: BrowserTab) -> Bool {
  tab.is_visible("Nothing yet") and tab.count(css(".arrived, .score")) == 0
}

// The card at each frame until the pulse lands. Nothing may be judged before then.
fn watch(tab: BrowserTab) -> List<Card> {
  earlier = swatches(tab)
  var seen = List<Card>()
  while is_flying(tab) {
    expect tab.count(css(".verdict .stars, .remark")) == 0 and swatches(tab) == earlier
    expect tab.is_visible("On its way…")
    seen.push(card(tab))
    wait(200ms)
  }

  seen
}

test "a pale pulse starts white, and its percent climbs to its score" {
  tab = open_game()
  tab.set_frame_rate(20)
  expect is_untried(tab)
  launch(tab, -25, 300)
  for _ in 0..10 {
    expect card(tab) == flying("ffffff", 29)
    wait(50ms)
  }

  expect card(tab) == flying("ffffff", 29)
  seen = watch(tab) + [card(tab)]
  expect Set.of(seen.map(it => it.stroke)).size > 5 and Set.of(seen.map(it => it.percent)).size > 5
  for i in 1..seen.size { expect seen[i].percent >= seen[i - 1].percent }
  expect card(tab) == landed("fae2ad", 72) and swatches(tab) == ["72"]
  expect said(tab) == "Too pale. It wants a longer path through the air."
}

test "a pulse that passes through her color earns nothing for it" {
  set_time_limit(120s)
  tab = open_game()
  tab.set_frame_rate(20)
  bare = painted(tab, "sun")
  launch(tab, -110, 370)
  var percents = List<Int>()
  while is_flying(tab) {
    expect tab.count(css(".earned")) == 0 and not tab.is_visible("Next color")
    expect painted(tab, "sun") == bare
    percents.push(card(tab).percent)
    wait(50ms)
  }

  peak = percents.find_where(it => it == percents.max()) else panic("nothing was counted")
  expect percents[0] == 29 and percents[peak] >= 93 and percents[percents.size - 1] < 50
  expect percents[..peak] == percents[..peak].sorted()
  expect percents[peak..] == percents[peak..].sorted().reversed()
  expect card(tab) == landed("ed8d20", 41)
  expect said(tab) == "Too deep. It wants a shorter path through the air."
  expect tab.count(css(".earned")) == 0 and not tab.is_visible("Next color")
  expect painted(tab, "sun") == bare
}

// How much of each band the bars say is left.
fn bars(tab: BrowserTab) -> List<Int> {
  List.filled_by(7, i => {
    label = tab.attribute(css(".band:nth-child({i + 1})"), "aria-label") else ""
    label.cut('%').0.cut(' ').1?.to_int() else panic("a bar has no amount")
  })
}

test "the percent leaps as the pulse skips off a lake" {
  tab = open_game()
  tab.click("Round 4: Willow")
  launch(tab, -35, 236)
  expect card(tab) == flying("ffffff", 0)
  var has_skipped = false
  while is_flying(tab) {
    // Air hardly touches red, and a lake takes two thirds of it.
    has_skipped = bars(tab)[6] < 50
    expect if has_skipped { card(tab).percent > 70 } else { card(tab).percent < 40 }
    wait(200ms)
  }

  expect has_skipped and card(tab) == landed("a1a549", 100)
  expect tab.count(css(".score .earned")) == 3
}

test "a study's pulse starts white each time, and ends the same if it's hurried" {
  tab = open_game(address: "/#study-17")
  launch(tab, -172, -399)
  expect watch(tab)[0] == flying("ffffff", 0) and card(tab) == landed("df4e01", 100)
  tab.double_click("Send a pulse")
  hurried = watch(tab)
  expect hurried[0] == flying("ffffff", 0) and hurried.size < 10
  expect card(tab) == landed("df4e01", 100) and swatches(tab) == ["100", "100"]
}

test "pressing a swatch in mid-flight shows where each flight ends" {
  tab = open_game()
  attempt(tab, -25, 300)
  launch(tab, -40, 290)
  expect card(tab) == flying("ffffff", 29)
  tab.click("Attempt 1: 72%")
  always(() => card(tab) == landed("fae2ad", 72), () => wait(4s))
  expect swatches(tab) == ["72", "100"]
  tab.click("Attempt 2: 100%")
  expect card(tab) == landed("f6cb79", 100)
  tab.reload()
  expect card(tab) == landed("f6cb79", 100)
}

test "leaving a color in mid-flight takes none of the pulse along, and finds it landed" {
  tab = open_game()
  launch(tab, -25, 300)
  expect card(tab) == flying("ffffff", 29)
  tab.click("Round 5: Rose")
  always(() => is_untried(tab), () => wait(1s))
  tab.click("Round 1: Honey")
  expect card(tab) == landed("fae2ad", 72)
}

test "on a phone the card and the button stay in view, and aiming again changes nothing" {
  tab = open_game()
  tab.resize(390, 800)
  launch(tab, -40, 290)
  undisturbed = watch(tab)
  store_save(tab, none)
  tab.reload()
  launch(tab, -40, 290)
  button = tab.bounding_box("Hurry it along")
  tab.type("Sun", "90")
  var seen = List<Card>()
  while is_flying(tab) {
    expect tab.bounding_box("Hurry it along") == button and tab.bounding_box("The sky").y == 0.0
    for box in tab.bounding_boxes(css(".arrived, .score strong, .send")) {
      expect box.y >= 0.0 and box.y + box.height <= 800.0
    }

    seen.push(card(tab))
    wait(200ms)
  }

  expect seen == undisturbed and card(tab) == landed("f6cb79", 100)
}

test "a miss shows its color on the way, and ends on its black swatch and 0%" {
  tab = open_game()
  launch(tab, -90, 0)
  seen = watch(tab)
  expect seen[0] == flying("ffffff", 29) and seen[seen.size - 1].stroke != "ffffff"
  expect seen.all(it => it.stroke != "000000") and seen[seen.size - 1].percent > 29
  expect card(tab) == landed("000000", 0) and swatches(tab) == ["miss"]
}

test "a stroke is brushed on when a swatch brings it back, but not as its pulse leaves or lands" {
  tab = open_game()
  for _ in 0..2 {
    launch(tab, -25, 300)
    expect tab.count(css(".brushed")) == 0
    _ = watch(tab)
    expect tab.count(css(".brushed")) == 0
  }

  tab.click("Attempt 1: 72%")
  expect tab.count(css(".arrived.brushed")) == 1
}

test "a screen reader's status is empty during the counting, and then has the verdict" {
  tab = open_game()
  status = css(".verdict [role=status]")
  for _ in 0..2 {
    launch(tab, -25, 300)
    wait(1s)
    expect tab.texts(status).join("") == "" and tab.count(status) == 1
    expect tab.attribute(css(".score"), "aria-hidden") == "true"
    _ = watch(tab)
    expect tab.has_text(status, "72%") and tab.has_text(status, "Too pale.")
    expect tab.count(css(".score[aria-hidden]")) == 0
  }
}

// The percent's middle, since it grows to both sides as it gains a digit.
fn place_of_percent(tab: BrowserTab) -> (F64, F64) {
  box = tab.bounding_box(css(".score strong"))
  ((box.x + box.width / 2.0).round(), box.y)
}

test "the counting moves nothing, and the stroke and the percent stay put at the landing" {
  set_time_limit(120s)
  tab = open_game()
  (width, height) = each((1356, 956), (390, 800), (320, 568), (844, 390))
  tab.resize(width, height)

  // The first counts from one digit to three, and the second ends with her longest remark.
  tab.click("Round 4: Willow")
  (sun, tilt) = each((-35, 236), (179, 0))
  launch(tab, sun, tilt)
  others = css(".studio > :not(.verdict), .comparison svg, .comparison figcaption, .send")
  (boxes, stroke) = (tab.bounding_boxes(others), tab.bounding_box(css(".arrived")))
  percent = place_of_percent(tab)
  while is_flying(tab) {
    expect tab.bounding_boxes(others) == boxes and place_of_percent(tab) == percent
    wait(200ms)
  }

  expect tab.bounding_box(css(".arrived")) == stroke and place_of_percent(tab) == percent
}

// The card and the bars that go with a pulse.
fn moment_of(pulse: Pulse, subject: Subject) -> (Card, List<Int>) {
  color = pulse.light.color()
  percents = pulse.light.bands.map(strength => (F64(strength) / 1e5).round().to_int_clamped())
  (flying("{color}"[1..7], likeness(color, subject.target())), percents)
}

test "the stroke, the percent, the bars and the trail's head show one moment, at any pace" {
  set_time_limit(120s)
  subject = each(Subject.round(:mulberry), Subject.study(17))
  (frames_a_second, is_hurried) = each((5, false), (2, false), (20, true), (2, true))
  tab = open_game(address: if subject is :study(_) { "/#{subject}" } else { "/" })
  if subject is :round(_) { tab.click("Round 8: Mulberry") }
  tab.set_frame_rate(frames_a_second)
  aim = subject.solution()
  path = fly(subject.world(), aim).path
  launch(tab, aim.sun_from_top(), aim.tilt)
  if is_hurried { tab.click("Hurry it along") }

  var step = 0
  while is_flying(tab) {
    shown = (card(tab), bars(tab))
    step += path[step..].find_where(pulse => moment_of(pulse, subject) == shown)
      else panic("the card and the bars match no step from here on")

    // The trail has come this far, and the pulse at its head is the stroke's color.
    color = path[step].light.color()
    expect beam_at(tab, path[step].position) == rgb(color.red(), color.green(), color.blue())
    wait(1s / frames_a_second)
  }

  expect step > 0 and card(tab) == landed("{subject.target()}"[1..7], 100)
}
