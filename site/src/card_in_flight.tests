// What her card shows while a pulse flies, and as it lands.
import test_tabs { BrowserTab, css, wait }
import ./helpers { aim_with_sliders, open_game, swatches }

with test_tabs

data Card { stroke: Text, caption: Text }

fn card(tab: BrowserTab) -> Card {
  Card {
    stroke: (tab.attribute(css(".arrived .paint"), "fill") else panic("there's no stroke"))[1..7],
    caption: tab.texts(css(".comparison figcaption"))[1],
  }
}

fn flying(stroke: Str) -> Card { Card { stroke, caption: "On its way…" } }
fn landed(stroke: Str) -> Card { Card { stroke, caption: "Your light" } }

fn launch(tab: BrowserTab, sun: Int, tilt: Int) {
  aim_with_sliders(tab, sun, tilt)
  tab.click("Send a pulse")
}

// The card at each frame until the pulse lands. Nothing may be judged before then.
fn watch(tab: BrowserTab) -> List<Card> {
  earlier = swatches(tab)
  var seen = List<Card>()
  while tab.is_visible("Hurry it along") {
    expect tab.count(css(".verdict .stars, .remark")) == 0 and swatches(tab) == earlier
    seen.push(card(tab))
    wait(200ms)
  }

  seen
}

test "the stroke starts white, changes on the way, and stays as the attempt's swatch" {
  tab = open_game()
  expect tab.is_visible("Nothing yet")
  launch(tab, -25, 300)
  seen = watch(tab)
  expect seen[0] == flying("ffffff") and seen.all(it => it.caption == "On its way…")
  expect Set.of(seen.map(it => it.stroke)).size > 5
  expect card(tab) == landed("fae2ad") and swatches(tab) == ["72"]
}

test "a miss shows its color on the way, and ends on its black swatch" {
  tab = open_game()
  launch(tab, -90, 0)
  seen = watch(tab)
  expect seen[0] == flying("ffffff") and seen[seen.size - 1].stroke != "ffffff"
  expect seen.all(it => it.stroke != "000000")
  expect card(tab) == landed("000000") and swatches(tab) == ["miss"]
}

test "a stroke is brushed on when a swatch brings it back, but not as its pulse leaves or lands" {
  tab = open_game()
  for _ in 0..2 {
    launch(tab, -25, 300)
    expect tab.count(css(".brushed")) == 0
    _ = watch(tab)
    expect tab.count(css(".brushed")) == 0
  }

  tab.click("Attempt 1: 72%")
  expect tab.count(css(".arrived.brushed")) == 1
}
