import test_tabs { BrowserTab, css, wait }
import ./helpers { attempt, is_flying, launch, open_game }

with test_tabs

fn blue(tab: BrowserTab) -> Text {
  tab.attribute(css(".band:nth-child(2)"), "aria-label") else ""
}

fn heights(tab: BrowserTab) -> List<F64> {
  tab.bounding_boxes(css(".band .left")).map(box => box.height)
}

// Her honey has come through 1.61 of air. A pulse from overhead is caught at its first step inside
// her reach, 52 above the ground, and has then come through 0.54.
test "the bars show the sunlight, then what arrived, and nothing for a miss" {
  tab = open_game()
  expect blue(tab) == "blue: 100% left, 20% in hers"
  attempt(tab, 15, 0)
  expect blue(tab) == "blue: 58% left, 20% in hers"
  expect (heights(tab)[1] / tab.bounding_box(css(".bands")).height).is_near(0.58, 0.01)
  expect tab.attribute(css(".band:nth-child(2) .wanted"), "style") == "bottom: 20%;"
  attempt(tab, -90, 0)
  expect blue(tab) == "blue: 0% left, 20% in hers"
}

test "no bar ever rises during a flight through everything in the sky" {
  tab = open_game()
  tab.click("Round 8: Mulberry")
  launch(tab, -92, 420)
  var earlier = heights(tab), changes = 0
  while is_flying(tab) {
    wait(200ms)
    later = heights(tab)
    for i in 0..7 { expect later[i] <= earlier[i] }
    if later != earlier { changes += 1 }
    earlier = later
  }

  expect changes > 5
}
