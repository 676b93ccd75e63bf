// Steps and questions that the page's tests share.
import test_tabs { BrowserTab, TestColor, becomes_true, css, open_tab, wait }
import ./rules/studies { Study, setting }
import ./rules/vector { Vector }

// At this size the sky is 956 pixels square, so a pixel is one unit of the world.
pub fn open_game(address: Str = "/", browser: Str = "tab") -> BrowserTab {
  tab = open_tab(address, browser: browser)
  tab.resize(1356, 956)
  tab.set_frame_rate(5)
  wait(400ms)
  tab
}

pub fn scenery_at(tab: BrowserTab, point: Vector) -> TestColor {
  tab.color_at(css("canvas.scenery"), 478.0 + point.x, 478.0 + point.y)
}

pub fn rgb(r: Int, g: Int, b: Int) -> TestColor { TestColor { r, g, b, a: 255 } }

pub fn beam_at(tab: BrowserTab, point: Vector) -> TestColor {
  tab.color_at(css("canvas.beam"), 478.0 + point.x, 478.0 + point.y)
}

pub fn point_at(tab: BrowserTab, point: Vector) {
  tab.point_at("The sky", 478.0 + point.x, 478.0 + point.y)
}

// The sun's bearing and the tilt, as they're shown.
pub fn readings(tab: BrowserTab) -> List<Text> { tab.texts(css(".reading")) }

pub fn aim_with_sliders(tab: BrowserTab, sun: Int, tilt: Int) {
  tab.type("Sun", "{sun}")
  tab.type("Tilt", "{tilt}")
}

// Sends a pulse, and hurries it until it has landed.
pub fn send(tab: BrowserTab) {
  tab.click("Send a pulse")
  tab.click("Hurry it along")
  expect becomes_true(5s, () => tab.is_visible("Send a pulse"))
}

pub fn attempt(tab: BrowserTab, sun: Int, tilt: Int) {
  aim_with_sliders(tab, sun, tilt)
  send(tab)
}

pub fn start_over(tab: BrowserTab) {
  for button in ["Look at her painting", "Start a new painting", "Start over"] { tab.click(button) }
}

// It passes outside the air, in any sky.
pub fn wide_shot(tab: BrowserTab) { attempt(tab, -50, 600) }

pub fn match_study(tab: BrowserTab, study: Study) {
  attempt(tab, setting(study).solution.sun_from_top(), setting(study).solution.tilt)
}

pub fn choose_study(tab: BrowserTab, study: Study) {
  tab.click("Studies")
  tab.click(css("#choice-{study}"))
}

pub fn title(tab: BrowserTab) -> Text { tab.texts(css(".round-title")).join("") }

// What the sheet says, and then what the painting says.
pub fn tallies(tab: BrowserTab) -> List<Text> {
  var words = List<Text>()
  for button in ["Studies", "Look at her painting"] {
    tab.click(button)
    words.append(tab.texts(css(".tally")))
    tab.press("escape")
  }

  words
}

// The words under each of the round's swatches.
pub fn swatches(tab: BrowserTab) -> List<Text> { tab.texts(css(".swatches li")) }

pub fn has_background(tab: BrowserTab, selector: Str, color: Str) -> Bool {
  (tab.attribute(css(selector), "style") else "").contains(color)
}
