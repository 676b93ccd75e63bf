// Steps and questions that the page's tests share.
import json
import test_tabs { BrowserTab, TabStorageArea, TestColor, becomes_true, css, open_tab, role, wait }
import ./rules/sketchbook { Sketchbook }
import ./rules/studies { Study, setting_of }
import ./rules/vector { Vector }

// Playing.

// At this size the sky is 956 pixels square, so a pixel is one unit of the world.
pub fn open_game(address: Str = "/", browser: Str = "tab") -> BrowserTab {
  tab = open_tab(address, browser: browser)
  tab.resize(1356, 956)
  tab.set_frame_rate(5)
  wait(400ms)
  tab
}

pub fn point_at(tab: BrowserTab, point: Vector) {
  tab.point_at("The sky", 478.0 + point.x, 478.0 + point.y)
}

pub fn aim_with_sliders(tab: BrowserTab, sun: Int, tilt: Int) {
  tab.type("Sun", "{sun}")
  tab.type("Tilt", "{tilt}")
}

// Aims and sends a pulse, and leaves it in the air.
pub fn launch(tab: BrowserTab, sun: Int, tilt: Int) {
  aim_with_sliders(tab, sun, tilt)
  tab.click("Send a pulse")
}

pub fn let_it_land(tab: BrowserTab, within: Duration = 20s) {
  expect becomes_true(within, () => tab.is_visible("Send a pulse"))
}

// Sends a pulse, and hurries it until it has landed.
pub fn send(tab: BrowserTab) {
  tab.click("Send a pulse")
  tab.click("Hurry it along")
  let_it_land(tab, within: 5s)
}

pub fn attempt(tab: BrowserTab, sun: Int, tilt: Int) {
  aim_with_sliders(tab, sun, tilt)
  send(tab)
}

// It passes outside the air, in any sky.
pub fn wide_shot(tab: BrowserTab) { attempt(tab, -50, 600) }

pub fn match_study(tab: BrowserTab, study: Study) {
  attempt(tab, setting_of(study).solution.sun_from_top(), setting_of(study).solution.tilt)
}

pub fn choose_study(tab: BrowserTab, study: Study) {
  tab.click("Studies")
  tab.click(css("#choice-{study}"))
}

pub fn start_over(tab: BrowserTab) {
  for button in ["Look at her painting", "Start a new painting", "Start over"] { tab.click(button) }
}

// What the page shows.

pub const no_such_study = "There's no such study."
pub const bare_painting = "0 of 24 stars, from 0 pulses of sunlight."

// This is "" if there's no such element.
fn only_text(tab: BrowserTab, selector: Str) -> Text {
  match tab.texts(css(selector)) {
    [] => ""
    [text] => text
    else => panic("there's more than one {selector}")
  }
}

pub fn is_flying(tab: BrowserTab) -> Bool { tab.is_visible("Hurry it along") }
pub fn title(tab: BrowserTab) -> Text { only_text(tab, ".round-title") }
pub fn said(tab: BrowserTab) -> Text { only_text(tab, ".remark") }
pub fn percent_shown(tab: BrowserTab) -> Text { only_text(tab, ".score strong") }
pub fn notices(tab: BrowserTab) -> List<Text> { tab.texts(role(:alert)) }

// The sun's bearing and the tilt, as they're shown.
pub fn readings(tab: BrowserTab) -> List<Text> { tab.texts(css(".reading")) }

// The words under each of the round's swatches.
pub fn swatches(tab: BrowserTab) -> List<Text> { tab.texts(css(".swatches li")) }

// The color of a stroke on her card, which is "target" or "arrived".
pub fn paint(tab: BrowserTab, stroke: Str) -> Text? {
  tab.attribute(css(".{stroke} .paint"), "fill")
}

// The color of a shape in her painting, such as "sun".
pub fn painted(tab: BrowserTab, shape: Str) -> Text? {
  tab.attribute(css(".easel .{shape}"), "fill")
}

fn tally_behind(tab: BrowserTab, button: Str, way_back: Str) -> Text {
  tab.click(button)
  words = only_text(tab, ".tally")
  tab.click(way_back)
  words
}

pub fn painting_tally(tab: BrowserTab) -> Text {
  tally_behind(tab, "Look at her painting", "Back to the sky")
}

// What the sheet says, and then what the painting says.
pub fn tallies(tab: BrowserTab) -> List<Text> {
  [tally_behind(tab, "Studies", "Close"), painting_tally(tab)]
}

pub fn has_background(tab: BrowserTab, selector: Str, color: Str) -> Bool {
  (tab.attribute(css(selector), "style") else "").contains(color)
}

pub fn rgb(r: Int, g: Int, b: Int) -> TestColor { TestColor { r, g, b, a: 255 } }

pub fn scenery_at(tab: BrowserTab, point: Vector) -> TestColor {
  tab.color_at(css("canvas.scenery"), 478.0 + point.x, 478.0 + point.y)
}

pub fn beam_at(tab: BrowserTab, point: Vector) -> TestColor {
  tab.color_at(css("canvas.beam"), 478.0 + point.x, 478.0 + point.y)
}

// The save. Its place is spelled out here, so that a page which moved it would fail.

pub const save_key = "sketchbook"
pub const save_area = TabStorageArea.unsent

// The page saved here before its saves outlasted a kill.
pub const old_area = TabStorageArea.local

pub fn stored_save(tab: BrowserTab) -> Text? { tab.stored(save_area, save_key) }
pub fn saved_text(tab: BrowserTab) -> Text { stored_save(tab) else panic("no save") }

// The round and the aim of each attempt in the browser's storage.
pub fn saved_attempts(tab: BrowserTab) -> List<(Text, Int, Int)> {
  text = stored_save(tab) else return []
  kept = json.try_decode<Sketchbook>(text) else panic("the sketchbook can't be read")
  kept.attempts.map(it => ("{it.subject}", it.aim.sun, it.aim.tilt))
}

// The page takes this for another tab's write, unless it isn't heard.
pub fn store_save(
  tab: BrowserTab,
  text: Str?,
  area: TabStorageArea = save_area,
  is_heard: Bool = true,
) {
  tab.store(area, save_key, text, is_heard: is_heard)
}

pub fn store_book(tab: BrowserTab, book: Sketchbook, is_heard: Bool = true) {
  store_save(tab, json.encode(book), is_heard: is_heard)
}

pub fn reload_with(tab: BrowserTab, text: Str, area: TabStorageArea = save_area) {
  store_save(tab, text, area: area)
  tab.reload()
}
