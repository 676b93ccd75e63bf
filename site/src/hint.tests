import test_tabs { BrowserTab, css }
import ./helpers {
  attempt, choose_study, open_game, percent_shown, rgb, scenery_at, start_over, wide_shot,
}
import ./rules/vector { polar }

with test_tabs

const honey_hint = "She saw it with the sun at -40°. It's marked on the orbit."

// The hint, or her offer of one.
fn hints(tab: BrowserTab) -> List<Text> { tab.texts(css(".hint")) }

test "after three tries she'll say where the sun was, for that round alone" {
  tab = open_game()
  for _ in 0..3 {
    expect not tab.is_visible("Ask her for a hint")
    attempt(tab, -90, 0)
  }

  tab.click("Ask her for a hint")
  expect hints(tab) == [honey_hint]
  expect scenery_at(tab, polar(320.0, 440.0)) == rgb(0xf5, 0x9a, 0x2e)
  tab.click("Round 2: That orange")
  expect hints(tab) == []
}

test "a new painting takes away a round's hint, and not a study's" {
  set_time_limit(120s)
  tab = open_game()
  for button in ["Round 1: Honey", "Studies"] {
    tab.click(button)
    if button == "Studies" { tab.click("Study 5, 0 stars") }
    for _ in 0..3 { wide_shot(tab) }
    tab.click("Ask her for a hint")
  }

  start_over(tab)
  expect hints(tab) == []
  choose_study(tab, 5)
  expect tab.has_text(css(".hint"), "She saw it with the sun at")
}

fn miss_and_ask(tab: BrowserTab) {
  for _ in 0..3 { attempt(tab, -90, 0) }
  tab.click("Ask her for a hint")
  expect hints(tab) == [honey_hint]
}

test "a reload takes a hint away, and three stars end the offer but not a hint that's given" {
  set_time_limit(120s)
  tab = open_game()
  miss_and_ask(tab)
  tab.reload()
  expect hints(tab) == ["Ask her for a hint"]
  attempt(tab, -45, 300)
  expect percent_shown(tab) == "93%" and hints(tab) == ["Ask her for a hint"]
  attempt(tab, -40, 290)
  expect percent_shown(tab) == "100%" and hints(tab) == []

  start_over(tab)
  miss_and_ask(tab)
  attempt(tab, -40, 290)
  expect percent_shown(tab) == "100%" and hints(tab) == [honey_hint]
}
