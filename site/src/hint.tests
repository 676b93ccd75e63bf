import test_tabs { css }
import ./helpers { attempt, choose_study, open_game, rgb, scenery_at, start_over, wide_shot }
import ./rules/vector { polar }

with test_tabs

test "after three tries she'll say where the sun was, for that round alone" {
  tab = open_game()
  for _ in 0..3 {
    expect not tab.is_visible("Ask her for a hint")
    attempt(tab, -90, 0)
  }

  tab.click("Ask her for a hint")
  expect tab.texts(css(".hint")) == ["She saw it with the sun at -40°. It's marked on the orbit."]
  expect scenery_at(tab, polar(320.0, 440.0)) == rgb(0xf5, 0x9a, 0x2e)
  tab.click("Round 2: That orange")
  expect tab.count(css(".hint")) == 0
}

test "a new painting takes away a round's hint, and not a study's" {
  set_time_limit(120s)
  tab = open_game()
  for button in ["Round 1: Honey", "Studies"] {
    tab.click(button)
    if button == "Studies" { tab.click("Study 5, 0 stars") }
    for _ in 0..3 { wide_shot(tab) }
    tab.click("Ask her for a hint")
  }

  start_over(tab)
  expect tab.count(css(".hint")) == 0
  choose_study(tab, 5)
  expect tab.has_text(css(".hint"), "She saw it with the sun at")
}
