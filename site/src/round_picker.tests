import test_tabs { wait }
import ./helpers { attempt, open_game }

with test_tabs

test "resting on a round's dab names it, and says what it has earned" {
  tab = open_game()
  attempt(tab, -40, 290)
  tab.hover("Round 1: Honey")
  wait(600ms)
  expect tab.is_visible("Honey, 3 stars")
}
