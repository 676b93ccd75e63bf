import ./aim { Aim }
import ./rounds { Round, solution }
import ./sketchbook { Sketchbook }

fn solved(rounds: [Round]) -> Sketchbook {
  var book = Sketchbook()
  for round in rounds { book.record(round, solution(round)) }
  book
}

test "a poor match leaves its part bare" {
  var book = Sketchbook()
  book.record(:honey, Aim { sun: 15, tilt: 0 })
  expect book.best(:honey)?.is_miss == false
  expect paint(book, :honey) is none and total_stars(book) == 0
}

test "the next round skips those that are painted, and goes round to the start" {
  book = solved([:honey, :ochre, :willow, :mulberry])
  expect next_bare(book, :honey) == some(:orange)
  expect next_bare(book, :ochre) == some(:rose)
  expect next_bare(book, :mulberry) == some(:orange)
  expect total_stars(book) == 12
  expect next_bare(solved(Round.all), :honey) is none
}
