import ./aim { Aim }
import ./rounds { Round }
import ./sketchbook { Sketchbook }
import ./studies { all_studies }
import ./subject { Subject }

fn solved(rounds: [Round]) -> Sketchbook {
  var book = Sketchbook()
  for round in rounds { book.record(:round(round), round.setting().solution) }
  book
}

test "a poor match leaves its part bare" {
  var book = Sketchbook()
  book.record(:round(:honey), Aim { sun: 15, tilt: 0 })
  expect book.best(:round(:honey))?.is_miss == false
  expect paint(book, :honey) is none and painting_stars(book) == 0
}

test "the next round skips those that are painted, and goes round to the start" {
  book = solved([:honey, :ochre, :willow, :mulberry])
  expect next_bare(book, :round(:honey)) == some(:round(:orange))
  expect next_bare(book, :round(:ochre)) == some(:round(:rose))
  expect next_bare(book, :round(:mulberry)) == some(:round(:orange))
  expect painting_stars(book) == 12
  expect next_bare(solved(Round.all), :round(:honey)) is none
}

test "the next study skips those that have a star, and goes round from 100 to 1" {
  var book = solved(Round.all[1..])
  for study in all_studies {
    if study is not 2 | 50 { book.record(:study(study), Subject.study(study).solution()) }
  }

  book.record(:study(2), Aim { sun: 310, tilt: 600 })
  expect next_bare(book, :study(3)) == some(:study(50))
  expect next_bare(book, :study(100)) == some(:study(2))
  for study in [Subject.study(2), Subject.study(50)] { book.record(study, study.solution()) }
  expect next_bare(book, :study(100)) is none
  expect not is_finished(book) and painting_stars(book) == 21 and painting_pulses(book) == 7
  expect study_stars(book) == 300 and study_pulses(book) == 101
}
