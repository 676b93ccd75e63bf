import colors
import json
import ./aim { Aim }
import ./rounds { Round }

const into_space = Aim { sun: 0, tilt: 600 }
const from_overhead = Aim { sun: 15, tilt: 0 }

test "a new sketchbook has no swatches" {
  expect Sketchbook().swatches(:round(:honey)) == [] and Sketchbook().best(:round(:honey)) is none
}

test "swatches stay in order under their own round, and a miss is black" {
  var book = Sketchbook()
  book.record(:round(:honey), Round.honey.setting().solution)
  book.record(:round(:rose), Round.rose.setting().solution)
  book.record(:round(:honey), into_space)
  book.record(:round(:honey), into_space)
  expect book.swatches(:round(:honey)).map(swatch => swatch.score) == [100, 0, 0]
  expect book.swatches(:round(:honey))[1].color == colors.rgb(0, 0, 0)
  expect book.swatches(:round(:rose)).size == 1
  expect book.as_of(2).swatches(:round(:honey)).size == 1 and book.as_of(9) == book
}

test "a worse attempt never replaces the best one" {
  var book = Sketchbook()
  for aim in [from_overhead, Round.honey.setting().solution, into_space] {
    book.record(:round(:honey), aim)
  }

  expect book.best(:round(:honey)) == book.swatches(:round(:honey))[1]
}

test "a sketchbook reads back as it was saved" (book: Sketchbook) {
  expect json.try_decode<Sketchbook>(json.encode(book))?.attempts == book.attempts
}

test "a new painting keeps the studies' attempts, in order" {
  var book = Sketchbook()
  for subject in [Subject.study(9), Subject.round(:rose), Subject.study(2), Subject.study(9)] {
    book.record(subject, into_space)
  }

  expect book.only_studies().attempts.map(it => it.subject.number()) == [9, 2, 9]
  expect book.position_of(:study(9), 1) == 3 and book.only_studies().position_of(:study(9), 1) == 2
  expect book.position_of(:study(9), 2) == 4
}
