// How far her painting and her studies have come. Each round's best swatch colors one part of
// the painting.
import colors { Color }
import ./judge { likeness, stars_for }
import ./rounds { Round }
import ./sketchbook { Attempt, Sketchbook }
import ./studies { all_studies }
import ./subject { Subject }

pub fn stars(book: Sketchbook, subject: Subject) -> Int {
  claim 0 <= result <= 3
  claim (result >= 1) == book.swatches(subject).any(swatch => swatch.score >= 85)
  claim (result >= 2) == book.swatches(subject).any(swatch => swatch.score >= 93)
  claim (result == 3) == book.swatches(subject).any(swatch => swatch.score >= 98)

  stars_for(book.best(subject)?.score else 0)
}

pub fn painting_stars(book: Sketchbook) -> Int {
  Round.all.sum(round => stars(book, :round(round)))
}

pub fn painting_pulses(book: Sketchbook) -> Int {
  book.attempts.count(attempt => attempt.subject is :round(_))
}

pub fn study_stars(book: Sketchbook) -> Int { all_studies.sum(study => stars(book, :study(study))) }

pub fn study_pulses(book: Sketchbook) -> Int {
  book.attempts.count(attempt => attempt.subject is :study(_))
}

// The color for this round's part of the painting, or none while that's still bare.
pub fn paint(book: Sketchbook, round: Round) -> Color? {
  claim (result is none) == book.swatches(:round(round)).all(swatch => swatch.score < 85)

  // She paints with a color that the player really sent, and never with a poor match.
  claim if result is some(color) {
    book.swatches(:round(round)).any(swatch => swatch.color == color)
      and likeness(color, Subject.round(round).target()) >= 85
  }

  // No swatch of the round is a better match than the one that she paints with.
  claim if result is some(color) {
    every swatch in book.swatches(:round(round)) {
      swatch.score <= likeness(color, Subject.round(round).target())
    }
  }

  best = try book.best(:round(round))
  if stars_for(best.score) > 0 { best.color } else { none }
}

// Playing a study never changes the painting's colors, its stars or its count of pulses.
pub proof fn studies_leave_the_painting_alone(was: Sketchbook, now: Sketchbook, added: Attempt) {
  require added.subject is :study(_) and now.attempts == was.attempts + [added]
  claim every round: Round { paint(now, round) == paint(was, round) }
  claim painting_stars(now) == painting_stars(was)
  claim painting_pulses(now) == painting_pulses(was)
}

pub fn is_finished(book: Sketchbook) -> Bool {
  Round.all.all(round => paint(book, round) is not none)
}

// The first round or study after this one that has no star, going round to the start. It's none
// once they all have one.
pub fn next_bare(book: Sketchbook, after: Subject) -> Subject? {
  // A round leads to a round and a study to a study, and never to one that has a star.
  claim if result is some(next) { series_of(after).has(next) and stars(book, next) == 0 }
  claim (result is none) == series_of(after).all(subject => stars(book, subject) > 0)

  bare = series_of(after).filter(subject => stars(book, subject) == 0)
  bare.first_where(subject => subject.number() > after.number()) else bare.first()
}

fn series_of(subject: Subject) -> List<Subject> {
  match subject {
    :round(_) => Round.all.map(round => Subject.round(round))
    :study(_) => all_studies.map(study => Subject.study(study))
  }
}
