// How far her painting has come. Each round's best swatch colors one part of it.
import colors { Color }
import ./judge { likeness, stars_for }
import ./rounds { Round }
import ./sketchbook { Sketchbook }

pub fn stars(book: Sketchbook, round: Round) -> Int {
  claim 0 <= result <= 3
  claim (result >= 1) == book.swatches(round).any(swatch => swatch.score >= 85)
  claim (result >= 2) == book.swatches(round).any(swatch => swatch.score >= 93)
  claim (result == 3) == book.swatches(round).any(swatch => swatch.score >= 98)

  stars_for(book.best(round)?.score else 0)
}

pub fn total_stars(book: Sketchbook) -> Int { Round.all.sum(round => stars(book, round)) }

// The color for this round's part of the painting, or none while that's still bare.
pub fn paint(book: Sketchbook, round: Round) -> Color? {
  claim (result is none) == book.swatches(round).all(swatch => swatch.score < 85)

  // She paints with a color that the player really sent, and never with a poor match.
  claim if result is some(color) {
    book.swatches(round).any(swatch => swatch.color == color)
      and likeness(color, round.target()) >= 85
  }

  // No swatch of the round is a better match than the one that she paints with.
  claim if result is some(color) {
    every swatch in book.swatches(round) { swatch.score <= likeness(color, round.target()) }
  }

  best = try book.best(round)
  if stars_for(best.score) > 0 { best.color } else { none }
}

// The first bare round after this one, going round to the start. It's none once all are painted.
pub fn next_bare(book: Sketchbook, after: Round) -> Round? {
  bare = Round.all.filter(round => paint(book, round) is none)
  bare.first_where(round => round.number() > after.number()) else bare.first()
}
