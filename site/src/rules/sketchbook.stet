// The record of every attempt. It keeps the light that arrived and never a score, so all swatches
// are judged afresh by the same measure.
import json { Json }
import ./aim { Aim }
import ./flight { Flight, fly }
import ./judge { Swatch, black, judge, likeness }
import ./light { Light }
import ./rounds { Round }

pub data Attempt { round: Round, aim: Aim, arrival: Light? }
pub Attempt is Json

pub fn Attempt.swatch(self) -> Swatch { judge(@arrival, @round.target()) }

pub type Sketchbook { pub readonly attempts: List<Attempt> = [] }
  // No change to a sketchbook loses or alters an attempt.
  claim every method { @attempts.starts_with(old @attempts) }

pub Sketchbook is Json

pub fn Sketchbook.new() -> Sketchbook { Sketchbook {} }

pub fn Sketchbook.attempts_at(self, round: Round) -> List<Attempt> {
  @attempts.filter(attempt => attempt.round == round)
}

pub fn Sketchbook.swatches(self, round: Round) -> List<Swatch> {
  // There's one swatch for each of the round's attempts, in the order that they were made.
  claim result.size == @attempts.count(attempt => attempt.round == round)
  claim every i, attempt in @attempts.filter(attempt => attempt.round == round) {
    result[i] == judge(attempt.arrival, round.target())
  }

  claim every swatch in result { swatch.score == likeness(swatch.color, round.target()) }
  claim every swatch in result {
    if swatch.is_miss { swatch.color == black }
  }

  @attempts_at(round).map(attempt => attempt.swatch())
}

// The swatch that goes into the painting. Of two that tie, it's the earlier.
pub fn Sketchbook.best(self, round: Round) -> Swatch? {
  claim (result is none) == @swatches(round).is_empty()
  claim if result is some(best) {
    @swatches(round).has(best) and every swatch in @swatches(round) { swatch.score <= best.score }
  }

  @swatches(round).min_by(swatch => -swatch.score)
}

// This flies the pulse itself, so that an attempt can't be given the light of another aim or round.
// It returns that flight, to be played back.
pub fn Sketchbook.record(edit self, round: Round, aim: Aim) -> ignorable Flight {
  claim identical(result, fly(round.world, aim))
  claim @attempts == old @attempts + [Attempt { round, aim, arrival: result.arrival() }]

  // The round gains exactly one swatch, judged from what arrived, and the others gain none.
  claim @swatches(round) == old @swatches(round) + [judge(result.arrival(), round.target())]
  claim every other: Round { other == round or @swatches(other) == old @swatches(other) }

  flight = fly(round.world, aim)
  @attempts.push(Attempt { round, aim, arrival: flight.arrival() })
  flight
}

// The sketchbook as it was when it held only this many attempts.
pub fn Sketchbook.as_of(self, count: Size) -> Sketchbook {
  claim never panics
  claim result.attempts.size == min(count, @attempts.size)
  claim every i, attempt in result.attempts { attempt == @attempts[i] }

  Sketchbook { attempts: @attempts[..min(count, @attempts.size)] }
}

// A pulse in the air gives nothing away and takes nothing away. The page shows just the swatches
// and stars that it had before, whatever another tab has added since.
pub proof fn hides_only_later_attempts(earlier: Sketchbook, now: Sketchbook, added: [Attempt]) {
  require now.attempts == earlier.attempts + added
  claim now.as_of(earlier.attempts.size) == earlier
}
