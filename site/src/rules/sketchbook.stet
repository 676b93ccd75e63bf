// The record of every attempt. It keeps the light that arrived and never a score, so all swatches
// are judged afresh by the same measure.
import json { Json }
import ./aim { Aim }
import ./flight { Flight, fly }
import ./judge { Swatch, black, judge, likeness }
import ./light { Light }
import ./rounds { Round }

pub data Attempt { round: Round, aim: Aim, arrival: Light? }
pub Attempt is Json

pub fn Attempt.swatch(self) -> Swatch { judge(@arrival, @round.target()) }

// `lost` counts what couldn't be read, in the save that this came from.
pub type Sketchbook { pub readonly attempts: List<Attempt> = [], pub readonly lost: Size = 0 }
  // No change to a sketchbook loses or alters an attempt.
  claim every method { @attempts.starts_with(old @attempts) }

pub Sketchbook is Json {
  is_saved = true
  skip lost
}

pub fn Sketchbook.new() -> Sketchbook { Sketchbook {} }

// Each entry is one of a save's attempts, or none if it couldn't be read.
pub fn Sketchbook.salvaged(entries: [Attempt?]) -> Sketchbook {
  // Whatever is left out is counted.
  claim result.attempts.size + result.lost == entries.size

  Sketchbook {
    attempts: entries.filter_map(entry => entry),
    lost: entries.count(entry => entry is none),
  }
}

// Whatever else a save holds, an attempt that can be read stays as it is and where it is, and one
// that can't takes nothing with it.
pub proof fn damage_stays_in_its_attempt(entries: [Attempt?], at: Size) {
  require at < entries.size

  spec earlier = Sketchbook.salvaged(entries[..at]).attempts
  spec later = Sketchbook.salvaged(entries[at + 1..]).attempts
  claim Sketchbook.salvaged(entries).attempts
    == if entries[at] is some(attempt) { earlier + [attempt] + later } else { earlier + later }
}

pub fn Sketchbook.attempts_at(self, round: Round) -> List<Attempt> {
  @attempts.filter(attempt => attempt.round == round)
}

pub fn Sketchbook.swatches(self, round: Round) -> List<Swatch> {
  // There's one swatch for each of the round's attempts, in the order that they were made.
  claim result.size == @attempts.count(attempt => attempt.round == round)
  claim every i, attempt in @attempts.filter(attempt => attempt.round == round) {
    result[i] == judge(attempt.arrival, round.target())
  }

  claim every swatch in result { swatch.score == likeness(swatch.color, round.target()) }
  claim every swatch in result {
    if swatch.is_miss { swatch.color == black }
  }

  @attempts_at(round).map(attempt => attempt.swatch())
}

// The swatch that goes into the painting. Of two that tie, it's the earlier.
pub fn Sketchbook.best(self, round: Round) -> Swatch? {
  claim (result is none) == @swatches(round).is_empty()
  claim if result is some(best) {
    @swatches(round).has(best) and every swatch in @swatches(round) { swatch.score <= best.score }
  }

  @swatches(round).min_by(swatch => -swatch.score)
}

// This flies the pulse itself, so that an attempt can't be given the light of another aim or round.
// It returns that flight, to be played back.
pub fn Sketchbook.record(edit self, round: Round, aim: Aim) -> ignorable Flight {
  claim identical(result, fly(round.world, aim))
  claim @attempts == old @attempts + [Attempt { round, aim, arrival: result.arrival() }]

  // This is saved in place of any damaged text, so there's then nothing more to tell the player.
  claim @lost == 0

  // The round gains exactly one swatch, judged from what arrived, and the others gain none.
  claim @swatches(round) == old @swatches(round) + [judge(result.arrival(), round.target())]
  claim every other: Round { other == round or @swatches(other) == old @swatches(other) }

  flight = fly(round.world, aim)
  @attempts.push(Attempt { round, aim, arrival: flight.arrival() })
  @lost = 0
  flight
}

// The sketchbook as it was when it held only this many attempts.
pub fn Sketchbook.as_of(self, count: Size) -> Sketchbook {
  claim never panics
  claim result.attempts.size == min(count, @attempts.size)
  claim every i, attempt in result.attempts { attempt == @attempts[i] }

  Sketchbook { attempts: @attempts[..min(count, @attempts.size)] }
}

// A pulse in the air gives nothing away and takes nothing away. The page shows just the swatches
// and stars that it had before, whatever another tab has added since.
pub proof fn hides_only_later_attempts(earlier: Sketchbook, now: Sketchbook, added: [Attempt]) {
  require now.attempts == earlier.attempts + added
  claim now.as_of(earlier.attempts.size).attempts == earlier.attempts
}
