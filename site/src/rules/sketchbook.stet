// The record of every attempt. It keeps the light that arrived and never a score, so all swatches
// are judged afresh by the same measure.
import json { Json }
import ./aim { Aim }
import ./flight { Flight, fly }
import ./judge { Swatch, black, judge, likeness }
import ./light { Light }
import ./rounds { Round }
import ./studies { Study }
import ./subject { Subject }

pub data Attempt { subject: Subject, aim: Aim, arrival: Light? }
pub Attempt is Json { subject as "round" }

pub fn Attempt.swatch(self) -> Swatch { judge(@arrival, @subject.target()) }

// `lost` counts what couldn't be read, in the save that this came from.
pub type Sketchbook { pub readonly attempts: List<Attempt> = [], pub readonly lost: Size = 0 }
  // No change to a sketchbook loses or alters an attempt.
  claim every method { @attempts.starts_with(old @attempts) }

pub Sketchbook is Json {
  is_saved = true
  skip lost
}

pub fn Sketchbook.new() -> Sketchbook { Sketchbook {} }

// Each entry is one of a save's attempts, or none if it couldn't be read.
pub fn Sketchbook.salvaged(entries: [Attempt?]) -> Sketchbook {
  // Whatever is left out is counted.
  claim result.attempts.size + result.lost == entries.size

  Sketchbook {
    attempts: entries.filter_map(entry => entry),
    lost: entries.count(entry => entry is none),
  }
}

// Whatever else a save holds, an attempt that can be read stays as it is and where it is, and one
// that can't takes nothing with it.
pub proof fn damage_stays_in_its_attempt(entries: [Attempt?], at: Size) {
  require at < entries.size

  spec earlier = Sketchbook.salvaged(entries[..at]).attempts
  spec later = Sketchbook.salvaged(entries[at + 1..]).attempts
  claim Sketchbook.salvaged(entries).attempts
    == if entries[at] is some(attempt) { earlier + [attempt] + later } else { earlier + later }
}

pub fn Sketchbook.attempts_at(self, subject: Subject) -> List<Attempt> {
  @attempts.filter(attempt => attempt.subject == subject)
}

pub fn Sketchbook.swatches(self, subject: Subject) -> List<Swatch> {
  // There's one swatch for each of the subject's attempts, in the order that they were made.
  claim result.size == @attempts.count(attempt => attempt.subject == subject)
  claim every i, attempt in @attempts.filter(attempt => attempt.subject == subject) {
    result[i] == judge(attempt.arrival, subject.target())
  }

  claim every swatch in result { swatch.score == likeness(swatch.color, subject.target()) }
  claim every swatch in result {
    if swatch.is_miss { swatch.color == black }
  }

  @attempts_at(subject).map(attempt => attempt.swatch())
}

// The swatch that goes into the painting. Of two that tie, it's the earlier.
pub fn Sketchbook.best(self, subject: Subject) -> Swatch? {
  claim (result is none) == @swatches(subject).is_empty()
  claim if result is some(best) {
    @swatches(subject).has(best)
      and every swatch in @swatches(subject) { swatch.score <= best.score }
  }

  @swatches(subject).min_by(swatch => -swatch.score)
}

// This flies the pulse itself, so that an attempt can't be given the light of another aim or sky.
// It returns that flight, to be played back.
pub fn Sketchbook.record(edit self, subject: Subject, aim: Aim) -> ignorable Flight {
  claim identical(result, fly(subject.world(), aim))
  claim @attempts == old @attempts + [Attempt { subject, aim, arrival: result.arrival() }]

  // This is saved in place of any damaged text, so there's then nothing more to tell the player.
  claim @lost == 0

  // The subject gains exactly one swatch, judged from what arrived, and the others gain none.
  claim @swatches(subject) == old @swatches(subject) + [judge(result.arrival(), subject.target())]
  claim every other: Subject { other == subject or @swatches(other) == old @swatches(other) }

  flight = fly(subject.world(), aim)
  @attempts.push(Attempt { subject, aim, arrival: flight.arrival() })
  @lost = 0
  flight
}

// What's left when a new painting is started.
pub fn Sketchbook.only_studies(self) -> Sketchbook {
  claim result.attempts == @attempts.filter(attempt => attempt.subject is :study(_))
  claim result.lost == 0

  // The painting is bare, and no study has changed.
  claim every round: Round { result.swatches(:round(round)).is_empty() }
  claim every study: Study {
    result.attempts_at(:study(study)) == @attempts_at(:study(study))
  }

  claim every study: Study { result.swatches(:study(study)) == @swatches(:study(study)) }

  Sketchbook { attempts: @attempts.filter(attempt => attempt.subject is :study(_)) }
}

// The position of the subject's attempt that has `tries` before it, or the end if there's none.
pub fn Sketchbook.position_of(self, subject: Subject, tries: Size) -> Size {
  claim every at, attempt in @attempts {
    if attempt.subject == subject and @attempts[..at].count(it => it.subject == subject) == tries {
      result == at
    }
  }

  var seen = 0
  for at, attempt in @attempts {
    if attempt.subject != subject { continue }
    if seen == tries { return at }
    seen += 1
  }

  @attempts.size
}

// The sketchbook as it was when it held only this many attempts.
pub fn Sketchbook.as_of(self, count: Size) -> Sketchbook {
  claim never panics
  claim result.attempts.size == min(count, @attempts.size)
  claim every i, attempt in result.attempts { attempt == @attempts[i] }

  Sketchbook { attempts: @attempts[..min(count, @attempts.size)] }
}
