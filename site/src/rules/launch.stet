// A pulse that's in the air. Its attempt is already recorded, so nothing can stop it from counting.
import ./aim { Aim }
import ./flight { Flight, fly }
import ./subject { Subject }
import ./sketchbook { Attempt, Sketchbook }

// Other files can't make one except by `Launch.new`, so no pulse flies without being recorded.
pub type Launch {
  pub readonly flight: Flight,
  subject: Subject,
  tries_before: Size,
  pub is_hurried: Bool = false,
}

pub fn Launch.new(edit book: Sketchbook, subject: Subject, aim: Aim) -> Launch {
  // The flight that's shown is this aim's in this sky, and the one attempt that's added is its.
  claim identical(result.flight, fly(subject.world(), aim))
  claim book.attempts
    == old book.attempts + [Attempt { subject, aim, arrival: result.flight.arrival() }]

  // Until it lands, the player sees just what there was before, whatever another tab adds.
  claim every later: Sketchbook {
    if later.attempts.starts_with(book.attempts) {
      result.hidden_from(later).attempts == old book.attempts
    }
  }

  // A study's pulse stays hidden even if that tab starts a new painting.
  claim every later: Sketchbook {
    if subject is :study(_) and later.attempts.starts_with(book.only_studies().attempts) {
      result.hidden_from(later).attempts == (old book).only_studies().attempts
    }
  }

  spec kept = book.only_studies().attempts
  tries_before = book.attempts.count(attempt => attempt.subject == subject)
  sent = Launch { flight: book.record(subject, aim), subject, tries_before }

  // The prover can't find the last claim's proof alone. A new painting changes this attempt's place
  // in the book, but not the number of its study's attempts that come before it.
  if subject is :study(_) {
    spec added = Attempt { subject, aim, arrival: sent.flight.arrival() }
    prove book.only_studies().attempts == kept + [added]
    prove kept.count(attempt => attempt.subject == subject) == tries_before
    proof hides_from_its_attempt(sent, kept, added)
  }

  sent
}

// All that matters is how many of the subject's attempts come before the pulse's own.
proof fn hides_from_its_attempt(sent: Launch, earlier: [Attempt], added: Attempt) {
  require added.subject == sent.subject and earlier.size < Size.max_items()
  require earlier.count(attempt => attempt.subject == sent.subject) == sent.tries_before
  claim every later: Sketchbook {
    if later.attempts.starts_with(earlier + [added]) { sent.hidden_from(later).attempts == earlier }
  }
}

// The sketchbook without this pulse's attempt, or any that came after it. Its position in the
// whole book isn't kept, since that changes when a new painting is started.
pub fn Launch.hidden_from(self, book: Sketchbook) -> Sketchbook {
  book.as_of(book.position_of(@subject, @tries_before))
}
