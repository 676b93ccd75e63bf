// Where the page opens, and where it goes from there.
import ./aim { Aim }
import ./link { Link }
import ./sketchbook { Sketchbook }
import ./subject { Subject }

const first_round = Subject.round(:honey)

pub data Place { subject: Subject, aim: Aim }

// Everything that can move the page. `save_is_back` has the address that the page was opened by.
pub type Move = choice(Subject) | new_address(Link) | save_is_back(Link) | new_painting

// The page opens at the study in its address, or else where the player left off.
pub fn Place.on_opening(link: Link, book: Sketchbook) -> Place {
  if link is :study(study) { return as_left(:study(study), book) }
  as_left(book.attempts.last()?.subject else first_round, book)
}

pub fn Place.after(self, move: Move, book: Sketchbook) -> Place {
  match move {
    :choice(subject) => @turned_to(subject, book)
    :new_address(link) => @turned_to(Place.on_opening(link, book).subject, book)
    :save_is_back(link) => Place.on_opening(link, book)
    :new_painting => Place { subject: first_round, aim: first_round.opening_aim() }
  }
}

// Turning to the subject that's already open leaves the aim alone.
fn Place.turned_to(self, subject: Subject, book: Sketchbook) -> Place {
  if subject == @subject { self } else { as_left(subject, book) }
}

fn as_left(subject: Subject, book: Sketchbook) -> Place {
  last_attempt = book.attempts.last_where(it => it.subject == subject)
  Place { subject, aim: last_attempt?.aim else subject.opening_aim() }
}
