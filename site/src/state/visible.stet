// The sketchbook as the player may see it, which leaves out a pulse that hasn't landed.
import ./here
import ./playback
import ./saved

pub live book = if playback.launch is some(launch) {
  launch.hidden_from(saved.book)
} else {
  saved.book
}

// Those of the round or the study that's open.
pub live attempts = @book.attempts_at(here.subject)
