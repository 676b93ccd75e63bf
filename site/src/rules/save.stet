// Reads a saved sketchbook an attempt at a time, so that damage to one doesn't cost the others.
import json { Json, RawJson }
import ./sketchbook { Attempt, Sketchbook }

// A sketchbook as it's saved, with its attempts still unread.
data Unread is Json { attempts: List<RawJson> }

// The result is optional only because a slot asks for that.
pub fn read(text: Str) -> Sketchbook? {
  // For none, a slot shows its default, which may be an earlier painting that has been erased.
  claim result is not none

  // Nearly every save is just what this page would write, and that's quicker to read in one go.
  if json.try_decode<Sketchbook>(text) is some(whole) and json.encode(whole) == text {
    return whole
  }

  // A text whose attempts can't be told apart counts as one that's lost.
  unread = json.try_decode<Unread>(text) else return Sketchbook.salvaged([none])
  Sketchbook.salvaged(unread.attempts.map(it => json.try_decode<Attempt>(it.text())))
}

// A slot saves only what it would write differently from the sketchbook that it holds. Without the
// space, starting over would save nothing once every swatch was lost, and the damage would stay.
pub fn write(book: Sketchbook) -> Text {
  if book.lost == 0 { json.encode(book) } else { json.encode(book) + " " }
}
