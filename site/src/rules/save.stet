// Reads a saved sketchbook an attempt at a time, so that damage to one doesn't cost the others.
import json { Json, RawJson }
import ./sketchbook { Attempt, Sketchbook }

// A sketchbook as it's saved, with its attempts still unread.
data Unread is Json { attempts: List<RawJson> }

// The result is optional only because a slot asks for that.
pub fn read(text: Str) -> Sketchbook? {
  // For none, a slot shows its default, which may be an earlier painting that has been erased.
  claim result is not none

  // Nearly every save is just what this page would write, and that's quicker to read in one go.
  if json.try_decode<Sketchbook>(text) is some(whole) and json.encode(whole) == text {
    return whole
  }

  // A text whose attempts can't be told apart counts as one that's lost.
  entries = entries_in(text) else return Sketchbook.salvaged([none])
  Sketchbook.salvaged(entries.map(entry => read_attempt(entry)))
}

fn read_attempt(entry: Str) -> Attempt? {
  attempt = try json.try_decode<Attempt>(entry)
  if attempt.arrival is not none { return attempt }

  // A miss has only a round and an aim. Anything more may be a light that has lost its name.
  members = try json.try_decode<Map<Text, RawJson>>(entry)
  if members.size == 2 or members.has("arrival") { attempt } else { none }
}

// The text of each attempt, or none if the save is cut short or has no list of them.
fn entries_in(text: Str) -> List<Text>? {
  if json.try_decode<Unread>(text) is some(unread) { return unread.attempts.map(it => it.json()) }

  // A cut just after a light's bands leaves the same ending as the whole save has.
  if json.try_decode<Sketchbook>(text + `}]}`) is not none { return none }
  split_by_edges(try (try text.strip_prefix(`{"attempts":[`)).strip_suffix(`]}`))
}

// Damage to one attempt can stop the whole list from being JSON, but the others still begin and
// end as they were written.
fn split_by_edges(list: [u8]) -> List<Text> {
  var entries = List<Text>(), start = 0
  for at in 1..=list.size {
    (entry, rest) = (list[start..at], list[at..])
    ends_hit = entry.ends_with(`]}}`)

    // A stray brace after a hit's aim mustn't make a miss of it.
    ends_miss =
      entry.ends_with(`}}`) and rest.starts_with(",") and not rest.starts_with(`,"arrival"`)
    if not (ends_hit or ends_miss or rest.starts_with(`{"round"`) or rest.is_empty()) { continue }

    is_separator = entry == "," and start > 0 and not rest.is_empty()
    if not is_separator { entries.push(entry.utf8_lossy()) }
    start = at
  }

  entries
}

// A slot saves only what it would write differently from the sketchbook that it holds. Without the
// space, starting over would save nothing once every swatch was lost, and the damage would stay.
pub fn write(book: Sketchbook) -> Text {
  if book.lost == 0 { json.encode(book) } else { json.encode(book) + " " }
}
