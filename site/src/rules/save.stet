// Reads a saved sketchbook an attempt at a time, so that damage to one doesn't cost the others.
import json { Json, RawJson }
import ./sketchbook { Attempt, Sketchbook }

const what_follows_last_light = `}]}`

// A sketchbook as it's saved, with its attempts still unread.
data Unread is Json { attempts: List<RawJson> }

// The result is optional only because a slot asks for that.
pub fn read(text: Str) -> Sketchbook? {
  // For none, a slot shows its default, which may be an older painting that has been erased.
  claim result is not none

  // 1. There's no damage. Nearly every save is just what this page would write, and that's quicker
  // to read in one go.
  if json.try_decode<Sketchbook>(text) is some(whole) and json.encode(whole) == text {
    return whole
  }

  // 2. The save is still JSON, though its attempts may have bad names or values.
  if json.try_decode<Unread>(text) is some(unread) {
    return salvage(unread.attempts.map(entry => entry.json()))
  }

  // 3. Damage has stopped it from being JSON, but its list of attempts is there from end to end.
  if uncut_list_in(text) is some(list) { return salvage(entries_by_edges(list)) }

  // 4. It's cut short, or has no list. That counts as one attempt that's lost.
  Sketchbook.salvaged([none])
}

fn salvage(entries: [Text]) -> Sketchbook { Sketchbook.salvaged(entries.map(read_attempt)) }

fn read_attempt(entry: Str) -> Attempt? {
  attempt = try json.try_decode<Attempt>(entry)
  if attempt.arrival is not none or is_true_miss(entry) { attempt } else { none }
}

// A miss has only a round and an aim, or else a light that's null. Anything more may be a light
// that has lost its name.
fn is_true_miss(entry: Str) -> Bool {
  members = json.try_decode<Map<Text, RawJson>>(entry) else return false
  members.size == 2 or members.has("arrival")
}

// What's between the list's brackets.
fn uncut_list_in(text: Str) -> Str? {
  list = try (try text.strip_prefix(`{"attempts":[`)).strip_suffix(`]}`)
  if is_cut_after_light(text) { none } else { list }
}

// A light ends in `]}`, as the whole save does, so a save that's cut just there seems to have its
// end. It's told from other damage by being sound once the rest of that end is put back.
fn is_cut_after_light(text: Str) -> Bool {
  json.try_decode<Sketchbook>(text + what_follows_last_light) is not none
}

// A comma between two pieces only parts them. One at either end is all that's left of an attempt.
fn entries_by_edges(list: Str) -> List<Text> {
  pieces = split_at_edges(list)
  var entries = List<Text>()
  for i, piece in pieces {
    is_separator = piece == "," and 0 < i < pieces.size - 1
    if not is_separator { entries.push(piece.utf8_lossy()) }
  }

  entries
}

fn split_at_edges(list: [u8]) -> List<[u8]> {
  var pieces = List<[u8]>(), start = 0
  for at in 1..=list.size {
    if not is_edge(list[start..at], list[at..]) { continue }
    pieces.push(list[start..at])
    start = at
  }

  pieces
}

// However one attempt is damaged, the others still begin and end as they were written.
fn is_edge(piece: [u8], rest: [u8]) -> Bool {
  ends_hit = piece.ends_with(`]}}`)

  // A stray brace after a hit's aim mustn't make a miss of it.
  ends_miss = piece.ends_with(`}}`) and rest.starts_with(",") and not rest.starts_with(`,"arrival"`)
  ends_hit or ends_miss or rest.starts_with(`{"round"`) or rest.is_empty()
}

// A slot saves only what it would write differently from the sketchbook that it holds. Without the
// space, starting over would save nothing once every swatch was lost, and the damage would stay.
pub fn write(book: Sketchbook) -> Text {
  if book.lost == 0 { json.encode(book) } else { json.encode(book) + " " }
}
