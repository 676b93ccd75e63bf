import json
import ./aim { Aim }
import ./light { Light }
import ./sketchbook { Attempt, Sketchbook }

const miss = Attempt { subject: :round(:rose), aim: Aim { sun: 0, tilt: -600 }, arrival: none }

const hit = Attempt {
  subject: :round(:honey),
  aim: Aim { sun: 359, tilt: 600 },
  arrival: Light { bands: [0, 1, 2, 3, 4, 5, 10_000_000] },
}

// The attempts that are read, and how many are lost.
fn outcome(text: Str) -> (List<Attempt>, Int) {
  book = read(text) else panic("every text is read as something")
  (book.attempts, book.lost)
}

fn save_of(entries: [Text]) -> Text { `{"attempts":[` + entries.join(",") + `]}` }

test "what the version before studies saved is read as it was, and written back the same" {
  text = `{"attempts":[{"round":"rose","aim":{"sun":0,"tilt":-600}},`
    + `{"round":"honey","aim":{"sun":359,"tilt":600},"arrival":{"bands":[0,1,2,3,4,5,10000000]}}]}`

  expect outcome(text) == ([miss, hit], 0)
  expect write(read(text) else panic("every text is read as something")) == text
}

test "a study's attempt is saved under its number" {
  expect outcome(save_of([`{"round":"study-17","aim":{"sun":0,"tilt":-600}}`]))
    == ([Attempt { ..miss, subject: :study(17) }], 0)
}

test "a whole save loses nothing, however it's spaced" (book: Sketchbook) {
  expect outcome(write(book)) == (book.attempts, 0)
  expect outcome(json.pretty(write(book))) == (book.attempts, 0)
}

fn not_attempts() -> List<Text> {
  changes: List<(Text, Text)> = [
    (`"honey"`, `"teal"`), (`"honey"`, `0`), (`"round":"honey",`, ""),
    (`honey`, `study-0`), (`honey`, `study-101`), (`honey`, `study-07`), (`honey`, `study`),
    (`359`, `360`), (`359`, `-1`), (`359`, `35.9`), (`359`, `"359"`), (`359`, `1e999`),
    (`600`, `601`), (`600`, `-601`), (`600`, `null`), (`,"tilt":600`, ""),
    (`[0,`, `[-1,`), (`[0,`, `[`), (`[0,`, `[0,0,`), (`10000000`, `10000001`), (`"bands"`, `"b"`),
  ]

  others: List<Text> = [`null`, `7`, `"honey"`, `{}`, "[{json.encode(hit)}]"]
  changes.map(((from, to)) => json.encode(hit).replace(from, to))
    + others
    + ["[".repeat(5000) + "]".repeat(5000)]
}

test "whatever isn't an attempt is left out alone, wherever it is" {
  var entries = [hit, miss, hit].map(it => json.encode(it))
  entries.insert(each(0..=3), each(not_attempts()))
  expect outcome(save_of(entries)) == ([hit, miss, hit], 1)
}

test "any number of attempts can be lost, and the rest keep their order" (saved: List<Attempt?>) {
  entries = saved.map(entry => if entry is some(it) { json.encode(it) } else { "0" })
  expect outcome(save_of(entries)) == (saved.filter_map(it => it), saved.count(it => it is none))
}

test "a save that's cut short anywhere has nothing that can be read" {
  whole = save_of([hit, miss, hit].map(it => json.encode(it)))
  expect outcome(whole.first_bytes(each(0..whole.size))) == ([], 1)
}

test "a save with no list of attempts is damaged, and isn't taken for an empty one" {
  misnamed = save_of([json.encode(hit)]).replace("attempts", "atempts")
  expect outcome(each(misnamed[..], `{}`, `[]`, `null`, `{"attempts":7}`, `{"attempts":null}`))
    == ([], 1)
}

// Each way of dropping one character, or of putting a stray one before it or in its place.
fn slips_of(text: Str) -> List<Text> {
  var slips = List<Text>()
  for at in 0..text.size {
    for stray in ["", "x", "7", `"`, ",", ":", `{`, `}`, "[", "]"] {
      slips.push(text[..at] + stray + text[at + 1..])
      slips.push(text[..at] + stray + text[at..])
    }
  }

  slips
}

test "a slip anywhere in one attempt leaves the others alone, and loses nothing unannounced" {
  saved = [hit, miss, hit, miss, miss, hit][..each(5, 6)]
  at = each(0..saved.size)
  (earlier, later) = (saved[..at], saved[at + 1..])
  var entries = saved.map(it => json.encode(it))
  for slip in slips_of(entries[at]) {
    entries[at] = slip
    (attempts, lost) = outcome(save_of(entries))
    expect attempts.starts_with(earlier) and attempts.ends_with(later)

    // A slip in a number may leave a fair attempt, but none can turn a hit into a miss.
    match attempts[earlier.size..attempts.size - later.size] {
      [] => expect lost == 1
      [kept] => expect (kept.arrival is none) == (saved[at].arrival is none)
      else => panic("one attempt has become several")
    }
  }
}

test "however much of one attempt is gone, the others are read" {
  var entries = [hit, miss, hit, hit].map(it => json.encode(it))
  at = each(0..entries.size)
  (whole, others) = (entries[at], [hit, miss, hit, hit][..at] + [hit, miss, hit, hit][at + 1..])
  for size in 0..whole.size {
    for rest in [whole[..size], whole[whole.size - size..]] {
      entries[at] = rest

      // Two of these leave the very text that other damage would, and are read as that. One is a
      // save that's cut short in its last band, and the other a hit with a stray brace.
      is_like_cut =
        at == 3 and rest.starts_with(`{"round"`) and rest.contains("5,1") and not rest.has(']')
      is_like_brace = at == 2 and rest.starts_with(`"arrival"`)
      read_back: List<Attempt> = if is_like_cut {
        []
      } else if is_like_brace {
        [hit, hit]
      } else {
        others
      }

      expect outcome(save_of(entries)) == (read_back, 1)
    }
  }
}

test "names that the page doesn't know, and a light that's null, cost an attempt nothing" {
  noted = json.encode(hit).replace(`"aim"`, `"note":1,"aim"`)
  null_light = json.encode(miss).replace(`"aim"`, `"arrival":null,"aim"`)
  expect outcome(save_of([noted, null_light])) == ([hit, miss], 0)
}
