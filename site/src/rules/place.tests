import ./aim { Aim }
import ./link { Link }
import ./sketchbook { Sketchbook }

const study_5 = Place { subject: :study(5), aim: Aim { sun: 310, tilt: 600 } }
const rose = Place { subject: :round(:rose), aim: Aim { sun: 26, tilt: -328 } }
const rose_reaimed = Place { ..rose, aim: Aim { sun: 30, tilt: 0 } }
const bare_honey = Place { subject: :round(:honey), aim: Aim { sun: 335, tilt: 300 } }

// It ends at `rose`.
fn played() -> Sketchbook {
  var book = Sketchbook()
  for tried in [rose_reaimed, study_5, rose] { book.record(tried.subject, tried.aim) }
  book
}

test "the page opens at the study in its address, or else at the last attempt" {
  expect Place.on_opening(:study(5), played()) == study_5
  expect Place.on_opening(:study(6), played()).aim == Aim { sun: 310, tilt: 0 }
  no_study = each(Link.plain, Link.broken)
  expect Place.on_opening(no_study, played()) == rose
  expect Place.on_opening(no_study, Sketchbook()) == bare_honey
}

test "a choice or an address brings back a subject's last aim, unless it's open already" {
  move = each(Move.choice(:round(:rose)), Move.new_address(:broken))
  expect study_5.after(move, played()) == rose
  expect rose_reaimed.after(move, played()) == rose_reaimed
}

test "the latest save and a new painting set the aim, even in the subject that's open" {
  expect rose_reaimed.after(:save_is_back(:plain), played()) == rose
  expect Place { ..bare_honey, aim: rose.aim }.after(:new_painting, Sketchbook()) == bare_honey
}
