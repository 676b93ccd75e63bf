// The sketchbook that's kept in the browser, and the two changes that can be made to it.
import storage
import ../rules/aim { Aim }
import ../rules/flight { fly }
import ../rules/launch { Launch }
import ../rules/save
import ../rules/sketchbook { Sketchbook }
import ../rules/subject { Subject }

// How often the save has been changed from outside, as by another tab.
pub var outside_changes = 0

// The page used to save here. It's only read, until there's a save in the new area.
live old_area = storage.slot("sketchbook", Sketchbook(), from_text: save.read)

live slot = storage.slot(
  "sketchbook",
  @old_area.value,
  from_text: save.read,
  to_text: save.write,
  area: :unsent,
  on.outside_change: @outside_changes += 1,
)

// This has the attempt of a pulse that's still in the air, so views use `visible.book`.
pub live book = @slot.value

// Either no attempt has been made since the last were erased, or none could be read.
pub live is_empty = @book.attempts.is_empty()

pub live lost = @book.lost

pub fn record(subject: Subject, aim: Aim) -> Launch {
  claim identical(result.flight, fly(subject.world(), aim))

  @slot.change((edit newest) => {
    // This runs again, on the other tab's sketchbook, if one saves meanwhile. Just one run is kept.
    claim Sketchbook.record.calls.size == 1

    // It never makes an empty or a shortened sketchbook, to save in place of the newest.
    claim Sketchbook.new never called and Sketchbook.as_of never called
    claim Sketchbook.only_studies never called

    Launch(edit newest, subject, aim)
  })
}

pub fn erase_rounds() {
  @slot.change((edit newest) => newest = newest.only_studies())
}
