// Another tab can add to the sketchbook or start a new painting at any moment. Whatever it does,
// this tab has to show the attempt that its player last sent or pressed for as long as that exists,
// and otherwise the latest.
import json
import random
import test_tabs { BrowserTab, css }
import ./helpers { launch, let_it_land, open_game, paint, store_book }
import ./rules/aim { Aim, Tilt }
import ./rules/sketchbook { Sketchbook }
import ./rules/subject { Subject }

with test_tabs

type Move = send | land | revisit | other_sends | other_sends_elsewhere | other_starts_over

// This tab stays on `subject`.
type Model {
  tab: BrowserTab,
  subject: Subject,
  book: Sketchbook = Sketchbook(),
  // Both are positions among the subject's attempts.
  chosen: Int? = none,
  in_the_air: Int? = none,
  pulses_sent: Int = 0,
}

// No two pulses have the same aim, so none can pass for another.
fn Model.record(edit self, subject: Subject) -> Aim {
  @pulses_sent += 1
  aim = Aim { sun: 335, tilt: Tilt(250 + @pulses_sent) }
  @book.record(subject, aim)
  aim
}

fn Model.tries(self) -> Int { @book.attempts.count(it => it.subject == @subject) }

fn Model.swatches_shown(self) -> Int { @in_the_air else @tries() }

fn Model.make(edit self, move: Move, edit rng: random.Rng) {
  match move {
    :send if @in_the_air is none => {
      (@chosen, @in_the_air) = (@tries(), @tries())
      aim = @record(@subject)
      launch(@tab, aim.sun_from_top(), aim.tilt)
    }
    :send | :land => {
      if @in_the_air is not none { @tab.click("Hurry it along") }
      let_it_land(@tab, within: 5s)
      @in_the_air = none
    }
    :revisit => {
      if @swatches_shown() == 0 { return }
      index = rng.below(@swatches_shown())
      @tab.click(css(".swatches li:nth-child({index + 1}) button"))
      (@chosen, @in_the_air) = (index, none)
    }
    :other_sends => {
      _ = @record(@subject)
      store_book(@tab, @book)
    }
    :other_sends_elsewhere => {
      for subject in [Subject.round(:rose), Subject.study(6)] { _ = @record(subject) }
      store_book(@tab, @book)
    }
    :other_starts_over => {
      erased = replace(edit @book, Sketchbook())
      for kept in erased.attempts {
        if kept.subject is :study(_) { @book.record(kept.subject, kept.aim) }
      }

      if @subject is :round(_) { (@chosen, @in_the_air) = (none, none) }

      // This tab may not hear of it until the new painting has some swatches.
      for _ in 0..rng.below(4) { _ = @record(:round(:honey)) }
      store_book(@tab, @book)
    }
  }
}

fn Model.expect_shown(self) {
  count = @swatches_shown()
  expect @tab.is_visible("On its way…") == (@in_the_air is not none)
  expect @tab.count(css(".swatches li")) == count
  if @in_the_air is not none or count == 0 {
    // A pulse in the air has a stroke and a percent, but no verdict.
    for part in [".arrived", ".score"] {
      expect @tab.count(css(part)) == if @in_the_air is none { 0 } else { 1 }
    }

    expect @tab.count(css(".verdict .stars, .remark")) == 0
    return
  }

  index = @chosen else (count - 1)
  expect @tab.count(css(".swatches li:nth-child({index + 1}) [aria-pressed=true]")) == 1
  expect paint(@tab, "arrived") == "{@book.swatches(@subject)[index].color}ff"
}

test "whatever another tab does, the card and the sky show only attempts that still exist" {
  set_time_limit(5m)
  subject = each(Subject.round(:honey), Subject.study(3))
  tab = open_game(address: if subject is :study(_) { "/#{subject}" } else { "/" })
  var rng = random.new(each(1, 2)), model = Model { tab, subject }
  for _ in 0..72 {
    model.make(Move.all[rng.below(Move.all.size)], edit rng)
    model.expect_shown()
  }
}
