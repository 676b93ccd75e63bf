// The way on to the next color, and the painting at full size.
import icons { Icon }
import widgets/dialog
import ./game
import ./painting { Brushwork, Painting }
import ./rules/progress
import ./rules/rounds { Round }
import ./state/here
import ./state/opening
import ./state/visible
import ./study_sheet { StudiesButton }
import ./tall_dialog { TallDialog }

var is_open = false

live next_bare = progress.next_bare(visible.book, here.subject)

// This appears once the round or the study has a star.
pub view Onward() {
  if progress.stars(visible.book, here.subject) == 0 { return }
  <button class="onward" on.click={go_on()}>
    if @next_bare is none and here.subject is :round(_) { "Unveil it" } else { "Next color" }
    <Icon name={icons.arrow_right}/>
  </button>
}

fn go_on() {
  if @next_bare is some(next) { return here.go(:choice(next)) }
  match here.subject {
    :round(_) => @is_open = true
    :study(_) => study_sheet.open()
  }
}

pub view Gallery() {
  <Brushwork/>
  <button class="plain easel" aria-label="Look at her painting" on.click={@is_open = true}>
    <Painting/>
  </button>
  if @is_open { <Exhibit/> }
  <dialog.ConfirmDialog/>
}

view Exhibit() {
  live is_finished = progress.is_finished(visible.book)
  live title = if @is_finished { "Sunset, in your light" } else { "Sunset, unfinished" }

  <TallDialog class="exhibit" aria-label={@title} on.close={@is_open = false}>
    <Painting/>
    <h2>{@title}</h2>
    <p class="tally">
      "{progress.painting_stars(visible.book)} of {Round.all.size * 3} stars, "
      "from {progress.painting_pulses(visible.book).with_noun("pulse", "pulses")} of sunlight."
    </p>
    <footer>
      <button class="ghost" on.click={ask_to_start_over()}>"Start a new painting"</button>
      if @is_finished {
        <StudiesButton
          on.open={
            @is_open = false
            study_sheet.open()
          }
        />
      }
      <button class="primary" autofocus on.click={@is_open = false}>"Back to the sky"</button>
    </footer>
  </TallDialog>
}

action ask_to_start_over() {
  skip if running

  detail = "This one and its swatches will be gone. Your studies stay."
  if await dialog.confirm(
    "Start a new painting?",
    detail: detail,
    accept: "Start over",
    is_destructive: true,
  ) {
    // A proof learns nothing from a wait, so this looks again afterward.
    while not opening.is_save_back { await until opening.is_save_back }
    game.start_over()
    @is_open = false
  }
}
