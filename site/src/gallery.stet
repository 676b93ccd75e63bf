// Her painting, on its easel and at full size.
import widgets/dialog
import ./game
import ./painting { Brushwork, Painting }
import ./rules/progress
import ./rules/rounds { Round }
import ./state/opening
import ./state/visible
import ./study_sheet { StudiesButton }
import ./tall_dialog { TallDialog }
import ./tally { Tally }

var is_open = false

pub fn open() { @is_open = true }

pub view Gallery() {
  <Brushwork/>
  <button class="plain easel" aria-label="Look at her painting" on.click={open()}>
    <Painting/>
  </button>
  if @is_open { <Exhibit/> }
  <dialog.ConfirmDialog/>
}

view Exhibit() {
  live is_finished = progress.is_finished(visible.book)
  live title = if @is_finished { "Sunset, in your light" } else { "Sunset, unfinished" }

  <TallDialog class="exhibit" aria-label={@title} on.close={@is_open = false}>
    <Painting/>
    <h2>{@title}</h2>
    <Tally
      stars={progress.painting_stars(visible.book)}
      colors={Round.all.size}
      pulses={progress.painting_pulses(visible.book)}
    />
    <footer>
      <button class="ghost" on.click={ask_to_start_over()}>"Start a new painting"</button>
      if @is_finished {
        <StudiesButton
          on.open={
            @is_open = false
            study_sheet.open()
          }
        />
      }
      <button class="primary" autofocus on.click={@is_open = false}>"Back to the sky"</button>
    </footer>
  </TallDialog>
}

action ask_to_start_over() {
  skip if running

  detail = "This one and its swatches will be gone. Your studies stay."
  if await dialog.confirm(
    "Start a new painting?",
    detail: detail,
    accept: "Start over",
    is_destructive: true,
  ) {
    // A proof learns nothing from a wait, so this looks again afterward.
    while not opening.is_save_back { await until opening.is_save_back }
    game.start_over()
    @is_open = false
  }
}
