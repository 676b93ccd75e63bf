// Aim for That Orange: a game of sending a painter the color that she has mixed.
import widgets/dialog
import widgets/tooltips
import ./card { Comparison, Request, Swatches, Verdict }
import ./controls { Controls, press_key }
import ./gallery { Gallery }
import ./game
import ./help { Help }
import ./hint { Hint }
import ./notice { Notices }
import ./round_picker { RoundPicker }
import ./rules/launch { Launch }
import ./rules/rounds { Round }
import ./rules/save
import ./rules/sketchbook { Sketchbook }
import ./space
import ./spectrum { Spectrum }
import ./stage { Stage }
import ./state/here
import ./state/playback
import ./state/saved
import ./study_sheet { StudiesButton, StudySheet }

// Starting over needs a yes from the player. Sending is the only other thing that saves, and it
// can't erase the rounds. Neither can begin a new sketchbook, and one is only cut short to hide a
// pulse that's in the air.
claim before game.start_over() { dialog.confirm returned true }
claim never uses Sketchbook.only_studies except [game.start_over]
claim never uses Sketchbook.new except [saved.old_area]
claim never uses Sketchbook.as_of except [Launch.hidden_from]

// Attempts are left out only as a save is read.
claim never uses Sketchbook.salvaged except [save.read]
claim never uses save.read except [saved.slot, saved.old_area]

// Only starting over and sending a pulse can write to the browser's storage, by any route.
claim never uses Storage except [
  Storage.get,
  Storage.get_file,
  game.save_and_launch,
  game.start_over,
]

// No pulse is played back unless it was recorded, and only the Send button or a key records one.
claim before playback.play() { Sketchbook.record returned _ }
claim never uses Sketchbook.record except [game.save_and_launch]
claim never uses game.save_and_launch except [game.send_or_hurry]
claim never uses game.send_or_hurry except [controls.SendButton, press_key]

view Page() {
  <main class="game dark" on.mount={space.listen()} on.keydown={press_key(event)}>
    <div class="outdoors">
      <Notices/>
      <header class="masthead">
        <h1>"Aim for " <em>"That Orange"</em></h1>
      </header>
      <Stage/>
      <Spectrum/>
      <Help/>
    </div>
    <div class="studio light">
      <div class="picker">
        <RoundPicker/>
        <StudiesButton on.open={study_sheet.open()}/>
      </div>
      <h2 class="round-title">
        {here.subject.title()}
        if here.subject is :round(round) {
          <small>"Color {round.number()} of {Round.all.size}"</small>
        }
      </h2>
      <Request/>
      <Comparison/>
      <Verdict/>
      <Controls/>
      <Swatches/>
      <Hint/>
      <Gallery/>
      <StudySheet/>
      <tooltips.Tooltips/>
    </div>
  </main>
}
