// The sheet of all the studies, from which any can be chosen.
import icons { Icon }
import ./card { Stars }
import ./dab { Dab }
import ./rules/progress
import ./rules/studies { Study, all_studies, study_count }
import ./rules/subject { Subject }
import ./state/here
import ./state/visible
import ./tall_dialog { TallDialog }
import ./tally { Tally }

// The style sheet has this number too.
const columns = 10

var is_open = false

pub fn open() { @is_open = true }

// The address can open a study too, and the sheet would hide it.
task close_on_move {
  restart on here.subject

  @is_open = false
}

pub view StudiesButton(on.open) {
  <button class="studies" on.click={on.open()}><Icon name={icons.palette}/>"Studies"</button>
}

pub view StudySheet() {
  if @is_open { <Sheet/> }
}

view Sheet() {
  <TallDialog class="study-sheet light" aria-label="Studies" on.close={@is_open = false}>
    <header>
      <h2>"Studies"</h2>
      <button class="ghost icon" aria-label="Close" on.click={@is_open = false}>
        <Icon name={icons.x}/>
      </button>
    </header>
    <Tally
      stars={progress.study_stars(visible.book)}
      colors={study_count}
      pulses={progress.study_pulses(visible.book)}
    />
    <ol>
      for study in all_studies { <li><Choice study={study}/></li> }
    </ol>
  </TallDialog>
}

view Choice(study: Study) {
  live subject = Subject.study(study)
  live stars = progress.stars(visible.book, @subject)

  <button
    id="choice-{study}"
    class="plain"
    aria-label="Study {study}, {@stars.with_noun("star", "stars")}"
    aria-current={if @subject == here.subject { "step" } else { "false" }}
    autofocus={if here.subject is :study(current) { study == current } else { study == 1 }}
    on.click={
      here.go(:choice(@subject))
      @is_open = false
    }
    on.keydown={move_focus(event, study)}
  >
    <Dab subject={@subject}/>
    <span class="study-number">"{study}"</span>
    <Stars count={@stars}/>
  </button>
}

// Tab alone would take up to a hundred presses.
fn move_focus(event: KeyEvent, from: Study) {
  if event.alt or event.ctrl or event.meta { return }
  to: Int = match event.key {
    "ArrowLeft" => from - 1
    "ArrowRight" => from + 1
    "ArrowUp" => from - columns
    "ArrowDown" => from + columns
    else => return
  }

  event.prevent_default()
  if Study.of(to) is some(study) { Window.focus("choice-{study}") }
}
