// The way on to the next color.
import icons { Icon }
import ./gallery
import ./rules/progress
import ./state/here
import ./state/visible
import ./study_sheet

live next_bare = progress.next_bare(visible.book, here.subject)

// This appears once the round or the study has a star.
pub view Onward() {
  if progress.stars(visible.book, here.subject) == 0 { return }
  <button class="onward" on.click={go_on()}>
    if @next_bare is none and here.subject is :round(_) { "Unveil it" } else { "Next color" }
    <Icon name={icons.arrow_right}/>
  </button>
}

fn go_on() {
  if @next_bare is some(next) { return here.go(:choice(next)) }
  match here.subject {
    :round(_) => gallery.open()
    :study(_) => study_sheet.open()
  }
}
