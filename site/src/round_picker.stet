// The eight rounds, each as a dab of its color with its stars.
import ./card { Stars }
import ./dab { Dab }
import ./rules/progress
import ./rules/rounds { Round }
import ./rules/subject { Subject }
import ./state/here
import ./state/visible

pub view RoundPicker() {
  <nav class="rounds" aria-label="Rounds">
    for round in Round.all {
      subject = Subject.round(round)
      stars = progress.stars(visible.book, subject)
      <button
        class="plain"
        aria-label="Round {round.number()}: {round.title}"
        data-tip="{round.title}, {stars.with_noun("star", "stars")}"
        aria-current={if subject == here.subject { "step" } else { "false" }}
        on.click={here.go(:choice(subject))}
      >
        <Dab subject={subject}/>
        <Stars count={stars}/>
      </button>
    }
  </nav>
}
