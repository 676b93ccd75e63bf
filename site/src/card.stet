// The painter's card: her color, the player's light beside it, and every swatch so far.
import colors { Color }
import ./game
import ./rules/judge { Swatch, scores_for_stars, stars_for }
import ./state/here
import ./state/on_card
import ./state/playback
import ./state/visible
import ./words

// The outline of one downward stroke of a wide brush, and the lines that its bristles leave.
const stroke_outline = "M5 9Q30 2 62 6T120 4L120 82 113 90 107 84 98 94 90 86 80 92 70 85 60 95 50 87 41 93 31 85 22 92 13 84 6 88Q1 48 5 9Z"

const bristle_lines =
  "M15 52Q13 70 14 86M31 66V87M50 58Q49 74 50 89M70 70V87M90 60Q91 76 90 88M107 68V86"

pub view Comparison() {
  <section class="comparison" aria-label="Comparison">
    <figure>
      <Stroke class="target" color={here.subject.target()}/>
      <figcaption>"Her color"</figcaption>
    </figure>
    <figure>
      if on_card.swatch is some(swatch) {
        <YourStroke key={on_card.position} color={swatch.color}/>
      } else {
        <div class="blank">"Nothing yet"</div>
      }
      <figcaption>
        if playback.is_flying { "On its way…" } else { "Your light" }
      </figcaption>
    </figure>
  </section>
}

// A pulse's stroke is whole from the moment of sending, and stays so as it lands. Only one that's
// brought back later is brushed on.
view YourStroke(color: Color) {
  var is_brought_back = not playback.is_flying

  <Stroke class="arrived" class.brushed={@is_brought_back} color={color}/>
}

view Stroke(color: Color, ...svg) {
  <svg viewBox="0 0 120 96" preserveAspectRatio="none" aria-hidden="true" ...>
    <path class="paint" d={stroke_outline} fill="{color}"/>
    <path class="bristles" d={bristle_lines}/>
  </svg>
}

pub view Request() {
  <p class="request" role="status">{words.request(here.subject)}</p>
}

pub view Verdict() {
  <div class="verdict">
    // The counting stands outside the status, so that a screen reader hears none of it.
    if playback.is_flying and on_card.swatch is some(swatch) {
      <p class="score" aria-hidden="true"><strong>"{swatch.score}%"</strong></p>
    }
    <div class="judgment" role="status">
      if on_card.attempt is some(attempt) and on_card.flight is some(flight) {
        swatch = attempt.swatch()
        <p class="score">
          <strong>"{swatch.score}%"</strong>
          <Stars count={stars_for(swatch.score)}/>
        </p>
        <p class="remark">{words.remark(attempt, flight)}</p>
      }
    </div>
  </div>
}

pub view Stars(count: Int) {
  <span class="stars" role="img" aria-label={count.with_noun("star", "stars")}>
    for i in 0..scores_for_stars.size { <span class.earned={i < count}>"★"</span> }
  </span>
}

pub view Swatches() {
  <ol class="swatches" aria-label="Attempts">
    for i, swatch in visible.book.swatches(here.subject) key i {
      <li>
        <button
          class="plain"
          aria-label="Attempt {i + 1}: {describe(swatch)}"
          aria-pressed={i == on_card.position and not playback.is_flying}
          on.click={game.revisit(i)}
        >
          <span class="chip-of-paint" style.background-color="{swatch.color}"></span>
          if swatch.is_miss { "miss" } else { "{swatch.score}" }
        </button>
      </li>
    }
  </ol>
}

fn describe(swatch: Swatch) -> Text {
  if swatch.is_miss { "a miss" } else { "{swatch.score}%" }
}
