// How to play, and the buttons in the sky's corner.
import icons { Icon }
import widgets/shortcuts
import ./controls { commands }
import ./rules/judge { scores_for_stars }
import ./rules/studies { study_count }
import ./sound { SoundSwitch }
import ./tall_dialog { TallDialog }

pub view Help() {
  var is_open = false

  <p class="gestures">"Drag the sun to move it."<br/>"Drag the sky to aim."</p>
  <div class="tools">
    <SoundSwitch/>
    <button class="ghost icon" aria-label="How to play" on.click={@is_open = true}>
      <Icon name={icons.circle_question_mark}/>
    </button>
  </div>
  if @is_open { <Instructions on.close={@is_open = false}/> }
}

view Instructions(on.close) {
  <TallDialog class="instructions light" aria-label="How to play" on.close={on.close()}>
    <h2>"How to play"</h2>
    <p>
      "Send a pulse of white sunlight into the ring round the painter, so that it arrives as the "
      "color she has mixed. Drag the sun to move it, and drag anywhere else in the sky to aim. "
      "The dots show how the path begins."
    </p>
    <p>
      "Light only ever loses color on the way, and what it loses glows along its trail. "
      "The bars in the corner show what's left of each color, with a mark for how much hers has."
    </p>
    <p>
      "While the pulse flies, the stroke beside her color changes with it, and the percent says "
      "what it would score just then. Watch for it to pass through her color and go too deep. "
      "Only the light that reaches her counts, so a miss ends black."
    </p>
    <ul>
      <li>
        <strong>"Air"</strong>" takes the blue first, leaving yellow, orange and at last red."
      </li>
      <li><strong>"Dense air"</strong>" bends the path sharply, and can carry it a long way."</li>
      <li><strong>"Dust"</strong>" dims every color about equally."</li>
      <li><strong>"Lakes"</strong>" reflect the pulse, and soak up much of its red."</li>
      <li><strong>"Ozone"</strong>" takes the green, leaving pink."</li>
    </ul>
    <p>
      "A match of {scores_for_stars[0]}% earns a star and a place in her painting. "
      "{scores_for_stars[1]}% earns two, and {scores_for_stars[2]}% three. "
      "Press any of your swatches to go back to that aim."
    </p>
    <p>
      <strong>"Studies"</strong>
      " are {study_count} single colors, each with a sky of its own, which you can try in any "
      "order. Her request names what her light met on its way. To send one to a friend, copy the "
      "page's address while it's open. They stay when you start a new painting."
    </p>
    <details>
      <summary>"Keys"</summary>
      <shortcuts.Sheet commands={commands}/>
    </details>
    <footer><button class="primary" on.click={on.close()}>"Got it"</button></footer>
  </TallDialog>
}
