// Tells the player when the page is without something that they had saved.
import ./game

pub view Notice() {
  if game.lost == 0 { return }
  <p class="notice" role="alert">
    if game.is_new {
      "Your saved swatches couldn't be read, so this painting starts afresh."
    } else {
      "{game.lost.with_noun("saved swatch", "saved swatches")} couldn't be read. The rest are here."
    }
  </p>
}
