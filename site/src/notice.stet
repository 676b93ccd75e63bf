// Tells the player when the page is without something that they had saved, or had asked for.
import browser
import ./state/here
import ./state/saved

pub view Notices() {
  if saved.lost == 0 and not here.is_link_broken { return }
  <div id="notice-strip" class="notice-strip">
    if saved.lost > 0 {
      <Alert>
        if saved.is_empty {
          "Your saved swatches couldn't be read, so this painting starts afresh."
        } else {
          "{saved.lost.with_noun("saved swatch", "saved swatches")} couldn't be read. "
          "The rest are here."
        }
      </Alert>
    }
    if here.is_link_broken { <Alert>"There's no such study."</Alert> }
  </div>
}

view Alert(children: view()) {
  var is_redrawn = false

  task make_known {
    // Until it has loaded, the browser keeps going back to where the page was scrolled before.
    if document.ready_state != :complete { await Window.wait_for(["load"]) }
    _ = await Window.next_frame()
    Window.scroll_into_view("notice-strip")

    // A screen reader may pass over an alert that comes with the page, but not one that comes
    // later.
    await sleep(1s)
    @is_redrawn = true
  }

  <p class="notice" role="alert" key={@is_redrawn}>children()</p>
}
