// After a kill, the page first reads an older save. The latest is put back a moment later, over
// anything that's been saved meanwhile. No page can tell if it was killed, so each waits for that.
import browser
import ./address
import ./here
import ./other_tabs

// Nothing may be saved until this is true.
pub var is_save_back = false

task wait_for_save {
  sends = other_tabs.open_sends()
  sends?.on_message(_ => here.stay_put())

  // There's no such file. Storage takes its calls in turn, so it answers after any putting back.
  _ = await Storage.get_file("sketchbook")
  sends?.close()
  @is_save_back = true
  here.go(:save_is_back(address.opened_by))
}
