// A tab says on a channel that it has sent a pulse, since the others can't tell that from its
// putting a save back.
import browser

// A browser that allows no storage may refuse this too, and then its tabs share no save.
pub fn open_sends() -> BroadcastChannel? {
  BroadcastChannel("sends") catch _ { return none }
}

pub fn announce_send() {
  sends = open_sends() else return
  sends.post_message(none)
  sends.close()
}
