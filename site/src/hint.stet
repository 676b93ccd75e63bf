// A hint for someone who's stuck.
import ./state/hints

pub view Hint() {
  if hints.can_ask {
    <p class="hint">
      <button class="link" on.click={hints.ask()}>"Ask her for a hint"</button>
    </p>
  } else if hints.given is some(hint) {
    <p class="hint" role="status">
      "She saw it with the sun at {hint.sun_from_top()}°. It's marked on the orbit."
    </p>
  }
}
