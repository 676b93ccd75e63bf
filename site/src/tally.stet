// The stars that the painting or the studies have earned, and the pulses that it took.
pub view Tally(stars: Int, colors: Int, pulses: Int) {
  <p class="tally">
    "{stars} of {colors * 3} stars, "
    "from {pulses.with_noun("pulse", "pulses")} of sunlight."
  </p>
}
