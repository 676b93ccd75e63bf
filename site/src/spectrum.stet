// Seven bars that show what's left of each band, as the pulse travels.
import ./paint/beam { band_color }
import ./rules/light { Band, Light, darkness, full, white }
import ./state/here
import ./state/on_card
import ./state/playback

// A pulse in the air, or else what arrived, or else the sunlight that's waiting to be sent.
live shown = if playback.light is some(light) {
  light
} else if on_card.attempt is some(attempt) {
  attempt.arrival else darkness
} else {
  white
}

fn percent(light: Light, band: Band) -> Int { (light.strength(band) * 100 + full / 2) / full }

pub view Spectrum() {
  <figure class="spectrum">
    <div class="bands">
      for band in Band.all {
        (left, wanted) = (percent(@shown, band), percent(here.subject.mixed(), band))
        <div class="band" role="img" aria-label="{band.name}: {left}% left, {wanted}% in hers">
          <div
            class="left"
            style.height="{left}%"
            style.background-color="{band_color(band)}"
          ></div>
          <div class="wanted" style.bottom="{wanted}%"></div>
        </div>
      }
    </div>
    <figcaption>"Light left. " <span>"The marks are hers."</span></figcaption>
  </figure>
}
