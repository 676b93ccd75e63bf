// Light as seven bands of color, and what it loses to the things that it passes through.
import colors { Color }
import json { Json }

// A band's strength is a whole number, so that no rounding can ever nudge it upward.
pub const full = 10_000_000
pub type Strength = Int where 0 <= it <= full

// The first four columns say how fast each medium takes the band away. Real air favors red less
// strongly than this, and its oranges only look bright because our eyes adjust to the dusk. The
// last three are the band's share of a screen's red, green and blue, and each adds up to 100.
pub table Band | air: F64 | dust: F64 | ozone: F64 | water: F64 | r: u8 | g: u8 | b: u8 {
  violet       | 1.50     | 1.10      | 0.00       | 0.10       | 3     | 0     | 26
  blue         | 1.00     | 1.06      | 0.05       | 0.04       | 0     | 2     | 62
  cyan         | 0.60     | 1.03      | 0.50       | 0.02       | 0     | 20    | 12
  green        | 0.32     | 1.00      | 1.00       | 0.04       | 0     | 50    | 0
  yellow       | 0.17     | 0.98      | 0.95       | 0.25       | 8     | 26    | 0
  orange       | 0.035    | 0.96      | 0.30       | 0.75       | 40    | 2     | 0
  red          | 0.008    | 0.94      | 0.04       | 1.00       | 49    | 0     | 0
}

// How much of each medium lies along a stretch of the path.
pub data Haze { air: F64 = 0.0, dust: F64 = 0.0, ozone: F64 = 0.0, water: F64 = 0.0 }
pub Haze is vector

// The part of a band that gets through, out of `full`. This is the Beer–Lambert law.
fn Haze.share_passed(self, band: Band) -> Strength {
  depth = @air * band.air + @dust * band.dust + @ozone * band.ozone + @water * band.water
  ((-depth).exp() * F64(full)).round().to_int_clamped(0, full)
}

pub data Light { bands: [Strength; 7] }
pub Light is Json

pub const white = Light { bands: [full; 7] }
pub const darkness = Light { bands: [0; 7] }

pub fn Light.strength(self, band: Band) -> Strength { @bands[Int(band)] }

pub spec fn no_stronger(later: Light, earlier: Light) -> Bool {
  every i in 0..7 { later.bands[i] <= earlier.bands[i] }
}

// What's left of this light on the far side of the haze.
pub fn Light.through(self, haze: Haze) -> Light {
  claim no_stronger(result, self)

  var left = darkness
  for band in Band.all {
    left.bands[Int(band)] = @strength(band) * haze.share_passed(band) / full
  }

  left
}

// How much red, green and blue light a screen needs to show this, each out of `full`.
pub fn Light.primaries(self) -> (Int, Int, Int) {
  (
    Band.all.sum(band => @strength(band) * Int(band.r)) / 100,
    Band.all.sum(band => @strength(band) * Int(band.g)) / 100,
    Band.all.sum(band => @strength(band) * Int(band.b)) / 100,
  )
}

pub fn Light.color(self) -> Color {
  (red, green, blue) = @primaries()
  colors.rgb(screen_level(red), screen_level(green), screen_level(blue))
}

// The same hue at full brightness, for showing light that would be too faint to see.
pub fn Light.hue(self) -> Color {
  (red, green, blue) = @primaries()
  most = max(max(red, green), max(blue, 1))
  colors.rgb(
    screen_level(red * full / most),
    screen_level(green * full / most),
    screen_level(blue * full / most),
  )
}

// The strength of all the bands together, from 0 for darkness to 1 for white.
pub fn Light.power(self) -> F64 {
  F64(Band.all.sum(band => Int(@strength(band)))) / F64(7 * full)
}

fn screen_level(amount: Int) -> u8 {
  level = colors.linear_to_srgb(F64(amount) / F64(full)) * 255.0
  u8(level.round().to_int_clamped(0, 255))
}

// Nor does the light look as if it had gained anything, in any of the screen's three colors.
pub proof fn weaker_light_looks_no_brighter(later: Light, earlier: Light) {
  require no_stronger(later, earlier)
  claim later.primaries().0 <= earlier.primaries().0
  claim later.primaries().1 <= earlier.primaries().1
  claim later.primaries().2 <= earlier.primaries().2
}
