// The player's two choices: where the sun stands, and which way the pulse leaves it.
import json { Json }
import ./vector { Vector, polar, turn_between }
import ./world { orbit_radius }

pub const max_tilt = 600

// Whole degrees, clockwise from the top of the orbit.
pub type SunBearing = Int where 0 <= it < 360

// Tenths of a degree away from the planet's center. A positive tilt passes the planet clockwise.
pub type Tilt = Int where -max_tilt <= it <= max_tilt

// The tilt is measured from the planet, so moving the sun swings the whole path round with it.
pub data Aim { sun: SunBearing, tilt: Tilt }
pub Aim is Json

pub fn Aim.origin(self) -> Vector { polar(F64(@sun), orbit_radius) }
pub fn Aim.heading(self) -> Vector { polar(F64(@sun) + 180.0 - F64(@tilt) / 10.0, 1.0) }

// The sun's bearing as the player reads it, from -180 to 179, with the top of the orbit at 0.
pub fn Aim.sun_from_top(self) -> Int { (@sun + 180) % 360 - 180 }

pub fn Aim.nudged(self, sun: i16 = 0, tilt: i16 = 0) -> Aim {
  Aim { sun: (@sun + sun).floor_mod(360), tilt: (@tilt + tilt).clamp(-max_tilt, max_tilt) }
}

// The same sun, aimed as nearly as it can be at this point.
pub fn Aim.pointed_at(self, point: Vector) -> Aim {
  degrees = turn_between((point - @origin()).bearing(), F64(@sun) + 180.0)
  Aim { ..self, tilt: (degrees * 10.0).round().to_int_clamped(-max_tilt, max_tilt) }
}

// The same tilt, from the place on the orbit that's nearest to this point.
pub fn Aim.with_sun_near(self, point: Vector) -> Aim {
  Aim { ..self, sun: point.bearing().round().to_int_clamped(0, 360) % 360 }
}
