// How the world is fitted to a canvas of any shape, with the planet in the middle.
import ../rules/vector { Vector }

// The orbit and the whole of the sun fit within this distance of the center.
const view_radius = 478.0

// The size is in CSS pixels.
pub data Camera { width: F64, height: F64, pixel_ratio: F64 = 1.0 }

// CSS pixels to one unit of the world.
pub fn Camera.scale(self) -> F64 { max(min(@width, @height), 1.0) / (2.0 * view_radius) }

pub fn Camera.to_world(self, x: F64, y: F64) -> Vector {
  Vector { x: x - @width / 2.0, y: y - @height / 2.0 } / @scale()
}

expect Camera { width: 800.0, height: 478.0 }.to_world(400.0, 239.0) == Vector {}
expect Camera { width: 800.0, height: 478.0 }.to_world(500.0, 0.0) == Vector { x: 200.0, y: -478.0 }
