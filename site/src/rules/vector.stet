// A point or a direction in the plane. The planet's center is the origin, and y points down.
pub data Vector { x: F64 = 0.0, y: F64 = 0.0 }
pub Vector is vector

// A bearing is in degrees, clockwise from straight up, as on a clock's face.
pub fn polar(bearing: F64, distance: F64) -> Vector {
  Vector { x: bearing.to_radians().sin(), y: -bearing.to_radians().cos() } * distance
}

// The shorter turn from one bearing to another, from -180 to 180. Clockwise is positive.
pub fn turn_between(from: F64, to: F64) -> F64 { (to - from + 180.0).floor_mod(360.0) - 180.0 }

pub fn Vector.bearing(self) -> F64 { @x.atan2(-@y).to_degrees().floor_mod(360.0) }
pub fn Vector.length(self) -> F64 { (@x * @x + @y * @y).sqrt() }
pub fn Vector.distance_to(self, other: Vector) -> F64 { (other - self).length() }
pub fn Vector.along(self, direction: Vector) -> F64 { @x * direction.x + @y * direction.y }
pub fn Vector.unit(self) -> Vector { self / @length() }

// This direction after it has bounced off a mirror that faces along the unit vector `normal`.
pub fn Vector.reflected(self, normal: Vector) -> Vector { self - normal * (2.0 * @along(normal)) }

expect polar(90.0, 2.0).distance_to(Vector { x: 2.0 }) < 1e-9
expect polar(300.0, 5.0).bearing().is_near(300.0, 1e-9)
expect turn_between(350.0, 10.0) == 20.0 and turn_between(10.0, 350.0) == -20.0
expect Vector { x: 3.0, y: 4.0 }.reflected(Vector { y: -1.0 }) == Vector { x: 3.0, y: -4.0 }
