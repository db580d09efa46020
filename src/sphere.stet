// Places on a sphere, and the angles between them. A direction is a unit vector from the sphere's
// center, with x toward latitude 0 and longitude 0, y toward longitude 90 east, and z toward north.

import vectors { vec3 }
import extra/space

pub type Vector = vectors.Vec3<F64>

pub type Latitude = F64 where -90.0 <= it <= 90.0, "must be from -90 to 90 degrees"

// An angle that wraps around, so that 190 and -170 mean the same.
pub type Degrees = F64 where it.is_finite(), "must be finite"

// Far more than rounding can add to an angle or a direction, and far less than can be seen.
pub const rounding = 1e-9

type Remainder = F64 where 0.0 <= it < 360.0

// A place on the sphere, in degrees north and east.
pub data Place { latitude: Latitude, longitude: Degrees }

// Returns the same angle from -180 up to, but not including, 180.
pub fn wrapped(angle: Degrees) -> F64 {
  claim -180.0 <= result < 180.0
  claim if -180.0 <= angle < 180.0 { result == angle }

  if -180.0 <= angle < 180.0 { return angle }
  positive: Remainder = angle.floor_mod(360.0)
  if positive < 180.0 { positive } else { positive - 360.0 }
}

// Returns the turn from one longitude or heading to another, by the shorter way around.
pub fn shorter_turn(from: Degrees, to: Degrees) -> F64 {
  claim result.abs() <= 180.0
  claim if -180.0 <= from < 180.0 and -180.0 <= to < 180.0 {
    result == to - from or result == to - from - 360.0 or result == to - from + 360.0
  }

  turn = wrapped(to) - wrapped(from)
  if turn < -180.0 { turn + 360.0 } else if turn >= 180.0 { turn - 360.0 } else { turn }
}

// Returns the angle between two places along the shorter arc, in degrees.
export fn Place.degrees_to(self, other: Place) -> F64 {
  space.angle_between(@direction(), other.direction()).to_degrees()
}

pub fn Place.direction(self) -> Vector {
  tilt = space.direction_from_degrees<F64>(@latitude)
  around = space.direction_from_degrees(wrapped(@longitude))
  vec3(tilt.x * around.x, tilt.x * around.y, tilt.y)
}

// At a pole, east and north are those of the meridian that the longitude names.
pub fn Place.east(self) -> Vector {
  around = space.direction_from_degrees(wrapped(@longitude))
  vec3(-around.y, around.x, 0.0)
}

pub fn Place.north(self) -> Vector { @direction().cross(@east()) }

// Returns the compass bearing of a vector that lies along the surface here.
pub fn Place.bearing_of(self, along: Vector) -> F64 {
  wrapped(along.dot(@east()).atan2(along.dot(@north())).to_degrees())
}

pub fn place_toward(direction: Vector) -> Place {
  // An arcsine would lose half of its digits near a pole.
  latitude = direction.z.atan2(direction.x.hypot(direction.y)).to_degrees()
  Place { latitude, longitude: wrapped(direction.y.atan2(direction.x).to_degrees()) }
}
