// How the sphere is flattened onto the screen.
//
// A direction here is relative to the viewer, with y up and z toward the place in the middle of the
// view. A radius on the screen is in units of one radian at that middle.

import vectors { vec2 }
import ./sphere { Vector }

pub type Offset = vectors.Vec2<F64>

// From the sphere's center to the eye, in radii of the sphere. Rounding would swamp the picture if
// the eye came much closer to the surface.
pub type EyeDistance = F64 where 1.001 <= it <= 1e9, "must be from 1.001 to 1e9 radii"

pub type Lens =
  // From outside and far away, like a globe in an atlas.
  | orthographic
  // From outside and nearby, like the Earth from orbit.
  | perspective(EyeDistance)
  // From within, keeping straight lines straight, like a photograph.
  | rectilinear
  // From within, keeping small shapes true, like a star chart.
  | stereographic

// A lens that looks from within would draw its horizon infinitely far away, so this much of a
// cosine beside it is hidden too.
const horizon_margin = 1e-12

pub table Lens.is_outside(self) -> Bool {
  :orthographic or :perspective(_) => true
  :rectilinear or :stereographic   => false
}

// Every lens draws a place that is an angle t from the middle at the radius sin t / (a + b cos t).
// This returns a and b.
fn Lens.shape(self) -> (F64, F64) {
  match self {
    :orthographic => (1.0, 0.0)
    :perspective(distance) => (distance / (distance - 1.0), -1.0 / (distance - 1.0))
    :rectilinear => (0.0, 1.0)
    :stereographic => (0.5, 0.5)
  }
}

// Returns the cosine of the angle from the middle of the view to the horizon.
pub fn Lens.horizon(self) -> F64 {
  match self {
    :orthographic => 0.0
    :perspective(distance) => 1.0 / distance
    :rectilinear => horizon_margin
    :stereographic => horizon_margin - 1.0
  }
}

// Returns the radius of the sphere's outline. From within, it has none.
pub fn Lens.rim(self) -> F64? {
  if @is_outside() { @fitted_radius() } else { none }
}

// Returns the radius that touches the viewport's nearer edges at zoom 1. That shows the whole
// globe, 90 degrees of a photograph or 180 degrees of a chart.
pub fn Lens.fitted_radius(self) -> F64 {
  match self {
    :orthographic | :rectilinear => 1.0
    :perspective(distance) => ((distance - 1.0) / (distance + 1.0)).sqrt()
    :stereographic => 2.0
  }
}

// Says whether a place has to be hidden or shown, from where the eye is and without `horizon`. The
// depth is the cosine of its angle from the middle of the view. Within rounding, either will do.
pub spec fn Lens.is_right_to_hide(self, depth: F64, is_hidden: Bool) -> Bool {
  // This is positive on the side that can be seen.
  clearance = match self {
    // The eye is above the plane that touches the sphere at the place.
    :perspective(distance) => depth * distance - 1.0
    // The place is on the near half of a globe, or in front of a camera.
    :orthographic | :rectilinear => depth
    // The place isn't straight behind.
    :stereographic => depth + 1.0
  }

  if is_hidden { clearance < 2e-12 } else { not (clearance < -2e-12) }
}

// Returns where a direction is drawn, or none if it's beyond the horizon.
pub fn Lens.project(self, direction: Vector) -> Offset? {
  claim (result is none) == (direction.z < @horizon())
  claim if direction.z.abs() <= 2.0 { @is_right_to_hide(direction.z, result is none) }

  // Nothing on the far half shows through a globe, and nothing behind you is in a photograph.
  claim if direction.z < 0.0 and self is not :stereographic { result is none }

  if direction.z < @horizon() { return none }
  (a, b) = @shape()
  vec2(direction.x, direction.y) / (a + b * direction.z)
}

// Returns how fast the angle from the middle grows with the radius, which is without bound at the
// rim.
pub fn Lens.slope_at(self, angle: F64) -> F64 {
  (a, b) = @shape()
  (a + b * angle.cos()).powi(2) / (a * angle.cos() + b)
}

// Returns the angle from the middle of the view, in radians, for a radius within the rim.
pub fn Lens.angle_at(self, radius: F64) -> F64 {
  (a, b) = @shape()

  // Rounding can take this just below zero on the rim itself.
  depth_squared = max(1.0 + radius * radius * (b - a) * (b + a), 0.0)
  (radius * a).atan2(depth_squared.sqrt()) + (radius * b).atan()
}
