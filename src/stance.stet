// Where a held place can be while north is up. Angles here are in degrees.
//
// A pan carries the place around its parallel, and a tilt doesn't move it sideways. So the
// pointer's x alone says where on that parallel the place must be, and then its y gives the tilt.

import vectors { vec2 }
import extra/space
import ./camera { View, Zoom, direction_along }
import ./chart
import ./lens { Lens, Offset }
import ./limits { Limits }
import ./sphere { Place, Vector, rounding, shorter_turn }

// A parallel passes the pointer's x twice. Its near branch is in front of the pole, and its far
// branch is past it.
pub type Branch = near | far

// A way to view the held place.
pub data Stance {
  // How far east of the view's middle the place is. Beyond 90 either way, it's past the pole.
  east: F64,
  // The view's latitude, which may be outside the limits, or even over a pole.
  latitude: F64,
}

// Returns the stance that a view has.
pub fn stance_in(view: View, place: Place) -> Stance {
  Stance {
    east: shorter_turn(view.center.longitude, place.longitude),
    latitude: view.center.latitude,
  }
}

// Returns the stance that holds the place on one branch. If its parallel doesn't reach the
// pointer's x, both branches give the widest point.
pub fn stance_on(lens: Lens, branch: Branch, place: Place, aim: Vector, now: Stance) -> Stance {
  radius = radius_of(place)
  depth = max((radius - aim.x) * (radius + aim.x), 0.0).sqrt()
  east = aim.x.atan2(if branch == :far { -depth } else { depth }).to_degrees()
  stance_at(lens, place, aim, now, east)
}

// Returns the stance that brings the place level with the pointer, when it's this far east.
pub fn stance_at(lens: Lens, place: Place, aim: Vector, now: Stance, east: F64) -> Stance {
  direction = Place { ..place, longitude: east }.direction()
  if lens is :stereographic {
    tilt = chart.tilt_to_level(direction, aim, now.latitude)
    return Stance { east, latitude: now.latitude + tilt }
  }

  // Any other lens aims within a quarter turn of the middle, so this can't wrap around. Taking the
  // shorter turn could tilt the view against the pointer.
  Stance { east, latitude: (direction.z.atan2(direction.x) - aim.y.atan2(aim.z)).to_degrees() }
}

// Returns the latitude that would bring a place level with where a pointer aims, with no pan.
pub fn level_in(view: View, lens: Lens, place: Place, arc: Offset) -> F64 {
  now = stance_in(view, place)
  stance_at(lens, place, direction_along(arc), now, now.east).latitude
}

// Returns the radius of a place's parallel.
fn radius_of(place: Place) -> F64 { space.direction_from_degrees<F64>(place.latitude).x }

pub fn branch_of(view: View, place: Place) -> Branch { branch_at(stance_in(view, place).east) }

// A place that's out of reach waits at the widest point. That's the near branch, however it's
// rounded.
pub fn branch_at(east: F64) -> Branch {
  if east.abs() > 90.0 + rounding { :far } else { :near }
}

// Whether the latitude is within its limits.
pub fn Stance.is_within(self, limits: Limits, zoom: Zoom) -> Bool {
  (lowest, highest) = limits.latitudes(zoom)
  lowest - rounding <= @latitude <= highest + rounding
}

// Whether a view can also pan here from its own stance, without passing a photograph's side.
pub fn Stance.fits(self, limits: Limits, view: View, now: Stance) -> Bool {
  if not @is_within(limits, view.zoom) { return false }
  leeway = limits.leeway(@latitude, view.zoom) else return true
  position = leeway.position(view.center.longitude) + shorter_turn(@east, now.east)
  position.abs() <= leeway.each_way + rounding
}

// A small pan counts for little, so that a place going around its parallel carries on past the
// widest point. A half turn counts for more than any tilt between the two branches. That tilt
// shrinks with the parallel, so the pan's weight does too.
pub fn Stance.effort_from(self, now: Stance, place: Place) -> F64 {
  weight = min(2.0 * radius_of(place), 1.0) / 90.0
  weight * shorter_turn(now.east, @east).powi(2) + (@latitude - now.latitude).abs()
}

// Whether the limits let a place be where a pointer aims, on the branch that it's on.
pub fn is_in_reach(view: View, limits: Limits, place: Place, arc: Offset) -> Bool {
  (now, aim) = (stance_in(view, place), direction_along(arc))
  aim.x.abs() <= radius_of(place) + rounding
    and stance_on(limits.options.lens, branch_at(now.east), place, aim, now).fits(limits, view, now)
}

// Whether a place can only be where a pointer aims by coming around to the near branch.
// That doesn't count if it takes more than a quarter turn, which would be a flip.
pub fn must_come_around(view: View, limits: Limits, place: Place, arc: Offset) -> Bool {
  now = stance_in(view, place)
  near = stance_on(limits.options.lens, :near, place, direction_along(arc), now)
  not is_in_reach(view, limits, place, arc)
    and near.fits(limits, view, now)
    and shorter_turn(now.east, near.east).abs() <= 90.0
}

// When the tilt has to stop at a latitude, the nearest that a place can get is the pointer's
// meridian. But following that around a close pass by the pole, or across it, would be a flip.
pub fn nearest_east(place: Place, aim: Vector, now: Stance, latitude: F64) -> F64 {
  stop = space.direction_from_degrees<F64>(latitude)
  from_axis = vec2(aim.z * stop.x - aim.y * stop.y, aim.x)
  if from_axis.length() < radius_of(place) / 2.0 { return now.east }
  east = space.angle_of(from_axis).to_degrees()
  is_across = branch_at(east) != branch_at(now.east)
  if is_across and shorter_turn(now.east, east).abs() > 90.0 { now.east } else { east }
}
