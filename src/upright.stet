// Follows a pointer while north is held up. That leaves two ways to move: a spin, which changes the
// view's longitude, and a tilt, which changes its latitude. Angles here are in degrees.
//
// A spin carries the held place around its parallel, and a tilt doesn't move it sideways. So the
// pointer's x alone says where on that parallel the place must be, and then its y gives the tilt.

import vectors { vec2 }
import extra/space
import ./camera { Camera, View, direction_along }
import ./drag { Pull }
import ./lens { Offset }
import ./options { Options }
import ./sphere { Place, Vector, shorter_turn, wrapped }

// A way to view the held place.
data Stance {
  // How far east of the view's middle the place is. Beyond 90 either way, it's past the pole.
  east: F64,
  // The view's latitude, which may be outside the limits, or even over a pole.
  latitude: F64,
}

// Returns a view after a spin (x) and a tilt (y). The tilt stops at the limits.
pub fn turned(view: View, options: Options, turn: Offset) -> View {
  claim options.min_latitude <= result.center.latitude <= options.max_latitude
  claim result.heading == view.heading and result.zoom == view.zoom

  latitude = options.limit_latitude(view.center.latitude + turn.y)
  View { ..view, center: Place { latitude, longitude: wrapped(view.center.longitude + turn.x) } }
}

// Returns the view that has a place under the pointer, or that comes as near as the limits allow.
pub fn holding(camera: Camera, options: Options, place: Place, pull: Pull) -> View {
  center = camera.view.center
  now = Stance { east: shorter_turn(center.longitude, place.longitude), latitude: center.latitude }
  aim = direction_along(pull.to_arc)
  most = largest_turn(camera, options, place, pull)

  // The tilt goes with the spin that is really made, so the place keeps to the pointer's height
  // even while the spin falls behind.
  spin =
    shorter_turn(wanted_east(camera, options, place, aim, now), now.east).clamp(-most.x, most.x)
  tilt = stance_at(place, aim, now, now.east - spin).latitude - now.latitude
  turned(camera.view, options, vec2(spin, tilt.clamp(-most.y, most.y)))
}

// A spin hardly moves a place that is beside a pole, and a tilt hardly moves one at the far left or
// right. An exact grip would whirl or lurch there, so each allowance fades with its leverage.
fn largest_turn(camera: Camera, options: Options, place: Place, pull: Pull) -> Offset {
  pixels_from_axis = place.latitude.to_radians().cos() * camera.scale()
  spin_leverage = pixels_from_axis * drag.allowance_for(camera, options, 1.0)
  tilt_leverage = 2.0 * (1.0 - direction_along(pull.to_arc).x.powi(2))
  fade = vec2(min(spin_leverage.powi(2), 1.0), min(tilt_leverage, 1.0))
  (pull.roll().abs() + fade * pull.allowance).map(angle => angle.to_degrees())
}

// Returns how far east of the view's middle the place should be.
fn wanted_east(camera: Camera, options: Options, place: Place, aim: Vector, now: Stance) -> F64 {
  // The parallel passes the pointer's x twice, once on each side of the pole. If it doesn't reach
  // that far, both of these are its widest point.
  radius = space.direction_from_degrees<F64>(place.latitude).x
  depth = max((radius - aim.x) * (radius + aim.x), 0.0).sqrt()
  own_depth = if is_past_pole(now.east) { -depth } else { depth }
  own = stance_at(place, aim, now, aim.x.atan2(own_depth).to_degrees())
  other = stance_at(place, aim, now, aim.x.atan2(-own_depth).to_degrees())

  if other.is_within(options) and other.effort_from(now) < own.effort_from(now) {
    return other.east
  }

  if own.is_within(options) { return own.east }

  // A place that has rolled over the horizon isn't seen to be past the pole, so it may come around.
  if camera.to_screen(place) is :hidden { return aim.x.atan2(depth).to_degrees() }

  // The tilt has reached its limit, so the nearest that the place can get is the pointer's
  // meridian. But following that around a close pass by the pole, or across it, would be a flip.
  stop = space.direction_from_degrees<F64>(options.limit_latitude(own.latitude))
  from_axis = vec2(aim.z * stop.x - aim.y * stop.y, aim.x)
  if from_axis.length() < radius / 2.0 { return now.east }
  east = space.angle_of(from_axis).to_degrees()
  is_across = is_past_pole(east) != is_past_pole(now.east)
  if is_across and shorter_turn(now.east, east).abs() > 90.0 { now.east } else { east }
}

// Returns the stance that brings the place level with the pointer, when it's this far east.
fn stance_at(place: Place, aim: Vector, now: Stance, east: F64) -> Stance {
  direction = Place { ..place, longitude: east }.direction()
  latitude = (direction.z.atan2(direction.x) - aim.y.atan2(aim.z)).to_degrees()
  Stance { east, latitude: now.latitude + shorter_turn(now.latitude, latitude) }
}

fn is_past_pole(east: F64) -> Bool { east.abs() > 90.0 }

fn Stance.is_within(self, options: Options) -> Bool {
  options.min_latitude <= @latitude <= options.max_latitude
}

// A small spin counts for little, so that a place going around its parallel carries on past the
// widest point. A half turn counts for more than any tilt.
fn Stance.effort_from(self, now: Stance) -> F64 {
  shorter_turn(now.east, @east).powi(2) / 90.0 + (@latitude - now.latitude).abs()
}
