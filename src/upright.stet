// Follows a pointer while north is held up. That leaves two ways to move: a pan, which changes the
// view's longitude, and a tilt, which changes its latitude. Angles here are in degrees.
//
// stance.stet says which views hold a place, and this chooses one and turns toward it. What is
// special to a star chart is in chart.stet, and to a photograph in sides.stet.

import vectors { vec2, vec3 }
import extra/space
import ./camera { Camera, View, direction_along }
import ./drag { Pull }
import ./lens { Offset }
import ./limits { Limits }
import ./sides
import ./sphere { Place, Vector, rounding, shorter_turn }
import ./stance { Branch, Stance, branch_at, nearest_east, stance_at, stance_in, stance_on }

// Returns a view after a pan (x) and a tilt (y). The tilt stops at the limits, and the pan at a
// photograph's sides.
pub fn turned(view: View, limits: Limits, turn: Offset) -> View {
  claim limits.latitudes(view.zoom).0 <= result.center.latitude <= limits.latitudes(view.zoom).1
  claim if limits.can_turn(view) { limits.allows(result) }
  claim result.heading == view.heading and result.zoom == view.zoom

  latitude = limits.limit_latitude(view.center.latitude + turn.y, view.zoom)
  longitude = limits.panned(Place { ..view.center, latitude }, view.zoom, turn.x)
  View { ..view, center: Place { latitude, longitude } }
}

// Returns the pan and the tilt from one view to another. The pan is the shorter one, unless that
// crosses the gap between a photograph's sides.
pub fn turn_between(limits: Limits, from: View, to: View) -> Offset {
  pan = if limits.leeway(to.center.latitude, to.zoom) is some(leeway) {
    leeway.position(to.center.longitude) - leeway.position(from.center.longitude)
  } else {
    shorter_turn(from.center.longitude, to.center.longitude)
  }

  vec2(pan, to.center.latitude - from.center.latitude)
}

// Returns how many pixels a small pan and tilt move the picture. Toward a pole, a pan is less of
// a roll and more of a twist.
pub fn pixels_for(camera: Camera, turn: Offset) -> F64 {
  pan = space.direction_from_degrees<F64>(camera.view.center.latitude) * turn.x.to_radians()
  camera.pixels_for(vec3(turn.y.to_radians(), pan.x, pan.y))
}

// Returns as much of the turn from the present view to another as stays within a pull's reach of a
// third. Any view can be reached by panning either way, so this stops at the edge that it comes
// to.
pub fn within(now: View, wanted: View, limits: Limits, anchor: View, pull: Pull) -> View {
  most = pull.roll().map(angle => (angle.abs() + pull.allowance).to_degrees())
  direct = turn_between(limits, anchor, wanted)
  is_pan_free = direct.x.abs() <= most.x
  turn = if is_pan_free {
    direct
  } else {
    turn_between(limits, anchor, now) + turn_between(limits, now, wanted)
  }

  turned(wanted, limits, turn.max(-most).min(most) - turn)
}

// Returns the pan and the tilt that just roll the sphere along with the pointer.
pub fn rolling(pull: Pull) -> Offset { -pull.roll().map(angle => angle.to_degrees()) }

// Whether a place is exactly where a pointer aims.
pub fn is_held(view: View, place: Place, arc: Offset) -> Bool {
  (view.rotation().rotate(direction_along(arc)) - place.direction()).length() < rounding
}

// Returns the view that has a place under the pointer, or that comes as near as the limits allow.
// Unless a branch is given, the place may go around the pole.
pub fn holding(camera: Camera, limits: Limits, place: Place, pull: Pull, branch: Branch?) -> View {
  claim result.zoom == camera.view.zoom
  claim if limits.can_turn(camera.view) { limits.allows(result) }

  now = stance_in(camera.view, place)
  aim = direction_along(pull.to_arc)
  most = largest_turn(camera, limits, place, pull)

  // The tilt goes with the pan that is really made, so the place keeps to the pointer's height
  // even while the pan falls behind.
  east = wanted_east(camera, limits, place, aim, now, branch)
  pan = shorter_turn(east, now.east).clamp(-most.x, most.x)
  tilt = stance_at(limits.options.lens, place, aim, now, now.east - pan).latitude - now.latitude
  view = turned(camera.view, limits, vec2(pan, tilt.clamp(-most.y, most.y)))
  if limits.options.bounds is none { return view }

  // A photograph's side may be in the way of the hold, or push a view that's on its way too hard.
  level = stance_at(limits.options.lens, place, aim, now, east).latitude
  wanted = Stance { east, latitude: limits.limit_latitude(level, view.zoom) }
  is_clear = wanted.fits(limits, camera.view, now)
    and turn_between(limits, camera.view, view).x.abs() <= most.x + rounding
  if is_clear { view } else { sides.sliding(camera.view, limits, place, pull, pan, most) }
}

// A pan hardly moves a place that is beside a pole, and a tilt hardly moves one at the far left or
// right. An exact grip would whirl or lurch there, so each allowance fades with its leverage.
pub fn largest_turn(camera: Camera, limits: Limits, place: Place, pull: Pull) -> Offset {
  pixels_from_axis = place.latitude.to_radians().cos() * camera.scale()
  pan_leverage = pixels_from_axis * drag.allowance_for(camera, limits, 1.0)
  tilt_leverage = 2.0 * (1.0 - direction_along(pull.to_arc).x.powi(2))
  fade = vec2(min(pan_leverage.powi(2), 1.0), min(tilt_leverage, 1.0))
  (pull.roll().abs() + fade * pull.allowance).map(angle => angle.to_degrees())
}

// Returns the stance that holds the place on the branch that it should be on.
pub fn wanted_stance(
  camera: Camera,
  limits: Limits,
  place: Place,
  aim: Vector,
  now: Stance,
  branch: Branch?,
) -> Stance {
  near = stance_on(limits.options.lens, :near, place, aim, now)
  far = stance_on(limits.options.lens, :far, place, aim, now)
  (own, other) = if (branch else branch_at(now.east)) == :far { (far, near) } else { (near, far) }
  is_easier = other.effort_from(now, place) < own.effort_from(now, place)
  if branch is none and is_easier and other.fits(limits, camera.view, now) { other } else { own }
}

// Returns how far east of the view's middle the place should be.
fn wanted_east(
  camera: Camera,
  limits: Limits,
  place: Place,
  aim: Vector,
  now: Stance,
  branch: Branch?,
) -> F64 {
  wanted = wanted_stance(camera, limits, place, aim, now, branch)
  if wanted.is_within(limits, camera.view.zoom) { return wanted.east }

  // A place that has rolled over the horizon isn't seen to be past the pole, so it may come around.
  if branch is none and camera.to_screen(place) is :hidden {
    return stance_on(limits.options.lens, :near, place, aim, now).east
  }

  nearest_east(place, aim, now, limits.limit_latitude(wanted.latitude, camera.view.zoom))
}
