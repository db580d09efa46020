// Follows a pointer while north is held up. That leaves two ways to move: a pan, which changes the
// view's longitude, and a tilt, which changes its latitude. Angles here are in degrees.
//
// A pan carries the held place around its parallel, and a tilt doesn't move it sideways. So the
// pointer's x alone says where on that parallel the place must be, and then its y gives the tilt.

import vectors { vec2, vec3 }
import extra/space
import ./camera { Camera, View, Zoom, direction_along }
import ./drag { Pace, Pull }
import ./lens { Lens, Offset }
import ./limits { Limits }
import ./sphere { Place, Vector, shorter_turn, wrapped }

// Far more than rounding can add to an angle or a direction, and far less than can be seen.
pub const rounding = 1e-9

// Along a photograph's side, the view tilts at most this many times as fast as the hand.
const slide_gain = 3.0

// A parallel passes the pointer's x twice. Its near branch is in front of the pole, and its far
// branch is past it.
pub type Branch = near | far

// A way to view the held place.
data Stance {
  // How far east of the view's middle the place is. Beyond 90 either way, it's past the pole.
  east: F64,
  // The view's latitude, which may be outside the limits, or even over a pole.
  latitude: F64,
}

// Returns a view after a pan (x) and a tilt (y). The tilt stops at the limits, and the pan at a
// photograph's sides.
pub fn turned(view: View, limits: Limits, turn: Offset) -> View {
  claim limits.latitudes(view.zoom).0 <= result.center.latitude <= limits.latitudes(view.zoom).1
  claim if limits.can_turn(view) { limits.allows(result) }
  claim result.heading == view.heading and result.zoom == view.zoom

  latitude = limits.limit_latitude(view.center.latitude + turn.y, view.zoom)
  longitude = limits.panned(Place { ..view.center, latitude }, view.zoom, turn.x)
  View { ..view, center: Place { latitude, longitude } }
}

// Returns the pan and the tilt from one view to another. The pan is the shorter one, unless that
// crosses the gap between a photograph's sides.
pub fn turn_between(limits: Limits, from: View, to: View) -> Offset {
  pan = if limits.leeway(to.center.latitude, to.zoom) is some(leeway) {
    leeway.position(to.center.longitude) - leeway.position(from.center.longitude)
  } else {
    shorter_turn(from.center.longitude, to.center.longitude)
  }

  vec2(pan, to.center.latitude - from.center.latitude)
}

// Returns how many pixels a small pan and tilt move the picture. Toward a pole, a pan is less of
// a roll and more of a twist.
pub fn pixels_for(camera: Camera, turn: Offset) -> F64 {
  pan = space.direction_from_degrees<F64>(camera.view.center.latitude) * turn.x.to_radians()
  camera.pixels_for(vec3(turn.y.to_radians(), pan.x, pan.y))
}

// Returns as much of the turn from the present view to another as stays within a pull's reach of a
// third. Any view can be reached by panning either way, so this stops at the edge that it comes
// to.
pub fn within(now: View, wanted: View, limits: Limits, anchor: View, pull: Pull) -> View {
  most = pull.roll().map(angle => (angle.abs() + pull.allowance).to_degrees())
  direct = turn_between(limits, anchor, wanted)
  is_pan_free = direct.x.abs() <= most.x
  turn = if is_pan_free {
    direct
  } else {
    turn_between(limits, anchor, now) + turn_between(limits, now, wanted)
  }

  turned(wanted, limits, turn.max(-most).min(most) - turn)
}

// Returns the view that has turned from a camera's toward another by at most some pixels.
pub fn toward(camera: Camera, limits: Limits, wanted: View, most: F64) -> View {
  turn = turn_between(limits, camera.view, wanted)
  pixels = pixels_for(camera, turn)
  if pixels <= most { wanted } else { turned(camera.view, limits, turn * (most / pixels)) }
}

// Returns the wanted view, or the nearest that lets a move back keep pace with an earlier one.
pub fn paced(
  camera: Camera,
  limits: Limits,
  wanted: View,
  earlier: View,
  pace: Pace,
  gain: F64,
) -> View {
  goal = camera.showing(View { ..earlier, zoom: wanted.zoom })
  before = turn_between(limits, goal.view, View { ..camera.view, zoom: wanted.zoom })
  toward(goal, limits, wanted, pace.most_apart(pixels_for(goal, before), gain))
}

// Returns the pan and the tilt that just roll the sphere along with the pointer.
pub fn rolling(pull: Pull) -> Offset { -pull.roll().map(angle => angle.to_degrees()) }

pub fn branch_of(view: View, place: Place) -> Branch { branch_at(stance_in(view, place).east) }

// Whether a place is exactly where a pointer aims.
pub fn is_held(view: View, place: Place, arc: Offset) -> Bool {
  (view.rotation().rotate(direction_along(arc)) - place.direction()).length() < rounding
}

// Whether the limits let a place be where a pointer aims, on the branch that it's on.
pub fn is_in_reach(view: View, limits: Limits, place: Place, arc: Offset) -> Bool {
  (now, aim) = (stance_in(view, place), direction_along(arc))
  aim.x.abs() <= radius_of(place) + rounding
    and stance_on(limits.options.lens, branch_at(now.east), place, aim, now).fits(limits, view, now)
}

// Whether a place can only be where a pointer aims by coming around to the near branch.
// That doesn't count if it takes more than a quarter turn, which would be a flip.
pub fn must_come_around(view: View, limits: Limits, place: Place, arc: Offset) -> Bool {
  now = stance_in(view, place)
  near = stance_on(limits.options.lens, :near, place, direction_along(arc), now)
  not is_in_reach(view, limits, place, arc)
    and near.fits(limits, view, now)
    and shorter_turn(now.east, near.east).abs() <= 90.0
}

// If a view is waiting at a latitude limit, returns how much further it would have to tilt to bring
// a place level with the pointer.
pub fn overshoot(view: View, limits: Limits, place: Place, arc: Offset) -> F64 {
  (level, latitude) = (level_in(view, limits.options.lens, place, arc), view.center.latitude)
  if limits.limit_latitude(level, view.zoom) == latitude { level - latitude } else { 0.0 }
}

// Returns the view that has a place under the pointer, or that comes as near as the limits allow.
// Unless a branch is given, the place may go around the pole.
pub fn holding(camera: Camera, limits: Limits, place: Place, pull: Pull, branch: Branch?) -> View {
  claim result.zoom == camera.view.zoom
  claim if limits.can_turn(camera.view) { limits.allows(result) }

  now = stance_in(camera.view, place)
  aim = direction_along(pull.to_arc)
  most = largest_turn(camera, limits, place, pull)

  // The tilt goes with the pan that is really made, so the place keeps to the pointer's height
  // even while the pan falls behind.
  east = wanted_east(camera, limits, place, aim, now, branch)
  pan = shorter_turn(east, now.east).clamp(-most.x, most.x)
  tilt = stance_at(limits.options.lens, place, aim, now, now.east - pan).latitude - now.latitude
  view = turned(camera.view, limits, vec2(pan, tilt.clamp(-most.y, most.y)))
  if limits.options.bounds is none { return view }

  // A side may be in the way of the hold itself, or push a view that's on its way there too hard.
  level = stance_at(limits.options.lens, place, aim, now, east).latitude
  wanted = Stance { east, latitude: limits.limit_latitude(level, view.zoom) }
  is_clear = wanted.fits(limits, camera.view, now)
    and turn_between(limits, camera.view, view).x.abs() <= most.x + rounding
  if is_clear { view } else { sliding(camera.view, limits, place, pull, pan, most) }
}

// Returns the view that tilts toward a latitude, and pans a place as near to the pointer as it can
// get from there.
pub fn waiting(camera: Camera, limits: Limits, place: Place, pull: Pull, latitude: F64) -> View {
  (now, stop) = (stance_in(camera.view, place), limits.limit_latitude(latitude, camera.view.zoom))
  east = nearest_east(place, direction_along(pull.to_arc), now, stop)
  most = largest_turn(camera, limits, place, pull)
  turn = vec2(shorter_turn(east, now.east), latitude - now.latitude)
  turned(camera.view, limits, turn.max(-most).min(most))
}

// Returns the tilt that `holding` would hold a place with, or none if that goes over a pole.
pub fn tilt_to_hold(camera: Camera, limits: Limits, place: Place, arc: Offset) -> F64? {
  (now, aim) = (stance_in(camera.view, place), direction_along(arc))
  stance = wanted_stance(camera, limits, place, aim, now, none)
  if stance.latitude.abs() <= 90.0 + rounding { stance.latitude - now.latitude } else { none }
}

// Returns the view that keeps a place level with the pointer, when a photograph's side stops a
// pan. The side slants, so a tilt changes the pan that's left, and that changes the tilt that's
// needed.
fn sliding(from: View, limits: Limits, place: Place, pull: Pull, pan: F64, most: Offset) -> View {
  claim result.zoom == from.zoom
  claim if limits.can_turn(from) { limits.allows(result) }

  lens = limits.options.lens
  start = turned(from, limits, vec2(pan, 0.0))
  most_pan = max(most.x, turn_between(limits, from, start).x.abs())

  // Where it slants steeply, that would run away. So this only tilts as this move itself calls for,
  // or as its zoom makes room for at the top or the bottom, and at most a few times as far.
  level = level_in(start, lens, place, pull.to_arc)
  way = (level - start.center.latitude).sign()
  called_for = level - level_in(from, lens, place, pull.from_arc)
  room = limits.limit_latitude(level, from.zoom) - limits.limit_latitude(level, pull.from_zoom)
  tilt = way * min(slide_gain * (max(called_for * way, 0.0) + max(room * way, 0.0)), most.y)

  var low = 0.0, high = 1.0, furthest = start
  for _ in 0..53 {
    middle = (low + high) / 2.0
    view = turned(from, limits, vec2(pan, tilt * middle))
    is_short = (level_in(view, lens, place, pull.to_arc) - view.center.latitude) * tilt >= 0.0
    if is_short and turn_between(limits, from, view).x.abs() <= most_pan {
      low = middle
      furthest = view
    } else {
      high = middle
    }
  }

  furthest
}

// Returns the latitude that would bring a place level with where a pointer aims, with no pan.
fn level_in(view: View, lens: Lens, place: Place, arc: Offset) -> F64 {
  now = stance_in(view, place)
  stance_at(lens, place, direction_along(arc), now, now.east).latitude
}

// A pan hardly moves a place that is beside a pole, and a tilt hardly moves one at the far left or
// right. An exact grip would whirl or lurch there, so each allowance fades with its leverage.
fn largest_turn(camera: Camera, limits: Limits, place: Place, pull: Pull) -> Offset {
  pixels_from_axis = place.latitude.to_radians().cos() * camera.scale()
  pan_leverage = pixels_from_axis * drag.allowance_for(camera, limits, 1.0)
  tilt_leverage = 2.0 * (1.0 - direction_along(pull.to_arc).x.powi(2))
  fade = vec2(min(pan_leverage.powi(2), 1.0), min(tilt_leverage, 1.0))
  (pull.roll().abs() + fade * pull.allowance).map(angle => angle.to_degrees())
}

// Returns the stance that holds the place on the branch that it should be on.
fn wanted_stance(
  camera: Camera,
  limits: Limits,
  place: Place,
  aim: Vector,
  now: Stance,
  branch: Branch?,
) -> Stance {
  near = stance_on(limits.options.lens, :near, place, aim, now)
  far = stance_on(limits.options.lens, :far, place, aim, now)
  (own, other) = if (branch else branch_at(now.east)) == :far { (far, near) } else { (near, far) }
  is_easier = other.effort_from(now, place) < own.effort_from(now, place)
  if branch is none and is_easier and other.fits(limits, camera.view, now) { other } else { own }
}

// Returns how far east of the view's middle the place should be.
fn wanted_east(
  camera: Camera,
  limits: Limits,
  place: Place,
  aim: Vector,
  now: Stance,
  branch: Branch?,
) -> F64 {
  wanted = wanted_stance(camera, limits, place, aim, now, branch)
  if wanted.is_within(limits, camera.view.zoom) { return wanted.east }

  // A place that has rolled over the horizon isn't seen to be past the pole, so it may come around.
  if branch is none and camera.to_screen(place) is :hidden {
    return stance_on(limits.options.lens, :near, place, aim, now).east
  }

  nearest_east(place, aim, now, limits.limit_latitude(wanted.latitude, camera.view.zoom))
}

// When the tilt has to stop at a latitude, the nearest that a place can get is the pointer's
// meridian. But following that around a close pass by the pole, or across it, would be a flip.
fn nearest_east(place: Place, aim: Vector, now: Stance, latitude: F64) -> F64 {
  stop = space.direction_from_degrees<F64>(latitude)
  from_axis = vec2(aim.z * stop.x - aim.y * stop.y, aim.x)
  if from_axis.length() < radius_of(place) / 2.0 { return now.east }
  east = space.angle_of(from_axis).to_degrees()
  is_across = branch_at(east) != branch_at(now.east)
  if is_across and shorter_turn(now.east, east).abs() > 90.0 { now.east } else { east }
}

// Returns the stance that holds the place on one branch. If its parallel doesn't reach the
// pointer's x, both branches give the widest point.
fn stance_on(lens: Lens, branch: Branch, place: Place, aim: Vector, now: Stance) -> Stance {
  radius = radius_of(place)
  depth = max((radius - aim.x) * (radius + aim.x), 0.0).sqrt()
  east = aim.x.atan2(if branch == :far { -depth } else { depth }).to_degrees()
  stance_at(lens, place, aim, now, east)
}

// Returns the radius of a place's parallel.
fn radius_of(place: Place) -> F64 { space.direction_from_degrees<F64>(place.latitude).x }

// Returns the stance that brings the place level with the pointer, when it's this far east.
fn stance_at(lens: Lens, place: Place, aim: Vector, now: Stance, east: F64) -> Stance {
  direction = Place { ..place, longitude: east }.direction()
  if lens is :stereographic {
    return Stance { east, latitude: now.latitude + tilt_on_chart(direction, aim, now.latitude) }
  }

  // Any other lens aims within a quarter turn of the middle, so this can't wrap around. Taking the
  // shorter turn could tilt the view against the pointer.
  Stance { east, latitude: (direction.z.atan2(direction.x) - aim.y.atan2(aim.z)).to_degrees() }
}

// A chart shows the whole sphere, so a tilt either way could bring a place level with the pointer.
// This takes the one that carries it across the screen toward the pointer. The shorter one may lead
// behind the viewer, and would send a view that is waiting at one pole to the other.
fn tilt_on_chart(direction: Vector, aim: Vector, latitude: F64) -> F64 {
  height = wrapped(direction.z.atan2(direction.x).to_degrees() - latitude)
  tilt = height - aim.y.atan2(aim.z).to_degrees()
  if tilt.abs() <= 180.0 { return tilt }

  // One is above the middle and the other below. A tilt turns the picture about the two points a
  // quarter turn to the left and right, so beyond those it carries a place the opposite way.
  around = space.direction_from_degrees<F64>(height) * direction.x.hypot(direction.z)
  seen = vec3(direction.y, around.y, around.x)
  crossing = seen * aim.y.abs() + aim * seen.y.abs()
  is_beyond = crossing.x.abs() >= aim.y.abs() + seen.y.abs() + crossing.z
  if is_beyond { wrapped(tilt) } else { tilt }
}

fn stance_in(view: View, place: Place) -> Stance {
  Stance {
    east: shorter_turn(view.center.longitude, place.longitude),
    latitude: view.center.latitude,
  }
}

// A place that's out of reach waits at the widest point. That's the near branch, however it's
// rounded.
fn branch_at(east: F64) -> Branch {
  if east.abs() > 90.0 + rounding { :far } else { :near }
}

// Whether the latitude is within its limits.
fn Stance.is_within(self, limits: Limits, zoom: Zoom) -> Bool {
  (lowest, highest) = limits.latitudes(zoom)
  lowest - rounding <= @latitude <= highest + rounding
}

// Whether a view can also pan here from its own stance, without passing a photograph's side.
fn Stance.fits(self, limits: Limits, view: View, now: Stance) -> Bool {
  if not @is_within(limits, view.zoom) { return false }
  leeway = limits.leeway(@latitude, view.zoom) else return true
  position = leeway.position(view.center.longitude) + shorter_turn(@east, now.east)
  position.abs() <= leeway.each_way + rounding
}

// A small pan counts for little, so that a place going around its parallel carries on past the
// widest point. A half turn counts for more than any tilt between the two branches. That tilt
// shrinks with the parallel, so the pan's weight does too.
fn Stance.effort_from(self, now: Stance, place: Place) -> F64 {
  weight = min(2.0 * radius_of(place), 1.0) / 90.0
  weight * shorter_turn(now.east, @east).powi(2) + (@latitude - now.latitude).abs()
}
