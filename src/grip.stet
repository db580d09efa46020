// A grabbed place, and what a drag with north up has to remember to bring it back to the pointer.

import vectors { vec2 }
import ./camera { Camera, View }
import ./catch_up { Pace }
import ./chart { Zone }
import ./drag { Pull }
import ./lens { Offset }
import ./limits { Limits }
import ./memory { Mark, Snapshot }
import ./route { Route }
import ./sphere { Place }
import ./stance { Branch }
import ./track { Track }
import ./upright

pub type Grip {
  pub readonly place: Place,
  route: Route,
  // Only a drag has one. A pinch keeps a history of both its fingers instead.
  track: Track<Snapshot<Slip>>? = none,
  slip: Slip = Slip {},
}

// What is left over from leaving the rim, or the place's reach.
pub data Slip {
  // Off the rim, the degrees of tilt that a latitude limit has refused. The pointer has to take
  // them back before the view leaves the limit, or the view would be out of step at the rim.
  overshoot: F64 = 0.0,
  // The branch that the place was on when the pointer left the rim, until it's held again.
  left_on: Branch? = none,
  // Lasts until the place is held well inside the rim, since holding it at the rim can be a lurch.
  is_catching_up: Bool = false,
  // On a chart, the zone that the place waits in while it can't follow the pointer.
  left_in: Zone? = none,
  // In a photograph with sides, lasts from when the place slips until it's held again.
  is_easing: Bool = false,
}

// All of a grip that a pinch has to put back.
pub data GripState { place: Place, slip: Slip = Slip {} }

pub fn Grip.new(state: GripState, view: View, offset: Offset) -> Grip {
  start = Mark { offset, kept: Snapshot { view, state: stance.branch_of(view, state.place) } }
  Grip { place: state.place, route: Route(start), slip: state.slip }
}

// Grabs the place at an offset, unless that's off the rim.
pub fn Grip.at(camera: Camera, offset: Offset) -> Grip? {
  Grip(GripState { place: try camera.place_at(offset) }, camera.view, offset)
}

// Does the same for a drag with one pointer.
pub fn Grip.for_drag(camera: Camera, offset: Offset) -> Grip? {
  start = Mark { offset, kept: Snapshot { view: camera.view, state: Slip {} } }
  Grip { ..try Grip.at(camera, offset), track: Track(start) }
}

pub fn Grip.state(self) -> GripState { GripState { place: @place, slip: @slip } }

// Takes note that the last move ended otherwise than `moved` had it.
pub fn Grip.overrule(edit self, state: GripState, view: View) {
  @place = state.place
  @slip = state.slip
  @route.overrule(Snapshot {
    view,
    state: state.slip.left_on else stance.branch_of(view, state.place),
  })
}

// Takes note that it ended on another view, which has let the place slip.
pub fn Grip.slip_to(edit self, limits: Limits, view: View) {
  @overrule(
    GripState { place: @place, slip: Slip { ..@slip, is_easing: limits.has_sides() } },
    view,
  )
}

// Returns the view after a pointer has moved, while north is up.
pub fn Grip.moved(edit self, camera: Camera, limits: Limits, pull: Pull) -> View {
  back = @route.returning(pull.to)
  is_on_sphere = camera.is_on_sphere(pull.to)
  @slip.left_in = chart.left_in(camera, limits, @place, pull, @slip.left_in)
  var view = if @slip.left_in is some(zone) {
    chart.waiting(camera, limits, @place, pull, zone)
  } else if is_on_sphere {
    @held(camera, limits, pull, if back is some(way) { way.branch } else { none })
  } else {
    @rolled(camera, limits, pull)
  }

  if back is some(way) { view = @route.in_step(camera, limits, pull, view, way) }
  if limits.has_sides() and not upright.is_held(view, @place, pull.to_arc) {
    @slip.is_easing = true
  }

  if @slip.is_easing { view = catch_up.in_photograph(camera, limits, pull, view) }

  // The track has the last word. That's no jump, since the way out took as many pixels.
  if edit @track is some(track) and track.rewind(pull.to) is some(next) {
    if next.kept.state.is_easing { @slip.is_easing = true }
    view = if @slip.is_easing {
      pace = Pace { gone: (pull.to - pull.from).length(), left: (next.offset - pull.to).length() }
      catch_up.going_back(camera, limits, view, next.kept.view, pace)
    } else {
      rest = Pull(camera, limits, pull.to, next.offset)
      upright.within(camera.view, view, limits, next.kept.view, rest)
    }
  }

  if @slip.is_easing {
    @slip.is_easing = not upright.is_held(view, @place, pull.to_arc)
  }

  if @slip.is_catching_up and is_on_sphere and upright.is_held(view, @place, pull.to_arc) {
    @slip.left_on = none
    @slip.is_catching_up = not camera.is_well_inside(pull.to)
  }

  if edit @track is some(track) {
    track.add(Mark { offset: pull.to, kept: Snapshot { view, state: @slip } })
    @slip = track.end().kept.state
  }

  branch = @slip.left_on else stance.branch_of(view, @place)
  is_in_reach =
    is_on_sphere and @slip.left_in is none and stance.is_in_reach(view, limits, @place, pull.to_arc)
  @route.add(
    Mark { offset: pull.to, kept: Snapshot { view, state: branch } },
    back is not none,
    not is_in_reach,
  )
  view
}

fn Grip.rolled(edit self, camera: Camera, limits: Limits, pull: Pull) -> View {
  view = camera.view
  if camera.is_on_sphere(pull.from) {
    @slip.overshoot = upright.overshoot(view, limits, @place, pull.from_arc)
    @slip.left_on = @slip.left_on else stance.branch_of(view, @place)
    @slip.is_catching_up = true
  }

  // Retracing may have taken the view off its limit, and going back there would be a jump.
  pulled = limits.limit_latitude(view.center.latitude + @slip.overshoot, view.zoom)
  if (pulled - view.center.latitude).abs() > sphere.rounding { @slip.overshoot = 0.0 }

  turn = upright.rolling(pull) + vec2(0.0, @slip.overshoot)
  latitude = view.center.latitude + turn.y
  @slip.overshoot = latitude - limits.limit_latitude(latitude, view.zoom)
  upright.turned(view, limits, turn)
}

fn Grip.held(self, camera: Camera, limits: Limits, pull: Pull, branch: Branch?) -> View {
  // Rolling carries a place past the pole, but the hand didn't take it around. One that left on the
  // far branch comes back there too, but is then free to come around, since it may not fit there.
  is_bound = @slip.left_on is some(:near) or not camera.is_on_sphere(pull.from)
  by_default = if is_bound { @slip.left_on } else { none }
  view = upright.holding(camera, limits, @place, pull, branch else by_default)
  if @slip.is_catching_up { catch_up.after_rim(camera, limits, pull, view) } else { view }
}
