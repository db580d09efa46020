// A grabbed place, and the steps that keep it under the pointer while north is up.

import ./camera { Camera, View }
import ./catch_up { Pace }
import ./chart { Zone }
import ./drag { Pull }
import ./lens { Offset }
import ./limits { Limits }
import ./memory { Mark, Snapshot }
import ./rim_slip { RimSlip }
import ./route { Route }
import ./sphere { Place }
import ./stance { Branch }
import ./track { Track }
import ./upright

pub type Grip {
  pub readonly state: GripState,
  route: Route,
  // Only a drag has one. A pinch keeps a history of both its fingers instead.
  track: Track<Snapshot<GripState>>? = none,
}

// All that coming back has to put back. A place slips in its own way on a globe, on a chart and in
// a photograph, so a grip only ever uses one of the last three fields.
// It's replaced and never edited, which saves JavaScript from copying it into every mark.
pub data GripState {
  place: Place,
  rim_slip: RimSlip = RimSlip {},
  // The zone of a chart that the place waits in, while it can't follow the pointer.
  left_in_chart: Zone? = none,
  // If the photograph has sides, this lasts from when the place slips until it's held again.
  is_loose_in_photograph: Bool = false,
}

pub fn Grip.new(state: GripState, view: View, offset: Offset) -> Grip {
  start = Snapshot { view, state: stance.branch_of(view, state.place) }
  Grip { state, route: Route(Mark { offset, kept: start }) }
}

// Grabs the place at an offset, unless that's off the rim.
pub fn Grip.at(camera: Camera, offset: Offset) -> Grip? {
  Grip(GripState { place: try camera.place_at(offset) }, camera.view, offset)
}

// Does the same for a drag with one pointer.
pub fn Grip.for_drag(camera: Camera, offset: Offset) -> Grip? {
  var grip = try Grip.at(camera, offset)
  grip.track = Track(Mark { offset, kept: Snapshot { view: camera.view, state: grip.state } })
  grip
}

// Returns the view after a pointer has moved, while north is up. Each step may change the view that
// the one before it chose, so they go from the weakest to the strongest.
pub fn Grip.moved(edit self, camera: Camera, limits: Limits, pull: Pull) -> View {
  // 1. Follow the pointer. If it's coming back, the route may say which branch the place was on.
  guide = @route.returning(pull.to)
  followed = @followed(camera, limits, pull, guide?.branch)

  // 2. Keep in step with the way out. That outranks the grip, since a view that holds the place now
  // may be too far from the one that has to hold it later.
  guided = if guide is some(way) {
    @route.in_step(camera, limits, pull, followed, way)
  } else {
    followed
  }

  // 3. Slow down in a photograph. Both of those steps may use all of `max_gain`, which would be a
  // lurch there, so this has to come after them.
  slowed = @slowed(camera, limits, pull, guided)

  // 4. Undo a move that the pointer goes exactly back over. This is last because it has to arrive
  // at the earlier view. That's no jump, since the way out took as many pixels.
  view = @undone(camera, limits, pull, slowed)

  // Only now is it known whether the place is held, and what there is to remember.
  @settle(camera, pull, view)
  @remember(camera, limits, pull, view, is_returning: guide is not none)
  view
}

// Returns the view that this move calls for by itself.
fn Grip.followed(edit self, camera: Camera, limits: Limits, pull: Pull, branch: Branch?) -> View {
  left_in_chart = chart.left_in(camera, limits, @state.place, pull, @state.left_in_chart)
  if left_in_chart != @state.left_in_chart { @state = GripState { ..@state, left_in_chart } }
  if left_in_chart is some(zone) {
    return chart.waiting(camera, limits, @state.place, pull, zone)
  }

  if camera.is_on_sphere(pull.to) {
    return @state.rim_slip.held(camera, limits, @state.place, pull, branch)
  }

  (view, rim_slip) = @state.rim_slip.rolled(camera, limits, @state.place, pull)
  @state = GripState { ..@state, rim_slip }
  view
}

// Returns as much of the wanted view as a place that is loose in a photograph may catch up to.
fn Grip.slowed(edit self, camera: Camera, limits: Limits, pull: Pull, wanted: View) -> View {
  if limits.has_sides() and not @is_held(wanted, pull) { @set_loose(true) }
  if not @state.is_loose_in_photograph { return wanted }
  catch_up.in_photograph(camera, limits, pull, wanted)
}

// Returns the wanted view, or the nearest that can be the track's next when the pointer is there.
fn Grip.undone(edit self, camera: Camera, limits: Limits, pull: Pull, wanted: View) -> View {
  edit track = @track else return wanted
  next = track.rewind(pull.to) else return wanted

  // A place that is loose at either end of the step keeps to the slower pace all along it.
  if @state.is_loose_in_photograph or next.kept.state.is_loose_in_photograph {
    @set_loose(true)
    pace = Pace { gone: (pull.to - pull.from).length(), left: (next.offset - pull.to).length() }
    catch_up.going_back(camera, limits, wanted, next.kept.view, pace)
  } else {
    rest = Pull(camera, limits, pull.to, next.offset)
    upright.within(camera.view, wanted, limits, next.kept.view, rest)
  }
}

// Ends a slip if the view that a move ended on holds the place. A chart's ends in `followed`.
fn Grip.settle(edit self, camera: Camera, pull: Pull, view: View) {
  if @state.is_loose_in_photograph and @is_held(view, pull) { @set_loose(false) }
  if @state.rim_slip.is_catching_up and camera.is_on_sphere(pull.to) and @is_held(view, pull) {
    @state = GripState { ..@state, rim_slip: @state.rim_slip.caught_up(camera, pull.to) }
  }
}

fn Grip.is_held(self, view: View, pull: Pull) -> Bool {
  upright.is_held(view, @state.place, pull.to_arc)
}

fn Grip.set_loose(edit self, is_loose_in_photograph: Bool) {
  @state = GripState { ..@state, is_loose_in_photograph }
}

// Adds a move to both memories. One that came back to a mark of the track takes up the state that
// was kept there, so the track goes first.
fn Grip.remember(
  edit self,
  camera: Camera,
  limits: Limits,
  pull: Pull,
  view: View,
  is_returning: Bool,
) {
  if edit @track is some(track) {
    track.add(Mark { offset: pull.to, kept: Snapshot { view, state: @state } })
    @state = track.end().kept.state
  }

  is_in_reach = camera.is_on_sphere(pull.to)
    and @state.left_in_chart is none
    and stance.is_in_reach(view, limits, @state.place, pull.to_arc)
  @route.add(Mark { offset: pull.to, kept: @for_route(view) }, is_returning, not is_in_reach)
}

fn Grip.for_route(self, view: View) -> Snapshot<Branch> {
  Snapshot { view, state: @state.rim_slip.branch_of(view, @state.place) }
}

// Takes note that a pinch's history ended the last move otherwise than `moved` had it.
pub fn Grip.overrule(edit self, state: GripState, view: View) {
  @state = state
  @route.overrule(@for_route(view))
}

// Does the same when the history has only changed the view, which lets the place slip.
pub fn Grip.slip_to(edit self, limits: Limits, view: View) {
  @overrule(GripState { ..@state, is_loose_in_photograph: limits.has_sides() }, view)
}
