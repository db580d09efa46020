// Follows two fingers.
//
// The place between them is dragged along, and the zoom follows their spread. That is all that
// north up leaves room for. A free sphere also twists, and is then corrected for its curvature, so
// that each finger keeps its own place. Fingers that go back over their way undo it.

import vectors { vec3 }
import extra/space
import ./camera { Camera, Rotation, View, Zoom, direction_along, view_of }
import ./catch_up
import ./drag
import ./grip { Grip, GripState }
import ./history { History, Rewind }
import ./lens { Offset }
import ./limits { Limits }
import ./memory { Snapshot }
import ./rim
import ./sphere { Place, Vector }
import ./stance
import ./upright

pub data Fingers { first: Offset, second: Offset }

fn Fingers.middle(self) -> Offset { (@first + @second) / 2.0 }

// Fingers that meet count as a pixel apart, so that they can still zoom when they part.
fn Fingers.spread(self) -> F64 { max((@second - @first).length(), 1.0) }

fn Fingers.aims(self, camera: Camera) -> (Vector, Vector) {
  (direction_along(rim.arc_at(camera, @first)), direction_along(rim.arc_at(camera, @second)))
}

fn Fingers.places(self, camera: Camera) -> (Place, Place)? {
  (try camera.place_at(@first), try camera.place_at(@second))
}

fn Fingers.hold(self, camera: Camera, ends: (Place, Place)) -> Bool {
  is_under(camera, ends.0, @first) and is_under(camera, ends.1, @second)
}

fn is_under(camera: Camera, place: Place, offset: Offset) -> Bool {
  upright.is_held(camera.view, place, rim.arc_at(camera, offset))
}

// Toward the edge of a wide view from within, zooming hardly changes the angle between two fingers,
// and further out it works backward. Holding on there would send the zoom racing, or the wrong way.
// So a 1% zoom has to narrow the angle by at least this many percent.
const least_response = 0.25

// Returns the percent by which a 1% zoom narrows the fingers' angle, or none if that's too little.
fn Fingers.response(self, camera: Camera) -> F64? {
  // Drawing the fingers in toward the middle is the same as zooming, and has no limit.
  nudge = 1e-5
  closer = Fingers { first: @first * (1.0 - nudge), second: @second * (1.0 - nudge) }
  response = (span_of(camera, self) / span_of(camera, closer)).ln() / nudge
  if response.is_finite() and response >= least_response { response } else { none }
}

// Returns the places under the fingers, if both can be held.
fn Fingers.grab(self, camera: Camera) -> (Place, Place)? {
  if @response(camera) is none { none } else { @places(camera) }
}

// Coming back puts back the whole state, so anything that a move may change belongs in there.
pub type Pinch { state: PinchState, middle: Grip?, history: History<PinchSnapshot> }

data PinchState {
  // Fingers report their moves one at a time, so moving together spreads and narrows them by turns.
  // Zooming by each move's ratio would creep away from a zoom limit.
  zoom_per_pixel: F64,
  // Once these are grabbed they're kept, even while they can't be held.
  ends: (Place, Place)?,
  // Lasts from when they can't be held until they're under the fingers again.
  is_catching_up: Bool = false,
}

type PinchSnapshot = Snapshot<(PinchState, GripState?)>

fn snapshot_of(view: View, state: PinchState, middle: Grip?) -> PinchSnapshot {
  Snapshot { view, state: (state, middle?.state) }
}

pub fn Pinch.new(camera: Camera, fingers: Fingers) -> Pinch {
  zoom_per_pixel = camera.view.zoom / fingers.spread()
  state = PinchState { zoom_per_pixel, ends: fingers.grab(camera) }
  middle = Grip.at(camera, fingers.middle())
  Pinch { state, middle, history: History(fingers, snapshot_of(camera.view, state, middle)) }
}

// Follows the fingers, and then lets the history overrule that if they're going back.
pub fn Pinch.move(edit self, camera: Camera, limits: Limits, from: Fingers, to: Fingers) -> View {
  var view = @followed(camera, limits, from, to)
  if @history.move(to) is some(back) {
    if back.pace.left == 0.0 {
      view = back.kept.view
      @put_back(back.kept, to)
    } else if not @leads_back(camera.showing(view), limits, to, back) {
      view = if limits.options.north_up {
        @paced_upright(camera, limits, view, back)
      } else {
        @paced_freely(camera, limits, view, to, back)
      }
    }
  }

  @history.add(snapshot_of(view, @state, @middle))
  view
}

fn Pinch.put_back(edit self, earlier: PinchSnapshot, fingers: Fingers) {
  (state, middle) = earlier.state
  @state = state

  // A grip that is still there keeps its route.
  if middle is some(held) and edit @middle is some(grip) {
    grip.overrule(held, earlier.view)
  } else {
    @middle = middle.map(held => Grip(held, earlier.view, fingers.middle()))
  }
}

// Whether a view has the same grip as an earlier one, so that it will come back to that by itself.
fn Pinch.leads_back(
  self,
  now: Camera,
  limits: Limits,
  fingers: Fingers,
  back: Rewind<PinchSnapshot>,
) -> Bool {
  then = now.showing(back.kept.view)
  if not limits.options.north_up {
    return @state.ends is some(ends) and fingers.hold(now, ends) and back.fingers.hold(then, ends)
  }

  place = @middle?.state.place else return false
  is_under(now, place, fingers.middle())
    and is_under(then, place, back.fingers.middle())
    and stance.branch_of(now.view, place) == stance.branch_of(then.view, place)
}

// Returns the wanted view, or the nearest that can be an earlier one when the fingers are back.
fn Pinch.paced_upright(
  edit self,
  camera: Camera,
  limits: Limits,
  wanted: View,
  back: Rewind<PinchSnapshot>,
) -> View {
  // A grip may use `max_gain` too, as it does in a drag, except where that would be a lurch.
  is_gentle = @middle is none or limits.has_sides()
  extra_gain = if is_gentle { 0.0 } else { drag.allowance_for(camera, limits, camera.scale()) }
  view = catch_up.going_back(camera, limits, wanted, back.kept.view, back.pace, extra_gain)
  if view != wanted and edit @middle is some(grip) { grip.slip_to(limits, view) }
  view
}

// Does the same on a free sphere.
fn Pinch.paced_freely(
  edit self,
  camera: Camera,
  limits: Limits,
  wanted: View,
  fingers: Fingers,
  back: Rewind<PinchSnapshot>,
) -> View {
  goal = camera.showing(back.kept.view)
  whole = Correction.between(goal.view, wanted)
  before = Correction.between(goal.view, camera.view).pixels(goal)
  (pixels, most) = (whole.pixels(goal), back.pace.most_apart(before))
  if pixels <= most { return wanted }

  part = whole.part(goal, most / pixels)
  view = view_of(goal.view.rotation().times(part.turn), part.zoom)
  @state.is_catching_up = true
  @go_on_from(camera.showing(view), limits, fingers)
  view
}

// Returns the view that follows a move, whichever way the fingers came.
fn Pinch.followed(edit self, camera: Camera, limits: Limits, from: Fingers, to: Fingers) -> View {
  // A pinch that began off the rim only takes hold well inside it. If it caught the very edge of a
  // globe that was growing under it, it would wrench that edge around.
  if @middle is none and camera.is_well_inside(from.middle()) {
    @middle = Grip.at(camera, from.middle())
  }

  zoom = limits.limit_zoom(@state.zoom_per_pixel * to.spread())
  zoomed = drag.zoomed(camera, limits, edit @middle, from.middle(), to.middle(), zoom)
  if limits.options.north_up { return zoomed }

  if @state.ends is none
      and camera.is_well_inside(from.first)
      and camera.is_well_inside(from.second) {
    @state.ends = from.grab(camera)
  }

  rough = camera.showing(twisted(camera.showing(zoomed), from, to))
  ends = @state.ends else return rough.view
  exact = holding_both(rough, limits, ends, to) else {
    @state.is_catching_up = true
    return rough.view
  }

  // Each finger carries the pinch half as far as it moves itself.
  travel = (to.first - from.first).length() + (to.second - from.second).length()
  (pixels, gentle) = (exact.pixels(rough), catch_up.gain * travel / 2.0)
  @state.is_catching_up = @state.is_catching_up and pixels > gentle
  wanted = if @state.is_catching_up { exact.part(rough, gentle / pixels) } else { exact }

  // Holding on near the rim can take any amount of turn and zoom, so the gain limits both.
  turn = drag.at_most(wanted.turn, drag.allowance_for(camera, limits, travel))
  most = (limits.options.max_gain * travel / min(from.spread(), to.spread())).exp()
  view = view_of(rough.view.rotation().times(turn), wanted.zoom.clamp(zoom / most, zoom * most))
  @go_on_from(camera.showing(view), limits, to)
  view
}

// Takes a view that has been corrected as the one that these fingers stand for.
fn Pinch.go_on_from(edit self, camera: Camera, limits: Limits, fingers: Fingers) {
  // Fingers that have gone beyond a zoom limit have to come back before the zoom leaves it.
  if camera.view.zoom != limits.limit_zoom(@state.zoom_per_pixel * fingers.spread()) {
    @state.zoom_per_pixel = camera.view.zoom / fingers.spread()
  }

  @middle = Grip.at(camera, fingers.middle())
}

// Returns the view after it has turned about the fingers' middle as far as they have.
fn twisted(camera: Camera, from: Fingers, to: Fingers) -> View {
  if min(from.spread(), to.spread()) <= 1.0 { return camera.view }
  angle = space.signed_angle_between(to.second - to.first, from.second - from.first)
  pivot = if camera.is_on_sphere(to.middle()) {
    direction_along(rim.arc_at(camera, to.middle()))
  } else {
    vec3(0.0, 0.0, 1.0)
  }

  turn = space.Quat.from_rotation_vector(pivot * angle)
  view_of(camera.view.rotation().times(turn), camera.view.zoom)
}

data Correction { turn: Rotation, zoom: Zoom }

fn Correction.between(from: View, to: View) -> Correction {
  Correction { turn: from.rotation().inverse().times(to.rotation()), zoom: to.zoom }
}

// Returns how far this moves the picture. A twist or a zoom counts at the viewport's nearer edge.
// So does a roll in a wide view, whose edge moves much further than its middle.
fn Correction.pixels(self, camera: Camera) -> F64 {
  turn = @turn.to_rotation_vector()
  at_edge = turn.z.hypot((@zoom / camera.view.zoom).ln()) * camera.half_side()
  at_edge.hypot(turn.xy().length() * max(camera.scale(), camera.half_side()))
}

fn Correction.part(self, camera: Camera, share: F64) -> Correction {
  (from, to) = (camera.view.zoom, @zoom)
  Correction {
    turn: space.Quat.from_rotation_vector(@turn.to_rotation_vector() * share),
    // Rounding mustn't take this past a limit that one of the two is on.
    zoom: (from * (to / from).pow(share)).clamp(min(from, to), max(from, to)),
  }
}

// Returns what puts each place under its finger. At a zoom limit, they miss by the same angle.
fn holding_both(
  camera: Camera,
  limits: Limits,
  ends: (Place, Place),
  fingers: Fingers,
) -> Correction? {
  (first, second) = (camera.seen(ends.0), camera.seen(ends.1))
  zoom = try zoom_to_span(camera, limits, fingers, space.angle_between(first, second))
  zoomed = camera.showing(View { ..camera.view, zoom })
  if fingers.places(zoomed) is none { return none }

  (first_aim, second_aim) = fingers.aims(zoomed)
  pivot = try (first + second).normalize()
  swing = try space.Quat.rotation_between(first_aim + second_aim, pivot)
  (chord, wanted) = (swing.rotate(second_aim - first_aim), second - first)
  twist = chord.cross(wanted).dot(pivot).atan2(chord.dot(wanted))
  Correction { turn: space.Quat.from_rotation_vector(pivot * twist).times(swing), zoom }
}

// Finds the zoom at which the fingers are an angle apart, by Newton's method on the logarithms.
fn zoom_to_span(camera: Camera, limits: Limits, fingers: Fingers, angle: F64) -> Zoom? {
  if angle == 0.0 { return none }
  var zoom = camera.view.zoom
  for _ in 0..30 {
    zoomed = camera.showing(View { ..camera.view, zoom })
    step = (span_of(zoomed, fingers) / angle).ln() / try fingers.response(zoomed)
    next = limits.limit_zoom(zoom * step.clamp(-0.5, 0.5).exp())
    if (next / zoom).is_near(1.0, 1e-10) { return next }
    zoom = next
  }

  none
}

fn span_of(camera: Camera, fingers: Fingers) -> F64 {
  (first, second) = fingers.aims(camera)
  space.angle_between(first, second)
}
