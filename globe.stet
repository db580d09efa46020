// Turns drags and pinches into views of a sphere, seen from outside or from within.
//
// Angles are in degrees, and the screen is measured in pixels from its top left corner. A time
// is a Duration since any fixed moment, such as when the program started.

pub module

part src/workings, src/for_proofs

import vectors { vec3 }
import ./src/bounds
import ./src/camera { Camera }
import ./src/flight { Flight }
import ./src/gesture { Gesture }
import ./src/lens
import ./src/limits { Limits }
import ./src/motion { Motion }
import ./src/options
import ./src/run { Run }
import ./src/sphere
import ./src/spin { Spin }
import ./src/wheel { Lag }

pub type Place = sphere.Place
pub type Latitude = sphere.Latitude
pub type Degrees = sphere.Degrees
pub type Point = camera.Point
pub type Coordinate = camera.Coordinate
pub type Viewport = camera.Viewport
pub type Extent = camera.Extent
pub type View = camera.View
pub type Zoom = camera.Zoom
pub type Sighting = camera.Sighting
pub type Lens = lens.Lens
pub type EyeDistance = lens.EyeDistance
pub type Options = options.Options
pub type Bounds = bounds.Bounds
pub type Gain = options.Gain
pub type Span = options.Span
pub type SpinRate = spin.SpinRate

// What a renderer needs to draw the view by itself. The three axes are unit vectors, with x toward
// latitude 0 and longitude 0, y toward longitude 90 east, and z toward the north pole.
pub data Frame {
  // Toward the right of the screen.
  right: [F64; 3],
  // Toward the top of the screen.
  up: [F64; 3],
  // From the sphere's center toward the place in the middle of the view.
  middle: [F64; 3],
  // The pixels per radian of the surface, in the middle of the view.
  scale: F64,
  // The radius of the sphere's outline in pixels. From within, it has none.
  rim: F64?,
}

pub type Globe {
  limits: Limits,
  camera: Camera,
  gesture: Gesture = Gesture(),
  motion: Motion? = none,
  // The place that a wheel has yet to bring back to the pointer.
  lag: Lag? = none,
  // Only `resize` keeps up a run of resizes, and only `interrupt` ends one.
  run: Run? = none,
}
  claim @limits.allows(@camera.view)
  claim @camera.lens == @limits.options.lens and @camera.is_mirrored == @limits.options.is_mirrored
  claim @camera.viewport == @limits.viewport

  // A hand and a motion never both steer.
  claim @motion is none or @gesture.is_idle()

  // A spin is always on the parallel of the view on screen, with its heading and its zoom.
  claim if @motion is some(motion) { motion.suits(@limits, @camera.view) }

  // Nothing but a spin steers during a run of resizes.
  claim if @run is not none {
    @gesture.is_idle() and (@motion is none or @motion is some(Motion { course: :spin(_), .. }))
  }

  // A wheel that carried on with its place after the picture had changed would turn back to it.
  claim every pub method except [zoom_at] { @lag is none or @camera.is_same(old @camera) }

  // A grip on a picture that has changed under it would pull the view back on the next move.
  claim every pub method except [pointer_move] {
    identical(@camera, old @camera) or @gesture.holds_nothing()
  }

// A view that the options don't allow becomes the nearest one that they do, here and in every
// other call that takes one. With bounds, that's first by its zoom, then by its latitude, and then
// by its longitude.
export fn Globe.new(
  viewport: Viewport,
  options: Options = Options {},
  view: View = View {},
) -> Globe {
  limits = Limits(options, viewport)
  Globe { limits, camera: Camera(options.lens, options.is_mirrored, viewport, limits.limit(view)) }
}

export fn Globe.options(self) -> Options { @limits.options }

// Returns the lowest zoom at which some view fits the bounds, or the minimum zoom if that's higher.
// It changes with the viewport. If it's above the maximum zoom, it's the only zoom.
export fn Globe.least_zoom(self) -> Zoom {
  claim @options().min_zoom <= result <= @view().zoom <= max(@options().max_zoom, result)
  claim if @options().bounds is none { result == @options().min_zoom }

  @limits.least_zoom
}

// The view's longitude and heading are from -180 up to 180.
export fn Globe.view(self) -> View {
  claim @limits.allows(result)
  claim if @options().bounds is none { @options().allows_ignoring_bounds(result) }
  claim if @options().north_up {
    result.heading == 0.0 and result.center.latitude.abs() <= 90.0
  }

  @camera.view
}

export fn Globe.frame(self) -> Frame {
  rotation = @camera.view.rotation()
  Frame {
    right: components(rotation.rotate(vec3(@camera.handedness(), 0.0, 0.0))),
    up: components(rotation.rotate(vec3(0.0, 1.0, 0.0))),
    middle: components(rotation.rotate(vec3(0.0, 0.0, 1.0))),
    scale: @camera.scale(),
    rim: @camera.rim(),
  }
}

// Returns where a place is drawn, or that it's hidden beyond the horizon.
export fn Globe.to_screen(self, place: Place) -> Sighting {
  claim (result is :hidden) == (@camera.seen(place).z < @camera.lens.horizon())

  // This one goes by the view and the options that a caller sees. The depth is a cosine, which the
  // prover can't tell.
  spec depth = @view().rotation().inverse().rotate(place.direction()).z
  claim if depth.abs() <= 2.0 { @options().lens.is_right_to_hide(depth, result is :hidden) }

  @camera.to_screen(place)
}

// Does the same for many places in one call, which is quicker from another language.
export fn Globe.all_to_screen(self, places: [Place]) -> List<Sighting> {
  claim result.size == places.size
  claim every i, place in places { identical(result[i], @to_screen(place)) }

  places.map(place => @to_screen(place))
}

// Returns the place that is drawn at a point, or none if the point is off the rim.
export fn Globe.place_at(self, point: Point) -> Place? {
  @camera.place_at(@camera.offset_of(point))
}

// Grabs the sphere, and stops it where it was last seen. The id tells pointers apart, and a mouse
// can use any number. One pointer drags and two pinch. Any others wait until one of those lifts.
export fn Globe.pointer_down(edit self, id: Int, point: Point, now: Duration) {
  claim identical(@view(), (old self).view()) and not @is_moving()
  claim @gesture.is_down(id) and @lag is none

  @interrupt()
  @lag = none
  @gesture.press(id, point, now)
}

// A pointer that isn't down is ignored, so it's fine to pass on every move of a mouse.
export fn Globe.pointer_move(edit self, id: Int, point: Point, now: Duration) {
  claim if not (old @gesture).is_down(id) { identical(self, old self) }

  if @gesture.move(@camera, @limits, id, point, now) is some(view) { @show(view) }
}

// If this was the last pointer and it was still moving, the sphere coasts.
export fn Globe.pointer_up(edit self, id: Int, now: Duration) {
  claim identical(@view(), (old self).view()) and not @gesture.is_down(id)
  claim if (old self).is_moving() { identical(self, old self) }

  if @gesture.throw(@camera, @limits, id, now) is some(coast) {
    @motion = Motion { course: :coast(coast), started: now }
  }

  @gesture.lift(id, now)
}

// Lifts a pointer without a coast, for when the system takes a touch away.
export fn Globe.pointer_cancel(edit self, id: Int, now: Duration) {
  claim identical(@view(), (old self).view()) and not @gesture.is_down(id)
  claim identical(@motion, old @motion) and identical(@limits, old @limits)

  @gesture.lift(id, now)
}

// Whether the view will change by itself, so that it's worth drawing another frame.
export fn Globe.is_moving(self) -> Bool { @motion is not none }

// Moves the view on to a time, and returns it. Call this before drawing each frame. Going back in
// time doesn't move the view back.
export fn Globe.advance(edit self, now: Duration) -> View {
  claim identical(result, @view())
  claim if not (old self).is_moving() { identical(self, old self) }

  // No time ends a spin, and it changes nothing but the longitude.
  claim if (old self).is_spinning() { @is_spinning() and result.is_panned_from((old self).view()) }
  claim if old @motion is some(Motion { course: :spin(spin), started, elapsed }) {
    now - started <= elapsed or result == spin.view_after(@limits, (now - started).float_seconds())
  }

  // A flight stays bound for a goal that the limits allow, and ends there.
  spec goal = (old self).bound_for()
  claim if (old self).is_flying() and @limits.allows(goal) { @bound_for() == goal }

  // The view depends on the time since the motion began, and not on the frames in between.
  claim identical(@limits, old @limits)
  claim if old @motion is some(was) {
    spec since = now - was.started
    if since <= was.elapsed {
      identical(self, old self)
    } else {
      identical(
        result,
        @limits.limit(was.course.view_after(@limits, was.course.seconds_run(since))),
      )
        and if was.course.is_over(since) {
          @motion is none
        } else {
          @motion is some(next) and identical(next, Motion { ..was, elapsed: since })
        }
    }
  }

  motion = @motion else return @view()
  elapsed = now - motion.started
  if elapsed <= motion.elapsed { return @view() }

  @show(motion.course.view_after(@limits, motion.course.seconds_run(elapsed)))
  @motion = if motion.course.is_over(elapsed) { none } else { Motion { ..motion, elapsed } }
  @view()
}

// Multiplies the zoom, as a wheel does. The place at the point stays there, unless the point is off
// the rim before or after. With north up, the view turns at most 15 degrees for each factor of 1.1.
// If that holds a zoom in back, further ones within 3 pixels bring its place back to the pointer.
// In a zoom out, a photograph's edge pushes the view inward, however far that is.
export fn Globe.zoom_at(edit self, point: Point, factor: F64) {
  require factor > 0.0, "the factor must be more than 0"

  claim not @is_moving()
  claim @view().zoom == @limits.limit_zoom((old self).view().zoom * factor)
  claim if @options().north_up and @options().bounds is none {
    wheel.is_steady((old self).view(), @view())
  }

  // A turn that is any longer is nothing but the push of a photograph's edge.
  claim if @options().north_up {
    wheel.is_steady((old self).view(), @view())
      or @view() == @limits.limit(View { ..(old self).view(), zoom: @view().zoom })
  }

  zoom = @limits.limit_zoom(@camera.view.zoom * factor)
  (view, lag) = wheel.zoomed(@camera, @limits, @lag, @camera.offset_of(point), zoom)
  @interrupt()
  @show(view)
  @lag = lag
  @gesture.regrip()
}

// Starts a flight along the shorter arc to a place, or around any gap in a photograph. It ends with
// the present zoom and heading, or those that the flight that it interrupts was bound for. Any
// pointers that are down lose their hold.
export fn Globe.fly_to(edit self, place: Place, now: Duration, duration: Span = 1.5s) {
  claim @bound_for() == @limits.limit(View { ..(old self).bound_for(), center: place })
  claim @limits.allows(@bound_for()) and @is_flying() == (duration > 0s)
  claim if old @motion is some(Motion { course: :flight(first), .. }) and duration > 0s {
    @motion is some(Motion { course: :flight(second), .. })
      and identical(second.to, @limits.limit(View { ..first.to, center: place }))
  }

  @fly_to_view(View { ..@bound_for(), center: place }, now, duration)
}

// Does the same, and changes the zoom and the heading on the way.
export fn Globe.fly_to_view(edit self, view: View, now: Duration, duration: Span = 1.5s) {
  claim duration == 0s or identical(@view(), (old self).view()) and @is_flying()
  claim @bound_for() == @limits.limit(view) and @limits.allows(@bound_for())
  claim identical(@limits, old @limits)
  claim if duration == 0s {
    @view() == @limits.limit(view) and not @is_moving()
  } else {
    @motion is some(Motion { course: :flight(flight), started, elapsed })
      and (started, elapsed) == (now, 0s)
      and identical(flight.to, @limits.limit(view))
      and flight.seconds == duration.float_seconds()
  }

  if duration == 0s { return @jump_to(view) }
  @take_over()
  flight = Flight(@camera, @limits, @limits.limit(view), duration.float_seconds())
  @motion = Motion { course: :flight(flight), started: now }
}

// Turns the view about the poles, from where it was last seen, until something ends that as it
// would a coast. Any pointers that are down lose their hold. A rate of 0 is the same as `stop`.
// At a photograph's side it turns back, and if the picture touches both, it stands still.
export fn Globe.spin(edit self, rate: SpinRate, now: Duration) {
  claim identical(@view(), (old self).view()) and @gesture.is_idle()
  claim identical(@limits, old @limits)
  claim if rate == 0.0 {
    not @is_moving()
  } else {
    @motion is some(Motion { course: :spin(spin), started, elapsed })
      and (started, elapsed) == (now, 0s)
      and identical(spin, Spin(@limits, @view(), rate))
      and spin.rate.abs() == rate.abs()
  }

  if rate == 0.0 { return @stop() }
  @take_over()
  @motion = Motion { course: :spin(Spin(@limits, @view(), rate)), started: now }
}

// Stops any movement where it was last seen. Any pointers that are down lose their hold, and a run
// of resizes goes on.
export fn Globe.stop(edit self) {
  claim identical(@view(), (old self).view()) and not @is_moving() and @gesture.is_idle()

  @gesture = Gesture()
  @motion = none
}

// Stops, and shows a view at once.
export fn Globe.jump_to(edit self, view: View) {
  claim @view() == @limits.limit(view) and not @is_moving() and @gesture.is_idle()
  claim if @limits.allows(view) { @view() == view }

  @take_over()
  @show(view)
}

// Passing the same size again changes nothing, so it's fine to call this on every frame. With
// bounds, a view that no longer fits is mended, and any movement carries on from there. At rest or
// in a spin, resizes in a row don't add up: each mends the view that the first one began with.
export fn Globe.resize(edit self, viewport: Viewport) {
  claim @camera.viewport == viewport
  claim if @options().bounds is none { identical(@view(), (old self).view()) }

  spec began = match old @run {
    some(:at_rest(first)) => first
    some(:in_spin(first)) => first.panned_to((old self).view())
    none => (old self).view()
  }

  claim if viewport == old @camera.viewport {
    identical(self, old self)
  } else {
    identical(@limits, Limits(@options(), viewport))
      and if @options().bounds is not none {
        @view() == @limits.limit(began)
          and if (old self).is_at_rest() {
            identical(@run, some(Run.at_rest(began))) and @is_at_rest()
          }
      }
  }

  claim identical(@options(), (old self).options()) and @is_moving() == (old self).is_moving()
  claim if @options().bounds is none { identical(@motion, old @motion) }
  claim if old @motion is some(was) { @motion is some(next) and next.carries_on(was) }

  if viewport == @camera.viewport { return }
  limits = Limits(@limits.options, viewport)
  if limits.options.bounds is none { return @reframe(limits, @camera.view, @motion) }

  // A photograph's edges move with the viewport.
  unmended = @view_to_mend()
  view = limits.limit(unmended)
  @run = @run_from(unmended)
  @reframe(limits, view, @motion.map(motion => motion.resumed(@limits, limits, view)))
}

// Different options end any movement, but pointers that are down carry on.
export fn Globe.set_options(edit self, options: Options) {
  claim @options() == options
  claim if options == old @limits.options {
    identical(self, old self)
  } else {
    @view() == @limits.limit((old self).view()) and not @is_moving()
  }

  if options == @limits.options { return }
  @interrupt()
  limits = Limits(options, @limits.viewport)
  @reframe(limits, limits.limit(@camera.view), motion: none)
}
