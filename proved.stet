// Rules that compare several calls. Each function makes the calls, and returns whether the rule
// held, so its claim proves the rule for any globe.

import ./globe { Globe, Place, Span, SpinRate, View, Viewport }
import ./src/sphere { wrapped }

// Drawing one more frame on the way makes no difference to a coast, a flight or a spin. So by
// repeating this, neither does the frame rate.
pub fn an_extra_frame_changes_nothing(earth: Globe, early: Duration, late: Duration) -> Bool {
  require early <= late

  claim result

  var smooth = copy earth, choppy = copy earth
  _ = smooth.advance(early)
  proof earth.a_motion_stays_over(early, late)
  smooth.advance(late) == choppy.advance(late) and smooth.is_moving() == choppy.is_moving()
}

// Going back in time doesn't move the view back.
pub fn an_earlier_time_changes_nothing(take earth: Globe, early: Duration, late: Duration) -> Bool {
  require early <= late

  claim result

  earth.advance(late) == earth.advance(early)
}

// When its time is up, a flight is at the nearest view that the options allow, and has stopped.
pub fn a_flight_arrives(
  take earth: Globe,
  to: View,
  start: Duration,
  duration: Span,
  now: Duration,
) -> Bool {
  require now - start >= duration

  claim result

  prove duration.float_seconds() <= (now - start).float_seconds()
  goal = earth.limit(to)
  earth.fly_to_view(to, start, duration)
  view = earth.advance(now)
  prove not earth.is_moving()
  prove earth.bound_for() == goal
  view == goal and not earth.is_moving()
}

// So is a flight to a place. Unless it interrupts another, it keeps the zoom and the heading that
// it began with.
pub fn a_flight_to_a_place_arrives(
  take earth: Globe,
  place: Place,
  start: Duration,
  duration: Span,
  now: Duration,
) -> Bool {
  require now - start >= duration and not earth.is_flying()

  claim result

  prove duration.float_seconds() <= (now - start).float_seconds()
  goal = earth.limit(View { ..earth.view(), center: place })
  earth.fly_to(place, start, duration)
  view = earth.advance(now)
  prove not earth.is_moving()
  prove earth.bound_for() == goal
  view == goal and not earth.is_moving()
}

// However far a flight has got, choosing another place loses neither its zoom nor its heading.
pub fn a_second_place_keeps_the_first_view(
  take earth: Globe,
  first: View,
  first_start: Duration,
  first_duration: Span,
  last_frame: Duration,
  place: Place,
  start: Duration,
  duration: Span,
  now: Duration,
) -> Bool {
  require now - start >= duration

  claim result

  prove duration.float_seconds() <= (now - start).float_seconds()
  goal = earth.limit(View { ..earth.limit(first), center: place })
  spec first_goal = earth.limit(first)
  earth.fly_to_view(first, first_start, first_duration)
  prove earth.bound_for() == first_goal
  _ = earth.advance(last_frame)
  prove earth.bound_for() == first_goal
  prove earth.limit(View { ..earth.bound_for(), center: place }) == goal
  earth.fly_to(place, start, duration)
  prove earth.bound_for() == goal
  spec second_goal = earth.bound_for()
  view = earth.advance(now)
  prove earth.bound_for() == second_goal
  prove not earth.is_moving()
  prove earth.bound_for() == goal
  prove view == goal
  view == goal and not earth.is_moving()
}

// Whatever came before, a spin is still going at any later time, and has changed nothing but the
// longitude. Without bounds, it has raised that by its rate for each second.
pub fn a_spin_keeps_its_rate(
  take earth: Globe,
  rate: SpinRate,
  start: Duration,
  now: Duration,
) -> Bool {
  require rate != 0.0 and now > start

  claim result

  first = earth.view()
  earth.spin(rate, start)
  prove now - start > 0s
  view = earth.advance(now)
  seconds = (now - start).float_seconds()
  prove identical(seconds - 0.0, seconds)
  longitude = wrapped(first.center.longitude + rate * seconds)
  earth.is_moving()
    and (view.center.latitude, view.heading, view.zoom)
      == (first.center.latitude, first.heading, first.zoom)
    and (earth.options().bounds is not none or view.center.longitude == longitude)
}

// Nothing that a caller does later can tell a rate of 0 from a stop.
pub fn a_spin_of_nothing_is_a_stop(earth: Globe, now: Duration) -> (Globe, Globe) {
  claim identical(result.0, result.1)

  var spun = copy earth, stopped = copy earth
  spun.spin(0.0, now)
  stopped.stop()
  (spun, stopped)
}

// At rest, one more resize on the way, with a frame after it, makes no difference to the next. So
// by repeating this, any run of resizes gives what a single one to the last size would.
// The same size again changes nothing, and the next rule is for a run that ends where it began.
pub fn an_extra_resize_changes_nothing(
  earth: Globe,
  extra: Viewport,
  now: Duration,
  last: Viewport,
) -> Bool {
  require earth.is_at_rest() and last != earth.viewport() and last != extra

  claim result

  var winding = copy earth, straight = copy earth
  winding.resize(extra)
  _ = winding.advance(now)
  winding.resize(last)
  straight.resize(last)
  winding.view() == straight.view() and winding.is_at_rest()
}

// Going to another size and back gives the view that there was, which needed no mending.
pub fn a_resize_back_undoes_it(take earth: Globe, other: Viewport, now: Duration) -> Bool {
  require earth.is_at_rest() and not earth.is_in_run()

  claim result

  (viewport, view) = (earth.viewport(), earth.view())
  mended = earth.limit(view)
  earth.resize(other)
  _ = earth.advance(now)
  earth.resize(viewport)
  earth.view() == view and mended == view
}
