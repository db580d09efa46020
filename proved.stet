// Rules that compare several calls. Each function makes the calls, and returns whether the rule
// held, so its claim proves the rule for any globe.

import ./globe { Globe, Place, Span, View }

// Drawing one more frame on the way makes no difference to a coast or a flight. So by repeating
// this, neither does the frame rate.
pub fn an_extra_frame_changes_nothing(earth: Globe, early: Duration, late: Duration) -> Bool {
  require early <= late

  claim result

  var smooth = copy earth, choppy = copy earth
  _ = smooth.advance(early)
  proof earth.a_motion_stays_over(early, late)
  smooth.advance(late) == choppy.advance(late) and smooth.is_moving() == choppy.is_moving()
}

// Going back in time doesn't move the view back.
pub fn an_earlier_time_changes_nothing(take earth: Globe, early: Duration, late: Duration) -> Bool {
  require early <= late

  claim result

  earth.advance(late) == earth.advance(early)
}

// When its time is up, a flight is at the nearest view that the options allow, and has stopped.
pub fn a_flight_arrives(
  take earth: Globe,
  to: View,
  start: Duration,
  duration: Span,
  now: Duration,
) -> Bool {
  require now - start >= duration

  claim result

  prove duration.float_seconds() <= (now - start).float_seconds()
  goal = earth.limit(to)
  earth.fly_to_view(to, start, duration)
  view = earth.advance(now)
  prove not earth.is_moving()
  prove view == goal
  view == goal and not earth.is_moving()
}

// So is a flight to a place. Unless it interrupts another, it keeps the zoom and the heading that
// it began with.
pub fn a_flight_to_a_place_arrives(
  take earth: Globe,
  place: Place,
  start: Duration,
  duration: Span,
  now: Duration,
) -> Bool {
  require now - start >= duration and not earth.is_flying()

  claim result

  prove duration.float_seconds() <= (now - start).float_seconds()
  goal = earth.limit(View { ..earth.view(), center: place })
  earth.fly_to(place, start, duration)
  view = earth.advance(now)
  prove not earth.is_moving()
  prove view == goal
  view == goal and not earth.is_moving()
}

// However far a flight has got, choosing another place loses neither its zoom nor its heading.
pub fn a_second_place_keeps_the_first_view(
  take earth: Globe,
  first: View,
  first_start: Duration,
  first_duration: Span,
  last_frame: Duration,
  place: Place,
  start: Duration,
  duration: Span,
  now: Duration,
) -> Bool {
  require now - start >= duration

  claim result

  prove duration.float_seconds() <= (now - start).float_seconds()
  goal = earth.limit(View { ..earth.limit(first), center: place })
  earth.fly_to_view(first, first_start, first_duration)
  _ = earth.advance(last_frame)
  earth.fly_to(place, start, duration)
  view = earth.advance(now)
  prove not earth.is_moving()
  prove view == goal
  view == goal and not earth.is_moving()
}
