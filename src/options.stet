// What the caller chooses. limits.stet keeps the view to those choices.

import ./bounds { Bounds }
import ./camera { View, Zoom }
import ./lens { Lens }
import ./sphere { Latitude }

pub type Gain = F64 where 1.0 <= it <= 1e6, "must be from 1 to 1e6"

pub type Span = Duration where it >= 0s, "can't be negative"

pub data Options {
  lens: Lens = :orthographic,
  // Swaps left and right. From within, east is to the left, as on a star chart, so set this for a
  // panorama whose longitudes grow to the right.
  is_mirrored: Bool = false,
  // Holds the heading at 0. Otherwise the sphere turns freely, like a ball.
  north_up: Bool = true,
  min_zoom: Zoom = 0.5,
  max_zoom: Zoom = 1000.0,
  // These two limit the middle of the view, and only while north is up.
  min_latitude: Latitude = -90.0,
  max_latitude: Latitude = 90.0,
  // How many times faster than a drag in the middle of a whole globe the sphere may turn, to keep a
  // place under the pointer. A higher gain holds on nearer to the poles, but can whirl there.
  max_gain: Gain = 12.0,
  // How long a coast takes to lose 63% of its speed. At 0s, the sphere stops when it's let go.
  coast_time: Span = 325ms,
  // The edges of a photograph, which the whole picture stays inside.
  bounds: Bounds? = none,
}
  where min_zoom <= max_zoom,
    min_latitude <= max_latitude,
    bounds is none or lens is :rectilinear and north_up,
    "bounds need the rectilinear lens, and north up",
    bounds is none or min_latitude == -90.0 and max_latitude == 90.0,
    "bounds need latitude limits of -90 and 90"

// Bounds depend on the viewport, so `Limits.allows` has the whole rule.
pub spec fn Options.allows_ignoring_bounds(self, view: View) -> Bool {
  @min_zoom <= view.zoom <= @max_zoom
    and -180.0 <= view.center.longitude < 180.0
    and -180.0 <= view.heading < 180.0
    and (not @north_up
      or view.heading == 0.0 and @min_latitude <= view.center.latitude <= @max_latitude)
}
