// Says which views a globe may show, given its options and its viewport. Angles are in degrees.

import vectors { vec2 }
import ./bounds { Leeway }
import ./camera { View, Viewport, Zoom }
import ./lens { Offset }
import ./options { Options }
import ./sphere { Latitude, Place, wrapped }

pub type Limits {
  pub readonly options: Options,
  pub readonly viewport: Viewport,
  pub readonly least_zoom: Zoom,
}
  claim identical(@least_zoom, least_zoom_for(@options, @viewport))
  claim @least_zoom >= @options.min_zoom
  claim if @options.bounds is none { @least_zoom == @options.min_zoom }

pub fn Limits.new(options: Options, viewport: Viewport) -> Limits {
  claim identical(result.options, options) and identical(result.viewport, viewport)

  Limits { options, viewport, least_zoom: least_zoom_for(options, viewport) }
}

// Zooming in only shows a part of the same picture, so a bisection finds where views begin to fit.
// Some view always does at the highest zoom that there is.
fn least_zoom_for(options: Options, viewport: Viewport) -> Zoom {
  claim result >= options.min_zoom
  claim if options.bounds is none { result == options.min_zoom }

  bounds = options.bounds else return options.min_zoom
  if bounds.has_room(reach_of(viewport, options.min_zoom)) { return options.min_zoom }
  var low: F64 = options.min_zoom, high = 1e9
  for _ in 0..64 {
    middle = (low * high).sqrt()
    if bounds.has_room(reach_of(viewport, middle)) { high = middle } else { low = middle }
  }

  max(high, options.min_zoom)
}

// Returns how far a rectilinear view goes to each side, and up or down. A viewport with no width or
// no height is just its middle.
fn reach_of(viewport: Viewport, zoom: F64) -> Offset {
  if viewport.width == 0.0 or viewport.height == 0.0 { return vec2(0.0, 0.0) }
  vec2(max(viewport.width, 1.0), max(viewport.height, 1.0)) / (2.0 * zoom * viewport.half_side())
}

pub spec fn Limits.allows(self, view: View) -> Bool {
  if @options.bounds is none {
    @options.allows_ignoring_bounds(view)
  } else {
    (lowest, highest) = @latitudes(view.zoom)
    @least_zoom <= view.zoom <= max(@options.max_zoom, @least_zoom)
      and view.heading == 0.0
      and lowest <= view.center.latitude <= highest
      and -180.0 <= view.center.longitude < 180.0
      and if @leeway(view.center.latitude, view.zoom) is some(leeway) {
        leeway.has(view.center.longitude)
      }
  }
}

// Whether a view has north up and an allowed zoom, so that a pan and a tilt can make it allowed.
pub spec fn Limits.can_turn(self, view: View) -> Bool {
  @options.north_up
    and view.heading == 0.0
    and @least_zoom <= view.zoom <= max(@options.max_zoom, @least_zoom)
}

// Mends a view that isn't allowed: first its zoom, then its latitude, and then its longitude.
pub fn Limits.limit(self, view: View) -> View {
  claim @allows(result)
  claim if @allows(view) { result == view }
  claim if @options.bounds is none { identical(result, limit_without_bounds(@options, view)) }

  if @options.bounds is none { return limit_without_bounds(@options, view) }
  zoom = @limit_zoom(view.zoom)
  latitude = @limit_latitude(view.center.latitude, zoom)
  longitude = if @leeway(latitude, zoom) is some(leeway) {
    leeway.nearest(view.center.longitude)
  } else {
    wrapped(view.center.longitude)
  }

  View { center: Place { latitude, longitude }, zoom }
}

fn limit_without_bounds(options: Options, view: View) -> View {
  proved require options.bounds is none

  claim options.allows_ignoring_bounds(result)
  claim if options.allows_ignoring_bounds(view) { result == view }

  (latitude, heading) = if options.north_up {
    (view.center.latitude.clamp(options.min_latitude, options.max_latitude), 0.0)
  } else {
    (view.center.latitude, wrapped(view.heading))
  }

  View {
    center: Place { latitude, longitude: wrapped(view.center.longitude) },
    heading,
    zoom: view.zoom.clamp(options.min_zoom, options.max_zoom),
  }
}

// A least zoom that is above the maximum is the only zoom.
pub fn Limits.limit_zoom(self, zoom: F64) -> Zoom {
  zoom.clamp(@least_zoom, max(@options.max_zoom, @least_zoom))
}

pub fn Limits.limit_latitude(self, latitude: F64, zoom: Zoom) -> Latitude {
  (lowest, highest) = @latitudes(zoom)
  latitude.clamp(lowest, highest)
}

// Returns the lowest and the highest latitude of a view with north up.
pub fn Limits.latitudes(self, zoom: Zoom) -> (Latitude, Latitude) {
  claim result.0 <= result.1

  bounds = @options.bounds else return (@options.min_latitude, @options.max_latitude)
  (lowest, highest) = bounds.latitudes(reach_of(@viewport, zoom))

  // At the least zoom the two meet, and rounding may take them past each other.
  top: Latitude = highest.clamp(-90.0, 90.0)
  (lowest.clamp(-90.0, top), top)
}

pub fn Limits.has_sides(self) -> Bool { @options.bounds is some(bounds) and bounds.has_sides() }

// Returns the longitude of a view's middle after a pan, which stops at a photograph's sides.
pub fn Limits.panned(self, center: Place, zoom: Zoom, pan: F64) -> F64 {
  if @leeway(center.latitude, zoom) is some(leeway) {
    leeway.panned(center.longitude, pan)
  } else {
    wrapped(center.longitude + pan)
  }
}

// Returns none if any longitude is allowed.
pub fn Limits.leeway(self, latitude: F64, zoom: Zoom) -> Leeway? {
  (try @options.bounds).leeway(reach_of(@viewport, zoom), latitude)
}
