// Zooms about a point, as a wheel does. Angles here are in degrees.
//
// With north up, holding the place there can take a long turn for a small zoom. So the turn is
// limited, and what a zoom in loses by that is made up by the next ones.

import ./camera { Camera, View, Zoom }
import ./drag { Pull }
import ./grip { Grip }
import ./lens { Offset }
import ./limits { Limits }
import ./sphere { Place, shorter_turn }
import ./stance
import ./upright

// With north up, each zoom by this factor, in or out, may turn the view this far.
const notch = 1.1
const turn_per_notch = 15.0

// In pixels, how far the pointer may wander and still be zooming in on the same place.
const same_point = 3.0

// A place that isn't under the pointer yet, and where the zoom in that was held back was aimed.
pub data Lag { place: Place, offset: Offset }

// Returns the view after a zoom, and any place that the next zoom in is to carry on with.
pub fn zoomed(
  camera: Camera,
  limits: Limits,
  earlier: Lag?,
  offset: Offset,
  zoom: Zoom,
) -> (View, Lag?) {
  claim result.0.zoom == zoom
  claim if limits.options.north_up
      and limits.allows(camera.view)
      and limits.limit_zoom(zoom) == zoom {
    identical(result.0, View { ..camera.view, zoom })
      or limits.allows(result.0) and is_steady(camera.view, result.0)
  }

  unturned = camera.showing(View { ..camera.view, zoom })
  if not limits.options.north_up {
    var held = if unturned.is_on_sphere(offset) { Grip.at(camera, offset) } else { none }
    return (drag.zoomed(camera, limits, edit held, offset, offset, zoom), none)
  }

  is_out = zoom < camera.view.zoom
  goes_on = not is_out and earlier is some(was) and (offset - was.offset).length() <= same_point
  lag = if goes_on { earlier } else { none }
  if not unturned.is_on_sphere(offset) { return (unturned.view, lag) }
  place = (lag?.place else camera.place_at(offset)) else return (unturned.view, none)

  // Zooming in on a place that is past the pole soon puts it out of reach on that branch.
  pull = Pull(unturned, limits, offset * (zoom / camera.view.zoom), offset)
  must_come_around = goes_on and stance.must_come_around(unturned.view, limits, place, pull.to_arc)
  branch = if must_come_around { some(stance.Branch.near) } else { none }
  wanted = upright.holding(unturned, limits, place, pull, branch)
  view = held_back(unturned.view, wanted, limits, largest_turn(camera.view.zoom, zoom))

  if is_out { return (view, none) }
  if view != wanted { return (view, lag else Lag { place, offset }) }
  (view, if upright.is_held(view, place, pull.to_arc) { none } else { lag })
}

// Whether a view with north up has turned at most 15 degrees for each factor of 1.1 in its zoom.
pub spec fn is_steady(from: View, to: View) -> Bool {
  to.center == from.center
    or angle_between(from.center, to.center) <= 15.0 * (to.zoom / from.zoom).ln().abs() / 1.1.ln()
}

fn largest_turn(from: Zoom, to: Zoom) -> F64 {
  turn_per_notch * (to / from).ln().abs() / notch.ln()
}

// Returns the angle of the one rotation between the views of two places, with north up.
fn angle_between(from: Place, to: Place) -> F64 {
  pan = shorter_turn(from.longitude, to.longitude).to_radians() / 2.0
  tilt = (to.latitude - from.latitude).to_radians() / 2.0
  2.0 * pan.sin().hypot(pan.cos() * tilt.sin()).atan2(pan.cos() * tilt.cos()).to_degrees()
}

// Returns the view that has turned as far toward another as an angle allows. A photograph's edge
// may push it further than that. Then this returns it unturned, to be mended when it's shown.
fn held_back(from: View, wanted: View, limits: Limits, angle: F64) -> View {
  claim identical(result, from) or angle_between(from.center, result.center) <= angle
  claim identical(result.zoom, from.zoom) or identical(result, wanted)
  claim if limits.can_turn(from) and limits.allows(wanted) {
    identical(result, from) or limits.allows(result)
  }

  if angle_between(from.center, wanted.center) <= angle { return wanted }

  // The angle grows with the share of the pan and the tilt, so a bisection finds that share.
  turn = upright.turn_between(limits, from, wanted)
  var low = 0.0, high = 1.0, furthest = from
  for _ in 0..53 {
    middle = (low + high) / 2.0
    view = upright.turned(from, limits, turn * middle)
    if angle_between(from.center, view.center) <= angle {
      low = middle
      furthest = view
    } else {
      high = middle
    }
  }

  furthest
}
