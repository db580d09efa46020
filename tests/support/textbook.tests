// Draws a place by spherical trigonometry and each lens's own formula. It takes only the package's
// types, and none of its code, so that a slip there can't change both.

import globe { Lens, Options, Place, Point, View, Viewport }
import math { pi }

// Where a place is from another: the radians to it, and the compass bearing to set off on.
pub data Course { angle: F64, bearing: F64 }

pub fn course(from: Place, to: Place) -> Course {
  (a, b) = (from.latitude.to_radians(), to.latitude.to_radians())
  apart = (to.longitude - from.longitude).to_radians()
  east = b.cos() * apart.sin()
  north = a.cos() * b.sin() - a.sin() * b.cos() * apart.cos()
  depth = a.sin() * b.sin() + a.cos() * b.cos() * apart.cos()
  Course { angle: east.hypot(north).atan2(depth), bearing: east.atan2(north) }
}

// Returns the place that a course leads to.
pub fn destination(from: Place, way: Course) -> Place {
  a = from.latitude.to_radians()
  (north, east) = (way.angle.sin() * way.bearing.cos(), way.angle.sin() * way.bearing.sin())
  outward = a.cos() * way.angle.cos() - a.sin() * north
  height = a.sin() * way.angle.cos() + a.cos() * north
  Place {
    latitude: height.atan2(outward.hypot(east)).to_degrees(),
    longitude: from.longitude + east.atan2(outward).to_degrees(),
  }
}

// Returns the radians from the middle of the view to the horizon.
pub fn horizon(lens: Lens) -> F64 {
  match lens {
    :orthographic | :rectilinear => pi / 2.0
    :perspective(distance) => ((distance - 1.0) * (distance + 1.0)).sqrt().atan()
    :stereographic => pi
  }
}

// Returns the pixels from the middle at which a place is drawn, if it's this many radians away.
pub fn radius(lens: Lens, viewport: Viewport, zoom: F64, angle: F64) -> F64 {
  part = match lens {
    :orthographic => angle.sin()
    :perspective(distance) => angle.sin() / (distance - angle.cos()) * horizon(lens).tan()
    :rectilinear => angle.tan()
    :stereographic => (angle / 2.0).tan()
  }

  part * zoom * min(viewport.width, viewport.height) / 2.0
}

// Returns 1 if east is to the right when north is up, and otherwise -1.
pub fn east_side(options: Options) -> F64 {
  from_within = if options.lens is :rectilinear | :stereographic { -1.0 } else { 1.0 }
  if options.is_mirrored { -from_within } else { from_within }
}

// Returns where a place is drawn, or none if it's beyond the horizon.
pub fn drawn(options: Options, viewport: Viewport, view: View, place: Place) -> Point? {
  way = course(view.center, place)
  if way.angle > horizon(options.lens) { return none }
  pixels = radius(options.lens, viewport, view.zoom, way.angle)
  from_up = way.bearing - view.heading.to_radians()
  Point {
    x: viewport.width / 2.0 + pixels * from_up.sin() * east_side(options),
    y: viewport.height / 2.0 - pixels * from_up.cos(),
  }
}
