// Converts between points on the screen and places on the sphere, for one view.

import vectors { vec2, vec3 }
import extra/space
import ./lens { Lens, Offset }
import ./sphere { Degrees, Place, Vector, place_toward }

pub type Rotation = space.Quat<F64>

// These three ranges are far beyond any screen's. They keep the arithmetic finite.
pub type Coordinate = F64 where -1e30 <= it <= 1e30, "must be from -1e30 to 1e30 pixels"
pub type Extent = F64 where 0.0 <= it <= 1e6, "must be from 0 to 1e6 pixels"
pub type Zoom = F64 where 1e-3 <= it <= 1e9, "must be from 0.001 to 1e9"

// In pixels from the viewport's top left corner, with y downward.
pub data Point { x: Coordinate, y: Coordinate }

pub data Viewport { width: Extent, height: Extent }

// A viewport that has collapsed, as a hidden one does, counts as one pixel across.
internal fn Viewport.half_side(self) -> F64 { max(min(@width, @height), 1.0) / 2.0 }

pub data View {
  // The place in the middle of the viewport.
  center: Place = Place { latitude: 0.0, longitude: 0.0 },
  // The compass bearing that points up the screen, in degrees. At 90, east is up.
  heading: Degrees = 0.0,
  // At 1, the viewport's shorter side holds a whole globe, 90 degrees of a rectilinear view or 180
  // of a stereographic one. At 2, everything is twice as large.
  zoom: Zoom = 1.0,
}

// Whether two views differ in nothing but their longitude.
pub spec fn View.is_panned_from(self, other: View) -> Bool {
  @center.latitude == other.center.latitude and @heading == other.heading and @zoom == other.zoom
}

// Returns this view, with another's longitude.
pub fn View.panned_to(self, other: View) -> View {
  View { ..self, center: Place { ..@center, longitude: other.center.longitude } }
}

// Where a place is drawn. A visible place may still be outside the viewport.
pub type Sighting = visible(Point) | hidden

// Returns the rotation from the viewer's directions to the sphere's.
pub fn View.rotation(self) -> Rotation {
  pan = sphere.wrapped(@center.longitude) + 90.0
  tilt = 90.0 - @center.latitude
  twist = -sphere.wrapped(@heading)
  space.Quat.from_euler(:zxz, pan.to_radians(), tilt.to_radians(), twist.to_radians())
}

pub fn view_of(rotation: Rotation, zoom: Zoom) -> View {
  // At a pole the longitude is only rounding noise, but the heading is measured from that
  // longitude's meridian, so the two together are still right.
  center = place_toward(rotation.rotate(vec3(0.0, 0.0, 1.0)))
  View { center, heading: center.bearing_of(rotation.rotate(vec3(0.0, 1.0, 0.0))), zoom }
}

// An Offset is in pixels from the middle of the viewport, with y upward, and x toward the side
// that is east when north is up. So only this type's conversions need to know about mirroring.
pub type Camera {
  pub readonly lens: Lens,
  pub readonly viewport: Viewport,
  pub readonly view: View,
  pub readonly is_mirrored: Bool,
  to_viewer: Rotation,
}
  claim identical(@to_viewer, @view.rotation().inverse())

pub fn Camera.new(lens: Lens, is_mirrored: Bool, viewport: Viewport, view: View) -> Camera {
  Camera { lens, viewport, view, is_mirrored, to_viewer: view.rotation().inverse() }
}

pub fn Camera.showing(self, view: View) -> Camera { Camera(@lens, @is_mirrored, @viewport, view) }

// Whether two cameras show the same picture.
pub fn Camera.is_same(self, other: Camera) -> Bool {
  (@lens, @is_mirrored, @viewport, @view)
    == (other.lens, other.is_mirrored, other.viewport, other.view)
}

pub fn Camera.half_side(self) -> F64 { @viewport.half_side() }

// Returns the pixels per radian in the middle of the view.
pub fn Camera.scale(self) -> F64 { @view.zoom * @half_side() / @lens.fitted_radius() }

// Returns how many pixels a small turn moves the picture. It's a rotation vector, relative to the
// viewer. Magnifying the picture makes a roll go further, but a twist only turns what's in view.
pub fn Camera.pixels_for(self, turn: Vector) -> F64 {
  (turn.xy().length() * @scale()).hypot(turn.z * min(@scale(), @half_side()))
}

// Returns the radius of the sphere's outline in pixels.
pub fn Camera.rim(self) -> F64? { @lens.rim().map(_ => @view.zoom * @half_side()) }

// Returns 1 if east is to the right when north is up, and otherwise -1.
pub fn Camera.handedness(self) -> F64 {
  if @lens.is_outside() != @is_mirrored { 1.0 } else { -1.0 }
}

pub fn Camera.offset_of(self, point: Point) -> Offset {
  vec2((point.x - @viewport.width / 2.0) * @handedness(), @viewport.height / 2.0 - point.y)
}

pub fn Camera.is_on_sphere(self, offset: Offset) -> Bool {
  rim = @rim() else return true
  offset.length() <= rim
}

// Whether an offset is clear of the rim, where a pixel covers so much of the surface.
pub fn Camera.is_well_inside(self, offset: Offset) -> Bool { @is_on_sphere(offset / 0.8) }

// Returns a place's direction relative to the viewer.
pub fn Camera.seen(self, place: Place) -> Vector { @to_viewer.rotate(place.direction()) }

pub fn Camera.to_screen(self, place: Place) -> Sighting {
  claim (result is :hidden) == (@seen(place).z < @lens.horizon())

  drawn = @lens.project(@seen(place)) else return :hidden
  offset = drawn * @scale()
  :visible(Point {
    x: @viewport.width / 2.0 + offset.x * @handedness(),
    y: @viewport.height / 2.0 - offset.y,
  })
}

// Returns none off the rim.
pub fn Camera.place_at(self, offset: Offset) -> Place? {
  if not @is_on_sphere(offset) { return none }
  arc = offset.normalize_or_zero() * @lens.angle_at(offset.length() / @scale())
  place_toward(@to_viewer.inverse().rotate(direction_along(arc)))
}

// An arc leads from the middle of the view along a great circle, and its length is in radians. This
// returns the direction that it ends at, relative to the viewer.
pub fn direction_along(arc: Offset) -> Vector {
  angle = arc.length()
  vectors.Vec3.of(arc.normalize_or_zero() * angle.sin_full_range(), angle.cos_full_range())
}
