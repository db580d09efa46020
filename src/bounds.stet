// The edges of a photograph, and where the middle of a view can be without showing past them.
//
// The view is rectilinear, with north up. Its `reach` is how far the viewport goes to each side
// (x), and up or down (y), in units of the eye's distance from the screen. Angles are in degrees.

import ./lens { Offset }
import ./sphere { Degrees, Latitude, shorter_turn, wrapped }

const least_span = 5.0

// In floats, 8.2 isn't quite 5 more than 3.2, and 360.1 isn't quite a whole turn from 0.1.
const rounding = 1e-9

// The photograph runs eastward from west to east, and may cross the seam. If those two are the same
// meridian, it goes all the way around, and has no sides.
pub data Bounds { south: Latitude, north: Latitude, west: Degrees, east: Degrees }
  where north - south >= least_span - rounding, "must span at least 5 degrees from south to north",
    degrees_east(west, east) >= least_span - rounding,
    "must span at least 5 degrees from west to east"

fn degrees_east(west: Degrees, east: Degrees) -> F64 {
  turn = shorter_turn(west, east)
  if turn.abs() <= rounding { 360.0 } else if turn < 0.0 { turn + 360.0 } else { turn }
}

fn Bounds.width(self) -> F64 { degrees_east(@west, @east) }

internal fn Bounds.has_sides(self) -> Bool { @width() < 360.0 }

// Returns the lowest and the highest latitude at which some view fits. If none does, the lowest is
// above the highest.
internal fn Bounds.latitudes(self, reach: Offset) -> (F64, F64) {
  (lowest, highest) = (-highest_under(-@south, reach), highest_under(@north, reach))
  if not @has_sides() {
    return (
      if @south == -90.0 { -90.0 } else { lowest },
      if @north == 90.0 { 90.0 } else { highest },
    )
  }

  furthest = furthest_between_sides(@width(), reach)
  (max(lowest, -furthest), min(highest, furthest))
}

internal fn Bounds.has_room(self, reach: Offset) -> Bool {
  (lowest, highest) = @latitudes(reach)
  lowest <= highest
}

// Returns the highest latitude of a view that stays south of a parallel. The top of the viewport is
// a great circle, so north of the equator its middle touches first, and south of it its corners do.
fn highest_under(parallel: F64, reach: Offset) -> F64 {
  if parallel >= 0.0 { return parallel - reach.y.atan().to_degrees() }
  sine = parallel.to_radians().sin() * (reach.x / reach.y.hypot(1.0)).hypot(1.0)
  (max(sine, -1.0).asin() - reach.y.atan()).to_degrees()
}

// Returns how far from the equator a view still fits between two meridians, which close in toward a
// pole. If they're half a turn apart or more, only the pole itself stops it.
fn furthest_between_sides(width: F64, reach: Offset) -> F64 {
  // Both angles are from the top of the viewport to the pole. Latitudes would lose digits there.
  sine = reach.x / reach.y.hypot(1.0) / (width / 2.0).to_radians().tan()
  (1.0.atan2(reach.y) - sine.clamp(0.0, 1.0).asin()).to_degrees()
}

// The longitudes that fit, which go this far to either side of the photograph's middle.
pub data Leeway { middle: Degrees, each_way: Degrees }

// Returns none if any longitude fits. The latitude has to be one at which some view does.
internal fn Bounds.leeway(self, reach: Offset, latitude: F64) -> Leeway? {
  if not @has_sides() { return none }

  // The two corners that are nearer to a pole are the furthest apart in longitude.
  tilt = latitude.abs().to_radians()
  corner = reach.x.atan2(max(tilt.cos() - reach.y * tilt.sin(), 0.0)).to_degrees()
  Leeway { middle: wrapped(@west) + @width() / 2.0, each_way: max(@width() / 2.0 - corner, 0.0) }
}

// Returns how far east of the photograph's middle a longitude is. Unlike a longitude, this has its
// seam in the gap between the sides.
pub fn Leeway.position(self, longitude: Degrees) -> F64 { shorter_turn(@middle, longitude) }

fn Leeway.west_end(self) -> F64 { wrapped(@middle - @each_way) }

fn Leeway.east_end(self) -> F64 { wrapped(@middle + @each_way) }

// The ends are named, since rounding may put them just too far from the middle.
pub fn Leeway.has(self, longitude: Degrees) -> Bool {
  @position(longitude).abs() <= @each_way or longitude == @west_end() or longitude == @east_end()
}

// Returns the longitude that fits and is the shortest turn away.
pub fn Leeway.nearest(self, longitude: Degrees) -> F64 {
  claim -180.0 <= result < 180.0 and @has(result)
  claim if -180.0 <= longitude < 180.0 and @has(longitude) { result == longitude }

  if @has(wrapped(longitude)) { return wrapped(longitude) }
  if @position(longitude) < 0.0 { @west_end() } else { @east_end() }
}

// Returns the longitude after a pan, which stops at the end that it comes to, however long it is.
pub fn Leeway.panned(self, longitude: Degrees, pan: F64) -> F64 {
  claim -180.0 <= result < 180.0 and @has(result)

  position = @position(longitude) + pan
  end = if position < 0.0 { @west_end() } else { @east_end() }
  @nearest(if position.abs() > @each_way { end } else { longitude + pan })
}

// Returns the longitude after a spin, which turns back at each end. With no room, it stands still.
pub fn Leeway.swept(self, longitude: Degrees, turn: F64) -> F64 {
  claim -180.0 <= result < 180.0 and @has(result)

  if @each_way <= rounding { return @nearest(longitude) }
  if (@position(longitude) + turn).abs() <= @each_way { return @nearest(longitude + turn) }
  way = turn.sign()
  from_far_end = (@lap(longitude, way, turn.abs()) - 2.0 * @each_way).abs()
  @panned(@middle, (@each_way - from_far_end) * way)
}

// Whether a spin is on its way back after some degrees, as it is once it touches the far end.
// Its way is 1 if it sets off east, and -1 if west.
pub fn Leeway.has_turned(self, longitude: Degrees, way: F64, degrees: F64) -> Bool {
  @each_way > rounding and @lap(longitude, way, degrees + rounding) >= 2.0 * @each_way
}

// Returns how many degrees a spin is into a round trip, from the end that it set off away from.
fn Leeway.lap(self, longitude: Degrees, way: F64, degrees: F64) -> F64 {
  (@each_way + @position(longitude) * way + degrees).floor_mod(4.0 * @each_way)
}
