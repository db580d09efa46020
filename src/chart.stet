// What is special to a star chart with north up. Both its cases keep the view from swinging to the
// other pole: which way a tilt goes, and leaving a place behind.
//
// A chart shows the whole sphere, so the points where a place can't be held don't go on forever.
// For a northern place they make a wall in the shape of a U: a disc around each of the two points
// that are a quarter turn to the left and right, and half a ring that joins those under the middle.
// The view is at one pole on the ring's inner edge, and at the other on its outer edge. So a
// pointer that goes into the wall leaves its place behind, and has to go over the top to take it
// to the other zone.

import vectors { vec2, vec3 }
import extra/space
import ./camera { Camera, View, direction_along }
import ./drag { Pull }
import ./lens { Offset }
import ./limits { Limits }
import ./sphere { Place, Vector, rounding, shorter_turn, wrapped }
import ./stance { nearest_east, stance_in }
import ./upright

// The wall is thin near its top, and for a place near the equator. A place follows the pointer
// through it if that takes at most this many degrees of tilt.
const small_tilt = 45.0

pub type Zone = inner | outer

// Returns the zone that a move leaves a place behind in, given any that it was left in before.
pub fn left_in(camera: Camera, limits: Limits, place: Place, pull: Pull, earlier: Zone?) -> Zone? {
  if camera.lens is not :stereographic { return none }
  wall = Wall(camera, place)
  (from, to) = (wall.point_at(pull.from), wall.point_at(pull.to))
  if earlier is none and wall.is_under(from) and wall.is_under(to) { return none }

  zone = earlier else wall.zone_beside(wall.way_in(from, to))
  reached = wall.zone_at(to) else return zone
  is_clear = reached == zone or wall.is_under(to)
  if is_clear and zone == :inner { return none }

  // In the outer zone, a place that can't be held may be brought level by way of the other pole.
  tilt = tilt_to_hold(camera, limits, place, pull.to_arc) else return zone
  if is_clear or tilt.abs() <= small_tilt { none } else { zone }
}

// Returns the tilt that `upright.holding` would hold a place with, or none if that goes over a
// pole.
fn tilt_to_hold(camera: Camera, limits: Limits, place: Place, arc: Offset) -> F64? {
  (now, aim) = (stance_in(camera.view, place), direction_along(arc))
  wanted = upright.wanted_stance(camera, limits, place, aim, now, none)
  if wanted.latitude.abs() <= 90.0 + rounding { wanted.latitude - now.latitude } else { none }
}

// Returns the view while a place is left behind. It tilts toward the latitude that it waits at, and
// pans the place as near to the pointer as it can get from there.
pub fn waiting(camera: Camera, limits: Limits, place: Place, pull: Pull, zone: Zone) -> View {
  latitude = waiting_latitude(camera, place, pull, zone)
  (now, stop) = (stance_in(camera.view, place), limits.limit_latitude(latitude, camera.view.zoom))
  east = nearest_east(place, direction_along(pull.to_arc), now, stop)
  most = upright.largest_turn(camera, limits, place, pull)
  turn = vec2(shorter_turn(east, now.east), latitude - now.latitude)
  upright.turned(camera.view, limits, turn.max(-most).min(most))
}

// Returns the latitude that a view waits at while its place is left behind. A sideways move doesn't
// change it.
fn waiting_latitude(camera: Camera, place: Place, pull: Pull, zone: Zone) -> F64 {
  wall = Wall(camera, place)
  (from, to) = (wall.point_at(pull.from), wall.point_at(pull.to))
  (now, level) = (camera.view.center.latitude * wall.north, wall.latitude_at(to, zone))
  latitude = match (zone, wall.zone_at(from), wall.zone_at(to)) {
    (_, _, none) => level
    // A view that the gain has held back needn't go on once the pointer is through.
    (:inner, some(:outer), _) => now + level - wall.latitude_at(from, zone)
    (:inner, _, _) => level
    // Outside, a place rises as the view does, which would be against a hand that's inside.
    (:outer, some(:inner), some(:inner)) => now
    (:outer, _, some(:inner)) => min(wall.latitude_at(from, zone), now)
    (:outer, _, some(:outer)) => -90.0
  }

  latitude * wall.north
}

// A chart shows the whole sphere, so a tilt either way could bring a place level with the pointer.
// This takes the one that carries it across the screen toward the pointer. The shorter one may lead
// behind the viewer, and would send a view that is waiting at one pole to the other.
pub fn tilt_to_level(direction: Vector, aim: Vector, latitude: F64) -> F64 {
  height = wrapped(direction.z.atan2(direction.x).to_degrees() - latitude)
  tilt = height - aim.y.atan2(aim.z).to_degrees()
  if tilt.abs() <= 180.0 { return tilt }

  // One is above the middle and the other below. A tilt turns the picture about the two points a
  // quarter turn to the left and right, so beyond those it carries a place the opposite way.
  around = space.direction_from_degrees<F64>(height) * direction.x.hypot(direction.z)
  seen = vec3(direction.y, around.y, around.x)
  crossing = seen * aim.y.abs() + aim * seen.y.abs()
  is_beyond = crossing.x.abs() >= aim.y.abs() + seen.y.abs() + crossing.z
  if is_beyond { wrapped(tilt) } else { tilt }
}

// The cosine and the sine are of the place's latitude. For a southern place, north is -1, and the
// wall's points and latitudes are upside down. Its points are in units of a quarter turn's pixels.
data Wall { north: F64, pixels: F64, cosine: F64, sine: F64 }

fn Wall.new(camera: Camera, place: Place) -> Wall {
  tilt = space.direction_from_degrees<F64>(place.latitude.abs())
  north = 1.0.copysign(place.latitude)
  Wall { north, pixels: 2.0 * camera.scale(), cosine: tilt.x, sine: tilt.y }
}

fn Wall.point_at(self, offset: Offset) -> Offset { vec2(offset.x, offset.y * @north) / @pixels }

// Whether the tops of both discs are under a point.
fn Wall.is_under(self, point: Offset) -> Bool { point.y * @cosine >= @sine }

// Returns the first point of a move that isn't over the top. It has to have one.
fn Wall.way_in(self, from: Offset, to: Offset) -> Offset {
  if not @is_under(from) { return from }
  from.mix(to, (from.y * @cosine - @sine) / (from.y * @cosine - to.y * @cosine))
}

// Returns how far out a point is from the line that runs along the middle of the wall, as a share
// of that line's distance from the middle of the view.
fn Wall.beyond(self, point: Offset) -> F64 {
  @cosine * (if point.y < 0.0 { point.length() } else { point.x.abs() }) - 1.0
}

// Returns half of the wall's thickness at a point's height, in the same units.
fn Wall.half_width(self, point: Offset) -> F64 {
  max(@sine.powi(2) - (@cosine * max(point.y, 0.0)).powi(2), 0.0).sqrt()
}

fn Wall.zone_beside(self, point: Offset) -> Zone {
  if @beyond(point) <= 0.0 { :inner } else { :outer }
}

// Returns none for a point in the wall.
fn Wall.zone_at(self, point: Offset) -> Zone? {
  is_in_wall = @beyond(point).abs() < @half_width(point) - rounding
  if is_in_wall { none } else { @zone_beside(point) }
}

// Returns the latitude of the view that has the place on a disc's edge, level with a point. From
// the middle of the view down, that's a pole.
fn Wall.latitude_at(self, point: Offset, zone: Zone) -> F64 {
  y = if point.y > 0.0 { point.y } else { 0.0 }
  (half, square) = (@half_width(point), @cosine.powi(2))
  height = match zone {
    :inner => y.atan2(1.0 - (1.0 + y * y) / (1.0 + half))
    :outer => (y * square).atan2(square - 1.0 - half)
  }

  90.0 - height.to_degrees()
}
