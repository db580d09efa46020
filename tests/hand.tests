// Works a Globe through its public calls, as a hand would.

import globe { Globe, Options, Place, Point, View }
import random { Rng }
import ../src/helpers { any_camera, between, from_middle, screen }

pub fn any_globe(edit rng: Rng, north_up: Bool) -> Globe {
  camera = any_camera(edit rng)
  options = Options { lens: camera.lens, is_mirrored: rng.chance(0.5), north_up, max_zoom: 1e9 }
  Globe(screen, options, camera.view)
}

// Returns a point that is within 300 pixels of the middle, and within this fraction of the rim.
pub fn any_point_on(earth: Globe, edit rng: Rng, fraction: F64) -> Point {
  radius = min((earth.frame().rim else 300.0) * fraction, 300.0) * rng.float().sqrt()
  angle = between(edit rng, 0.0, 360.0).to_radians()
  from_middle(radius * angle.cos(), radius * angle.sin())
}

pub fn grab(edit earth: Globe, id: Int, point: Point) -> Place {
  earth.pointer_down(id, point, 0s)
  earth.place_at(point) else panic("the test grabbed off the rim")
}

// Returns how many pixels from a point a place is drawn, which is infinite if it's hidden.
pub fn miss(earth: Globe, place: Place, point: Point) -> F64 {
  :visible(drawn) = earth.to_screen(place) else return F64.infinity()
  (drawn.x - point.x).hypot(drawn.y - point.y)
}

// Returns the degrees of the rotation between two views.
pub fn turn_between(a: View, b: View) -> F64 {
  a.rotation().inverse().times(b.rotation()).to_rotation_vector().length().to_degrees()
}

// Returns the points of a straight line, leaving out its start.
pub fn line(from: Point, to: Point, steps: Size) -> List<Point> {
  List.filled_by(steps, step => {
    part = F64(step + 1) / F64(steps)
    Point { x: from.x + (to.x - from.x) * part, y: from.y + (to.y - from.y) * part }
  })
}

// Does the same in equal moves of about this many pixels.
pub fn line_by(from: Point, to: Point, pixels: F64) -> List<Point> {
  line(from, to, ((to.x - from.x).hypot(to.y - from.y) / pixels).round().to_int_clamped(1, 10_000))
}

// Moves a pointer through some points, and returns the degrees that the view turned at each.
pub fn slide(edit earth: Globe, id: Int, path: [Point]) -> List<F64> {
  var turns = List<F64>()
  for point in path {
    before = earth.view()
    earth.pointer_move(id, point, 0s)
    turns.push(turn_between(before, earth.view()))
  }

  turns
}

// Drags pointer 1 along a line, in ten moves over the first 100 ms, and leaves it down.
pub fn swipe(edit earth: Globe, from: Point, to: Point) {
  earth.pointer_down(1, from, 0s)
  for step, point in line(from, to, 10) { earth.pointer_move(1, point, 10ms * (step + 1)) }
}
