// Makes a Globe, works it through its public calls as a hand would, and measures what it shows.

import globe { Globe, Lens, Options, Place, Point, View }
import random { Rng }
import ../../src/helpers { any_camera, any_place, between, from_middle, middle, place, screen }

pub fn view_of(latitude: F64, longitude: F64, zoom: F64) -> View {
  View { center: place(latitude, longitude), zoom }
}

pub fn looking_at(latitude: F64, options: Options = Options {}, longitude: F64 = 0.0) -> Globe {
  Globe(screen, options, View { center: place(latitude, longitude) })
}

pub fn any_globe(edit rng: Rng, north_up: Bool) -> Globe {
  camera = any_camera(edit rng)
  options = Options { lens: camera.lens, is_mirrored: rng.chance(0.5), north_up, max_zoom: 1e9 }
  Globe(screen, options, camera.view)
}

// Half of these have latitude limits.
pub fn any_upright(edit rng: Rng, choices: [Lens]) -> Globe {
  (a, b) = (between(edit rng, -90.0, 90.0), between(edit rng, -90.0, 90.0))
  (min_latitude, max_latitude) = if rng.chance(0.5) {
    (min(a, b), max(a, b))
  } else {
    (-90.0, 90.0)
  }

  lens = choices[rng.below(choices.size)]
  options = Options { lens, is_mirrored: rng.chance(0.5), min_latitude, max_latitude }
  center = place(between(edit rng, min_latitude, max_latitude), between(edit rng, -180.0, 180.0))
  Globe(screen, options, View { center })
}

// Returns a globe seen from any distance down to a hundredth of its radius, and zoomed up to 4.
pub fn any_magnified(edit rng: Rng, north_up: Bool) -> Globe {
  distance = 1.0 + 10.0.pow(between(edit rng, -2.0, 2.0))
  view = View { center: any_place(edit rng), zoom: 2.0.pow(between(edit rng, -1.0, 2.0)) }
  Globe(screen, Options { lens: :perspective(distance), north_up }, view)
}

// Returns a point that is within 300 pixels of the middle, and within this fraction of the rim.
pub fn any_point_on(earth: Globe, edit rng: Rng, fraction: F64) -> Point {
  radius = min((earth.frame().rim else 300.0) * fraction, 300.0) * rng.float().sqrt()
  angle = between(edit rng, 0.0, 360.0).to_radians()
  from_middle(radius * angle.cos(), radius * angle.sin())
}

pub fn grab(edit earth: Globe, id: Int, point: Point) -> Place {
  earth.pointer_down(id, point, 0s)
  earth.place_at(point) else panic("the test grabbed off the rim")
}

pub fn pixels_between(a: Point, b: Point) -> F64 { (a.x - b.x).hypot(a.y - b.y) }

// Returns how many pixels from a point a place is drawn, which is infinite if it's hidden.
pub fn miss(earth: Globe, target: Place, point: Point) -> F64 {
  :visible(drawn) = earth.to_screen(target) else return F64.infinity()
  pixels_between(drawn, point)
}

// Returns how many pixels the place in the middle of an earlier view has been carried.
pub fn shift_since(earth: Globe, before: View) -> F64 { miss(earth, before.center, middle) }

// Whether a globe has this view, to a hundredth of a degree and a thousandth of the zoom.
pub fn shows(earth: Globe, latitude: F64, longitude: F64, zoom: F64) -> Bool {
  view = earth.view()
  view.center.latitude.is_near(latitude, 0.005)
    and view.center.longitude.is_near(longitude, 0.005)
    and view.zoom.is_near(zoom, 0.0005)
}

// This is negative off the rim. From within, there's none.
pub fn pixels_inside_rim(earth: Globe, point: Point) -> F64? {
  earth.frame().rim.map(rim => rim - pixels_between(point, middle))
}

// Returns a globe that shows the same picture, to compare with after a move.
pub fn without_pointers(earth: Globe) -> Globe { Globe(screen, earth.options(), earth.view()) }

// Returns an angle in degrees as a turn of at most 180 either way.
pub fn centered(degrees: F64) -> F64 { degrees - 360.0 * (degrees / 360.0).round() }

// Returns the degrees that a view's middle went east.
pub fn pan_between(a: View, b: View) -> F64 { centered(b.center.longitude - a.center.longitude) }

// Returns the degrees of the rotation between two views.
pub fn turn_between(a: View, b: View) -> F64 {
  a.rotation().inverse().times(b.rotation()).to_rotation_vector().length().to_degrees()
}

// Returns the degrees that a wheel may turn the view between two zooms, with north up.
pub fn wheel_limit(before: View, after: View) -> F64 {
  15.0 * (after.zoom.log10() - before.zoom.log10()).abs() / 1.1.log10()
}

// Returns the points of a straight line, leaving out its start.
pub fn line(from: Point, to: Point, steps: Size) -> List<Point> {
  List.filled_by(steps, step => {
    part = F64(step + 1) / F64(steps)
    Point { x: from.x + (to.x - from.x) * part, y: from.y + (to.y - from.y) * part }
  })
}

// Does the same in equal moves of about this many pixels.
pub fn line_by(from: Point, to: Point, pixels: F64) -> List<Point> {
  line(from, to, (pixels_between(from, to) / pixels).round().to_int_clamped(1, 10_000))
}

// Moves a pointer through some points, and returns the degrees that the view turned at each.
pub fn slide(edit earth: Globe, id: Int, path: [Point]) -> List<F64> {
  var turns = List<F64>()
  for point in path {
    before = earth.view()
    earth.pointer_move(id, point, 0s)
    turns.push(turn_between(before, earth.view()))
  }

  turns
}

// Returns the moves of two fingers that go in straight lines by turns, as a touch screen reports
// them. Each is a finger's index and its new point, and none is longer than this many pixels.
pub fn by_turns(from: [Point; 2], to: [Point; 2], pixels: F64) -> List<(Int, Point)> {
  longer = max(pixels_between(from[0], to[0]), pixels_between(from[1], to[1]))
  steps = (longer / pixels).ceil().to_int_clamped(1, 10_000)
  paths = [line(from[0], to[0], steps), line(from[1], to[1], steps)]
  List.filled_by(2 * steps, i => (i % 2, paths[i % 2][i / 2]))
}

// Returns two fingers on either side of a point, along a direction given in degrees.
pub fn astride(center: Point, spread: F64, degrees: F64) -> [Point; 2] {
  (x, y) = (spread / 2.0 * degrees.to_radians().cos(), spread / 2.0 * degrees.to_radians().sin())
  [Point { x: center.x - x, y: center.y - y }, Point { x: center.x + x, y: center.y + y }]
}

pub fn middle_of(fingers: [Point; 2]) -> Point {
  Point { x: (fingers[0].x + fingers[1].x) / 2.0, y: (fingers[0].y + fingers[1].y) / 2.0 }
}

// Drags pointer 1 along a line, in ten moves over the first 100 ms, and leaves it down.
pub fn swipe(edit earth: Globe, from: Point, to: Point) {
  earth.pointer_down(1, from, 0s)
  for step, point in line(from, to, 10) { earth.pointer_move(1, point, 10ms * (step + 1)) }
}
