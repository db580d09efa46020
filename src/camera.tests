import random
import ./helpers { any_camera, any_place, any_point, from_middle, place, screen }

// Returns how many pixels from a point a place is drawn, which is infinite if it's hidden.
fn miss(camera: Camera, target: Place, point: Point) -> F64 {
  :visible(drawn) = camera.to_screen(target) else return F64.infinity()
  (drawn.x - point.x).hypot(drawn.y - point.y)
}

test "east is to the right from outside, and to the left from within unless it's mirrored" {
  east = place(0.0, 30.0)
  expect miss(Camera(:orthographic, false, screen, View {}), east, from_middle(150.0, 0.0)) < 1e-9
  aside = 300.0 / 3.0.sqrt()
  expect miss(Camera(:rectilinear, false, screen, View {}), east, from_middle(-aside, 0.0)) < 1e-9
  expect miss(Camera(:rectilinear, true, screen, View {}), east, from_middle(aside, 0.0)) < 1e-9
}

test "the heading points up the screen" {
  camera = Camera(:orthographic, each(false, true), screen, View { heading: 90.0 })
  expect miss(camera, place(0.0, 30.0), from_middle(0.0, 150.0)) < 1e-9
}

// This is the formula from Snyder's Map Projections: A Working Manual, chapter 20.
test "a globe matches the orthographic map projection" (seed: u32) {
  var rng = random.new(seed)
  center = any_place(edit rng)
  target = any_place(edit rng)
  (tilt, latitude) = (center.latitude.to_radians(), target.latitude.to_radians())
  east = (target.longitude - center.longitude).to_radians()
  x = latitude.cos() * east.sin()
  y = tilt.cos() * latitude.sin() - tilt.sin() * latitude.cos() * east.cos()
  depth = tilt.sin() * latitude.sin() + tilt.cos() * latitude.cos() * east.cos()

  camera = Camera(:orthographic, false, screen, View { center })
  if depth > 1e-12 {
    expect miss(camera, target, from_middle(300.0 * x, 300.0 * y)) < 1e-9
  }

  if depth < -1e-12 { expect camera.to_screen(target) is :hidden }
}

test "places are hidden just beyond the horizon, and not before it" {
  (lens, horizon) =
    each((Lens.orthographic, 90.0), (Lens.perspective(2.0), 60.0), (Lens.rectilinear, 90.0))

  camera = Camera(lens, false, screen, View { center: place(0.0, 170.0) })
  expect camera.to_screen(place(0.0, 170.0 + horizon - 1e-6)) is :visible(_)
  expect camera.to_screen(place(0.0, 170.0 + horizon + 1e-6)) is :hidden
}

test "a point's place is drawn at that point" (seed: u32) {
  var rng = random.new(seed)
  camera = any_camera(edit rng)
  point = any_point(edit rng)
  offset = camera.offset_of(point)
  if camera.place_at(offset) is some(found) {
    expect miss(camera, found, point) < 1e-5
  } else {
    expect camera.lens.is_outside() and offset.length() > 300.0 * camera.view.zoom
  }
}

test "a view comes back from its rotation, even at a pole" (seed: u32) {
  var rng = random.new(seed)
  view = any_camera(edit rng).view
  back = view_of(view.rotation(), view.zoom)
  expect view.rotation().inverse().times(back.rotation()).to_rotation_vector().length() < 1e-14
}

test "a collapsed viewport still converts" {
  camera = Camera(:orthographic, false, Viewport { width: 0.0, height: 0.0 }, View {})
  expect miss(camera, place(0.0, 0.0), Point { x: 0.0, y: 0.0 }) < 1e-9
}
