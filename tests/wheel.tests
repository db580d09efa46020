// With north up, the wheel only turns the view so far, and makes up the rest as it zooms on in.

import globe { Globe, Lens, Options, Place, Point, View }
import ../src/helpers { place, screen }
import ./hand { miss, turn_between }

fn looking_at(latitude: F64, lens: Lens = :orthographic) -> Globe {
  Globe(screen, Options { lens }, View { center: place(latitude, 0.0) })
}

fn place_under(earth: Globe, point: Point) -> Place {
  earth.place_at(point) else panic("the test zoomed off the rim")
}

// Zooms, and returns the degrees that the view turned.
fn notch(edit earth: Globe, point: Point, factor: F64 = 1.1) -> F64 {
  before = earth.view()
  earth.zoom_at(point, factor)
  turn_between(before, earth.view())
}

fn expect_view(earth: Globe, latitude: F64, longitude: F64, zoom: F64) {
  view = earth.view()
  expect view.center.latitude.is_near(latitude, 0.005)
  expect view.center.longitude.is_near(longitude, 0.005)
  expect view.zoom.is_near(zoom, 0.0005)
}

// From latitude 50, holding the place here through one notch would take a turn of 29 degrees.
const far_out = Point { x: 620.0, y: 170.0 }

test "a notch turns the view at most 15 degrees, and further ones bring the place back" {
  (latitude, point, notches, end, zoom) = each(
    (50.0, far_out, 10, place(35.10, 66.95), 2.594),
    (-41.0, Point { x: 170.0, y: 465.0 }, 15, place(-32.34, -84.52), 4.177),
  )

  var earth = looking_at(latitude)
  held = place_under(earth, point)
  expect notch(edit earth, point).is_near(15.0, 1e-9)
  for _ in 1..notches { expect notch(edit earth, point) < 15.0 + 1e-9 }
  expect_view(earth, end.latitude, end.longitude, zoom)
  expect miss(earth, held, point) < 1e-6
}

test "a zoom elsewhere doesn't make up the lost turn" {
  var earth = looking_at(50.0)
  earth.zoom_at(far_out, 1.1)
  expect notch(edit earth, Point { x: 400.0, y: 300.0 }) < 1e-9
  expect earth.view().zoom.is_near(1.21, 1e-9)
}

test "a notch that is within the limit holds its place" {
  var earth = looking_at(40.0)
  earth.zoom_at(Point { x: 500.0, y: 250.0 }, 1.1)
  expect_view(earth, 40.31, 2.84, 1.1)
}

test "zooming out of a star chart has the same limit" {
  var sky = looking_at(70.0, :stereographic)
  expect notch(edit sky, Point { x: 610.0, y: 220.0 }, 0.8).is_near(35.1, 0.05)
  expect sky.view().zoom == 0.8
}
