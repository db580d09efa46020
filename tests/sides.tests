// Gestures that leave a photograph's side, measured by how far they shift the picture.

import globe { Bounds, Globe, Point }
import ./hand { grab, line, miss }
import ./photograph { at, panorama, shows, sweep, view_of }

const half = Bounds { south: -90.0, north: 90.0, west: -90.0, east: 90.0 }

// Moves a pointer, and returns how many pixels that carries the place in the middle.
fn shift(edit earth: Globe, id: Int, to: Point) -> F64 {
  was_in_middle = earth.view().center
  earth.pointer_move(id, to, 0s)
  miss(earth, was_in_middle, at(400.0, 300.0))
}

test "a pinch eases off a side as it eased along it, whichever finger comes back first" {
  (start, y, steps) =
    each((view_of(20.0, 90.0, 10.0), 400.0, 100), (view_of(15.0, 70.0, 5.0), 500.0, 120))
  order = each([0, 1], [1, 0])
  var earth = panorama(sweep, start)
  _ = (grab(edit earth, 0, at(100.0, y)), grab(edit earth, 1, at(400.0, y)))
  for step in 1..=2 * steps {
    inward = F64(steps - (steps - step).abs())
    fingers = [at(100.0 + inward, y), at(400.0 - inward, y)]
    for id in if step <= steps { [0, 1] } else { order } {
      expect shift(edit earth, id, fingers[id]) <= 10.0
    }
  }

  expect shows(earth, start.center.latitude, start.center.longitude, start.zoom)
}

test "a place that slipped at a steep side catches up gradually" {
  var earth = panorama(half, view_of(-55.0, 50.0, 4.0))
  expect shows(earth, -55.0, 47.89, 4.0)
  (start, top, end) = (at(450.0, 300.0), at(450.0, 0.0), at(750.0, 300.0))
  held = grab(edit earth, 1, start)
  for point in line(start, top, 300) + line(top, end, 300) {
    expect shift(edit earth, 1, point) <= 10.0
  }

  expect miss(earth, held, end) < 1e-6 and shows(earth, -58.49, 22.88, 4.0)
}
