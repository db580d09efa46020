// Gestures that leave a photograph's side, measured by how far they shift the picture.

import globe { Bounds, Globe, Point }
import random { Rng }
import ../src/helpers { any_point, at, between, screen }
import ./support/hand {
  astride, by_turns, grab, line, line_by, miss, pixels_between, shift_since, shows, view_of,
}
import ./support/photograph { Print, panorama, sweep }

const half = Bounds { south: -90.0, north: 90.0, west: -90.0, east: 90.0 }

// Moves a pointer, and returns how many pixels that carries the place in the middle.
fn shift(edit earth: Globe, id: Int, to: Point) -> F64 {
  before = earth.view()
  earth.pointer_move(id, to, 0s)
  shift_since(earth, before)
}

test "a pinch eases off a side as it eased along it, whichever finger comes back first" {
  (start, y, steps) =
    each((view_of(20.0, 90.0, 10.0), 400.0, 100), (view_of(15.0, 70.0, 5.0), 500.0, 120))
  order = each([0, 1], [1, 0])
  var earth = panorama(sweep, start)
  _ = (grab(edit earth, 0, at(100.0, y)), grab(edit earth, 1, at(400.0, y)))
  for step in 1..=2 * steps {
    inward = F64(steps - (steps - step).abs())
    fingers = [at(100.0 + inward, y), at(400.0 - inward, y)]
    for id in if step <= steps { [0, 1] } else { order } {
      expect shift(edit earth, id, fingers[id]) <= 10.0
    }
  }

  expect shows(earth, start.center.latitude, start.center.longitude, start.zoom)
}

test "a place that slipped at a steep side catches up gradually" {
  var earth = panorama(half, view_of(-55.0, 50.0, 4.0))
  expect shows(earth, -55.0, 47.89, 4.0)
  (start, top, end) = (at(450.0, 300.0), at(450.0, 0.0), at(750.0, 300.0))
  held = grab(edit earth, 1, start)
  for point in line(start, top, 300) + line(top, end, 300) {
    expect shift(edit earth, 1, point) <= 10.0
  }

  expect miss(earth, held, end) < 1e-6 and shows(earth, -58.49, 22.88, 4.0)
}

// Returns a photograph with sides, and a globe that is at one or near it. Many reach a pole.
fn any_near_side(edit rng: Rng) -> (Print, Globe) {
  width = between(edit rng, 40.0, 170.0)
  other = Bounds { south: -90.0, north: between(edit rng, 10.0, 90.0), west: -width, east: width }
  bounds = [sweep, half, other][rng.below(3)]
  var earth = panorama(bounds)
  zoom = earth.least_zoom() * 2.0.pow(between(edit rng, 0.0, 4.0))
  longitude = (bounds.east - between(edit rng, 0.0, 60.0) / zoom).copysign(rng.normal())
  earth.jump_to(view_of(between(edit rng, bounds.south, bounds.north), longitude, zoom))
  (Print { bounds, viewport: screen }, earth)
}

// Whether the picture touches a side, so that a view a little further out wouldn't fit.
fn is_at_side(print: Print, earth: Globe) -> Bool {
  view = earth.view()
  further = view.center.longitude + 1e-4.copysign(view.center.longitude)
  not print.fits(view_of(view.center.latitude, further, view.zoom))
}

// It goes anywhere, and then back along its way or beside it, more slowly.
test "a place that slipped at a side catches up no more than a few times as fast as the hand" (
  seed: u32,
) {
  var rng = random.new(seed)
  for _ in 0..3 {
    var (print, earth) = any_near_side(edit rng)
    corners = List.filled_by(3, _ => any_point(edit rng))
    (held, aside) = (grab(edit earth, 1, corners[0]), [0.0, 4.0][rng.below(2)])
    var from = corners[0], has_slipped = false
    for i, corner in corners + corners.reversed() {
      (end, pixels) = if i <= 3 { (corner, 30.0) } else { (at(corner.x + aside, corner.y), 2.0) }
      for to in line_by(from, end, pixels) {
        moved = shift(edit earth, 1, to)
        if has_slipped { expect moved <= 8.0 * pixels_between(from, to) + 1e-6 }
        has_slipped = miss(earth, held, to) > 1e-3 and (has_slipped or is_at_side(print, earth))
        from = to
      }
    }
  }
}

// The fingers come back half a pixel to one side, as no real ones retrace their way exactly.
test "a pinch leaves a side hardly any faster than it came to it" (seed: u32) {
  var rng = random.new(seed)
  var (_, earth) = any_near_side(edit rng)
  (middle, angle) = (any_point(edit rng), between(edit rng, 0.0, 360.0))
  wide = astride(middle, between(edit rng, 200.0, 400.0), angle)
  narrow = astride(middle, between(edit rng, 60.0, 150.0), angle)
  _ = (grab(edit earth, 0, wide[0]), grab(edit earth, 1, wide[1]))
  going_out =
    by_turns(wide, narrow, 1.0).map(((id, to)) => shift(edit earth, id, to)).max() else 0.0
  for (id, to) in by_turns(narrow, wide, 1.0) {
    expect shift(edit earth, id, at(to.x + 0.3, to.y + 0.4)) <= 1.5 * going_out + 8.0
  }
}
