// Wheels and pinches that meet a photograph's edges, which push the view inward as it zooms out.

import globe { Bounds, Globe, Options, View }
import random
import ../src/helpers { at, between }
import ./support/hand {
  astride, by_turns, grab, middle_of, miss, pixels_between, shows, turn_between, view_of,
  wheel_limit,
}
import ./support/photograph { any_point_of, any_print, most_for, pan_in, panorama, sweep }

const narrow_strip = Bounds { south: -90.0, north: 90.0, west: 0.0, east: 10.0 }

// Returns what a view becomes at another zoom, with nothing but the edge's push.
fn pushed(earth: Globe, view: View, zoom: F64) -> View {
  var twin = copy earth
  twin.jump_to(View { ..view, zoom })
  twin.view()
}

test "a wheel zooms out of a corner, down to the least zoom" {
  var earth = panorama(sweep, view_of(80.0, 170.0, 3.0))
  earth.zoom_at(at(400.0, 300.0), 0.8)
  expect shows(earth, 7.38, 69.37, 2.4)
  earth.zoom_at(at(400.0, 300.0), 0.5)
  expect shows(earth, 0.0, 62.41, 1.732)
  before = earth.view()
  earth.zoom_at(at(400.0, 300.0), 0.5)
  expect earth.view() == before
}

test "on a narrow photograph, the push alone is more than a wheel's 15 degrees" {
  var earth = panorama(narrow_strip)
  earth.jump_to(view_of(90.0, 5.0, earth.least_zoom() * 1.1))
  before = earth.view()
  earth.zoom_at(each(at(400.0, 300.0), at(50.0, 550.0)), 1.0 / 1.1)
  expect turn_between(before, earth.view()) > 20.0 and shows(earth, 0.0, 5.0, earth.least_zoom())
}

test "a wheel stays inside, and only the push of a zoom out exceeds its limit" (seed: u32) {
  var rng = random.new(seed)
  var print = any_print(edit rng)
  if rng.chance(0.3) { print.bounds = narrow_strip }
  var earth = print.any_globe(edit rng), point = any_point_of(print.viewport, edit rng)
  for _ in 0..30 {
    if rng.chance(0.3) { point = any_point_of(print.viewport, edit rng) }
    (before, factor) = (earth.view(), 2.0.pow(between(edit rng, -1.0, 1.0).powi(3)))
    earth.zoom_at(point, factor)
    view = earth.view()
    expect print.fits(view) and view.zoom == (before.zoom * factor).clamp(earth.least_zoom(), 1e9)
    expect pan_in(print, before, view).abs() <= 180.0
    if turn_between(before, view) > wheel_limit(before, view) + 1e-9 {
      expect factor < 1.0 and view == pushed(earth, before, view.zoom)
    }
  }
}

test "a wheel whose view fits does just what it would without bounds" (seed: u32) {
  var rng = random.new(seed)
  print = any_print(edit rng)
  for _ in 0..10 {
    var earth = print.any_globe(edit rng)
    options = Options { ..earth.options(), bounds: none, min_zoom: earth.least_zoom() }
    var unbounded = Globe(print.viewport, options, earth.view())
    (point, factor) = (any_point_of(print.viewport, edit rng), between(edit rng, 0.7, 1.4))
    held = earth.place_at(point) else panic("there's no rim")
    earth.zoom_at(point, factor)
    unbounded.zoom_at(point, factor)
    if print.fits(unbounded.view()) and miss(unbounded, held, point) < 1e-6 {
      expect turn_between(earth.view(), unbounded.view()) < 1e-6
    }
  }
}

test "a pinch zooms out of a corner, waits at the least zoom, and has its place again" {
  var earth = panorama(sweep, view_of(80.0, 170.0, 3.0))
  (wide, narrow) = (astride(at(600.0, 200.0), 300.0, 0.0), astride(at(600.0, 200.0), 100.0, 0.0))
  start = earth.view()
  _ = (grab(edit earth, 0, wide[0]), grab(edit earth, 1, wide[1]))
  for (finger, point) in by_turns(wide, narrow, 5.0) { earth.pointer_move(finger, point, 0s) }
  expect shows(earth, 0.0, 62.41, 1.732)
  for (finger, point) in by_turns(narrow, wide, 5.0) { earth.pointer_move(finger, point, 0s) }
  expect turn_between(start, earth.view()) < 1e-6 and earth.view().zoom.is_near(3.0, 1e-9)
}

test "a pinch stays inside, and only the push exceeds its gain" (seed: u32) {
  var rng = random.new(seed)
  print = any_print(edit rng)
  var earth = print.any_globe(edit rng)
  var fingers = [any_point_of(print.viewport, edit rng), any_point_of(print.viewport, edit rng)]
  _ = (grab(edit earth, 0, fingers[0]), grab(edit earth, 1, fingers[1]))
  middle = at(print.viewport.width / 2.0, print.viewport.height / 2.0)
  for _ in 0..3 {
    ends = [any_point_of(print.viewport, edit rng), any_point_of(print.viewport, edit rng)]
    for (finger, point) in by_turns(fingers, ends, between(edit rng, 10.0, 100.0)) {
      (before, from) = (earth.view(), middle_of(fingers))
      travel = pixels_between(fingers[finger], point)
      fingers[finger] = point
      earth.pointer_move(finger, point, 0s)
      view = earth.view()
      expect print.fits(view)

      // Coming back along its way out, it may take several times the gain, as in jumps.tests.
      carried = pixels_between(from, middle) * (view.zoom / before.zoom - 1.0).abs()
      most = most_for(print, earth, 5.0 * (carried + travel / 2.0) + 2.0 * travel) + 1e-9
      push = pushed(earth, before, view.zoom)
      expect pan_in(print, push, view).abs() <= most + pan_in(print, before, push).abs()
      expect (view.center.latitude - push.center.latitude).abs() <= most
    }
  }
}
