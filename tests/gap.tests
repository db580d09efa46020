// Coasts and flights in a photograph, which never cross the gap between its sides.

import globe { Bounds, Globe, Options, View }
import random
import ../src/helpers { at, place }
import ./support/hand { shows, swipe, turn_between, view_of }
import ./support/photograph {
  Print, any_print, degrees_apart, pan_in, panorama, set_off, sweep, wide,
}

test "a flight whose shorter arc crosses the gap goes the other way, in the same time" {
  var earth = panorama(wide, view_of(0.0, -140.0, 3.0)), longitude = -140.0
  earth.fly_to(place(0.0, 140.0), 0s)
  for frame in 1..=150 {
    expect earth.is_moving() and earth.advance(10ms * frame).center.longitude >= longitude
    longitude = earth.view().center.longitude
    if frame == 75 { expect shows(earth, 0.0, 0.0, 1.732) }
  }

  expect earth.view() == view_of(0.0, 140.0, 3.0) and not earth.is_moving()
}

test "a flight of exactly half a turn keeps to the photograph's side of the sphere" {
  (latitude, longitude) = (each(0.0, 5.0), each(-90.0, 90.0))
  var earth = panorama(wide, view_of(latitude, longitude, 3.0))
  earth.fly_to(place(latitude, -longitude), 0s)
  expect earth.advance(750ms).center.longitude.abs() < 1e-6
}

test "a flight around a thin gap doesn't swing out beyond its two latitudes" {
  whole = Bounds { south: -90.0, north: 90.0, west: -179.0, east: 179.0 }
  var earth = panorama(whole, view_of(-20.0, -175.0, 50.0))
  earth.fly_to(place(20.0, 175.0), 0s)
  for frame in 1..=150 {
    expect earth.advance(10ms * frame).center.latitude.abs() <= 20.0
  }
}

test "a coast rests against a side, however far apart the frames are" {
  var earth = panorama(wide, view_of(0.0, 130.0, 3.0))
  earth.pointer_down(1, at(500.0, 300.0), 0s)
  for step in 1..=4 {
    earth.pointer_move(1, at(500.0 - 50.0 * F64(step), 300.0), 10ms * step)
  }

  earth.pointer_up(1, 40ms)
  expect earth.is_moving()
  if each(false, true) {
    for ms in 56..9000 by 16 {
      expect 142.0 < earth.advance(1ms * ms).center.longitude < 146.05
    }
  }

  _ = earth.advance(9s)
  expect shows(earth, 0.0, 146.04, 3.0) and not earth.is_moving()
}

test "a slanting coast slides along a side into the corner" {
  var earth = panorama(sweep, view_of(-11.0, 50.0, 3.0))
  swipe(edit earth, at(600.0, 200.0), at(300.0, 290.0))
  earth.pointer_up(1, 100ms)
  expect earth.advance(160ms).center.longitude > 75.0 and earth.view().center.latitude < 0.0
  _ = earth.advance(9s)
  expect shows(earth, 11.57, 74.04, 3.0) and not earth.is_moving()
}

// Expects the view to get from one time to the next with no jump. A jump would still be there when
// the time around it has been halved again and again.
fn expect_no_jump(print: Print, earth: Globe, from: Duration, to: Duration) {
  var early = from, late = to
  while late - early > 1us {
    var twin = copy earth
    middle = early + (late - early) / 2
    (a, b, c) = (twin.advance(early), twin.advance(middle), twin.advance(late))
    if degrees_apart(print, a, b) > degrees_apart(print, b, c) {
      late = middle
    } else {
      early = middle
    }
  }

  var twin = copy earth
  expect degrees_apart(print, twin.advance(early), twin.advance(late)) < 1.0
}

test "a coast or a flight stays inside, never jumps, and ends the same at any frame rate" (
  seed: u32,
) {
  var rng = random.new(seed)
  print = any_print(edit rng)
  var earth = print.any_globe(edit rng)
  goal = set_off(print, edit earth, edit rng)
  var choppy = copy earth
  for frame in 1..=50 {
    var before = copy earth
    now = 100ms + 30ms * frame
    view = earth.advance(now)
    expect print.fits(view) and view.zoom >= earth.least_zoom()
    if degrees_apart(print, before.view(), view) > 1.0 {
      expect_no_jump(print, before, now - 30ms, now)
    }
  }

  if goal is some(end) { expect earth.view() == end and not earth.is_moving() }
  expect earth.advance(20s) == choppy.advance(1h) and not earth.is_moving()
}

test "a flight keeps to its arc wherever that fits" (seed: u32) {
  var rng = random.new(seed)
  print = any_print(edit rng)
  var earth = print.any_globe(edit rng), landed = copy earth
  landed.jump_to(print.any_view(edit rng, earth.least_zoom()))
  if pan_in(print, earth.view(), landed.view()).abs() > 179.0 { return }

  options = Options { ..earth.options(), bounds: none, min_zoom: earth.least_zoom() }
  var unbounded = Globe(print.viewport, options, earth.view())
  earth.fly_to_view(landed.view(), 0s)
  unbounded.fly_to_view(landed.view(), 0s)
  for frame in 1..=30 {
    landed.jump_to(unbounded.advance(50ms * frame))
    expect turn_between(earth.advance(50ms * frame), landed.view()) < 1e-6
  }
}
