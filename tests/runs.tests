// Resizes in a row don't add up.

import globe { Globe, Options, Place, Viewport }
import random { Rng }
import ../src/helpers { at, between, screen }
import ./support/hand { shows, view_of }
import ./support/photograph { any_print, any_viewport, panorama, set_off, sweep, within }

const sliding: List<F64> = [400.0, 100.0, 20.0, 4.0, 0.0, 4.0, 20.0, 100.0, 400.0]

test "a panorama that slides shut and opens again has its view back" {
  var earth = panorama(sweep, view_of(10.0, 40.0, 4.0))
  is_width = each(true, false)
  for i, size in sliding {
    earth.resize(
      if is_width {
        Viewport { ..screen, width: size }
      } else {
        Viewport { ..screen, height: size }
      }
    )
    _ = earth.advance(100ms * i)
    if is_width and size == 400.0 { expect shows(earth, 9.44, 40.0, 4.0) }
  }

  earth.resize(screen)
  expect earth.advance(1s) == view_of(10.0, 40.0, 4.0)
}

test "a spinning one has its latitude and its zoom back, and has kept time" {
  var earth = panorama(sweep, view_of(10.0, 0.0, 4.0))
  earth.spin(6.0, 0s)
  for i, width in sliding + [800.0] {
    _ = earth.advance(100ms * (i + 1))
    earth.resize(Viewport { ..screen, width })
  }

  _ = earth.advance(2s)
  expect shows(earth, 10.0, 12.0, 4.0) and earth.is_moving()
}

test "a phone that is turned upright and back has its zoom again, unless I zoomed meanwhile" {
  (wide, tall) =
    (Viewport { width: 844.0, height: 390.0 }, Viewport { width: 390.0, height: 844.0 })
  var earth = Globe(wide, within(sweep))
  expect shows(earth, 0.0, 0.0, 1.732)
  earth.resize(tall)
  expect shows(earth, 0.0, 0.0, 3.748)
  earth.resize(wide)
  expect shows(earth, 0.0, 0.0, 1.732)

  earth.resize(tall)
  earth.zoom_at(at(195.0, 422.0), 1.1)
  expect shows(earth, 0.0, 0.0, 4.123)
  earth.resize(wide)
  expect shows(earth, 0.0, 0.0, 4.123)
}

test "a stop doesn't end a run, and a flight does" {
  var stopped = panorama(sweep, view_of(10.0, 40.0, 4.0))
  stopped.resize(Viewport { ..screen, width: 200.0 })
  expect shows(stopped, 0.0, 40.0, 5.196)
  var flown = copy stopped

  stopped.stop()
  stopped.resize(screen)
  expect shows(stopped, 10.0, 40.0, 4.0)

  flown.fly_to(Place { latitude: 0.0, longitude: -20.0 }, 0s)
  _ = flown.advance(1500ms)
  flown.resize(screen)
  expect shows(flown, 0.0, -20.0, 5.196)
}

fn any_size(edit rng: Rng) -> Viewport {
  if rng.chance(0.1) { Viewport { width: 0.0, height: 600.0 } } else { any_viewport(edit rng) }
}

// Makes a call that isn't meant to end a run.
fn do_nothing(edit earth: Globe, edit rng: Rng, now: Duration) {
  match rng.below(5) {
    0 => earth.pointer_move(1, at(5.0, 5.0), now)
    1 => earth.pointer_up(1, now)
    2 => earth.set_options(earth.options())
    3 => if not earth.is_moving() { earth.stop() }
    else => _ = earth.advance(now)
  }
}

test "at rest, any run of resizes gives what one resize to the last size would" (seed: u32) {
  var rng = random.new(seed), print = any_print(edit rng), earth = print.any_globe(edit rng)
  (first, start) = (print.viewport, copy earth)
  for step in 0..12 {
    print.viewport = if rng.chance(0.2) { first } else { any_size(edit rng) }
    var straight = copy start
    straight.resize(print.viewport)
    earth.resize(print.viewport)
    do_nothing(edit earth, edit rng, 100ms * step)
    expect earth.view() == straight.view() and print.fits(earth.view())
  }
}

test "in a spin, so do the latitude and the zoom, and the longitude is the screen's" (seed: u32) {
  var rng = random.new(seed), print = any_print(edit rng), earth = print.any_globe(edit rng)
  start = earth.view()
  earth.spin(between(edit rng, -200.0, 200.0), 0s)
  for step in 0..12 {
    do_nothing(edit earth, edit rng, 100ms * step)
    center = Place { ..start.center, longitude: earth.view().center.longitude }

    // A spin that stops isn't over with its run, and doesn't go back to an earlier longitude.
    if step == 11 { earth.stop() }
    print.viewport = any_size(edit rng)
    earth.resize(print.viewport)
    expected =
      Globe(print.viewport, earth.options(), view_of(center.latitude, center.longitude, start.zoom))
    expect earth.view() == expected.view() and print.fits(earth.view())
  }
}

test "whatever ends a run goes on from the view on screen" (seed: u32) {
  var rng = random.new(seed), print = any_print(edit rng), earth = print.any_globe(edit rng)
  if rng.chance(0.5) { earth.spin(30.0, 0s) }
  earth.resize(any_size(edit rng))
  match each(0..6) {
    0 => {
      earth.pointer_down(1, at(5.0, 5.0), 0s)
      earth.pointer_up(1, 0s)
    }
    1 => earth.zoom_at(at(5.0, 5.0), 1.0)
    2 => earth.jump_to(earth.view())
    3 => {
      earth.fly_to(earth.view().center, 0s)
      _ = earth.advance(2s)
    }
    4 => earth.spin(-10.0, 0s)
    else => earth.set_options(Options { ..earth.options(), max_gain: 3.0 })
  }

  expected = Globe(print.viewport, earth.options(), earth.view())
  earth.resize(print.viewport)
  expect earth.view() == expected.view()
}

test "in a drag, a coast or a flight, and after it, a resize mends the view on screen" (seed: u32) {
  var rng = random.new(seed), print = any_print(edit rng), earth = print.any_globe(edit rng)
  if each(false, true) { _ = set_off(print, edit earth, edit rng) }
  if not earth.is_moving() { earth.pointer_down(1, at(5.0, 5.0), 0s) }
  for step in 0..4 {
    if step == 3 { earth.stop() }
    print.viewport = any_size(edit rng)
    expected = Globe(print.viewport, earth.options(), earth.view())
    earth.resize(print.viewport)
    expect earth.view() == expected.view()
  }
}
