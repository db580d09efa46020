// Resizing a photograph moves its edges. Resizes in a row don't add up, and a coast or a flight
// carries on through them. sweep.tests has what they do to a spin.

import globe { Globe, Options, Viewport }
import random
import ../src/helpers { at, place, screen }
import ./support/hand { shows, swipe, view_of }
import ./support/photograph {
  Print, any_print, any_size, any_viewport, degrees_apart, do_nothing, no_height, panorama, phone,
  set_off, sliding, sweep, within,
}

test "a panorama that slides shut and opens again has its view back" {
  var earth = panorama(sweep, view_of(10.0, 40.0, 4.0))
  is_width = each(true, false)
  for i, size in sliding {
    earth.resize(
      if is_width {
        Viewport { ..screen, width: size }
      } else {
        Viewport { ..screen, height: size }
      }
    )
    _ = earth.advance(100ms * i)
    if is_width and size == 400.0 { expect shows(earth, 9.44, 40.0, 4.0) }
  }

  earth.resize(screen)
  expect earth.advance(1s) == view_of(10.0, 40.0, 4.0)
}

test "a phone that is turned upright and back has its zoom again, unless I zoomed meanwhile" {
  sideways = Viewport { width: phone.height, height: phone.width }
  var earth = Globe(sideways, within(sweep))
  expect shows(earth, 0.0, 0.0, 1.732)
  earth.resize(phone)
  expect shows(earth, 0.0, 0.0, 3.748)
  earth.resize(sideways)
  expect shows(earth, 0.0, 0.0, 1.732)

  earth.resize(phone)
  earth.zoom_at(at(195.0, 422.0), 1.1)
  expect shows(earth, 0.0, 0.0, 4.123)
  earth.resize(sideways)
  expect shows(earth, 0.0, 0.0, 4.123)
}

test "a stop doesn't end a run, and a flight does" {
  var stopped = panorama(sweep, view_of(10.0, 40.0, 4.0))
  stopped.resize(Viewport { ..screen, width: 200.0 })
  expect shows(stopped, 0.0, 40.0, 5.196)
  var flown = copy stopped

  stopped.stop()
  stopped.resize(screen)
  expect shows(stopped, 10.0, 40.0, 4.0)

  flown.fly_to(place(0.0, -20.0), 0s)
  _ = flown.advance(1500ms)
  flown.resize(screen)
  expect shows(flown, 0.0, -20.0, 5.196)
}

test "at rest, any run of resizes gives what one resize to the last size would" (seed: u32) {
  var rng = random.new(seed), print = any_print(edit rng), earth = print.any_globe(edit rng)
  (first, start) = (print.viewport, copy earth)
  for step in 0..12 {
    print.viewport = if rng.chance(0.2) { first } else { any_size(edit rng) }
    var straight = copy start
    straight.resize(print.viewport)
    earth.resize(print.viewport)
    do_nothing(edit earth, edit rng, 100ms * step)
    expect earth.view() == straight.view() and print.fits(earth.view())
  }
}

test "whatever ends a run goes on from the view on screen" (seed: u32) {
  var rng = random.new(seed), print = any_print(edit rng), earth = print.any_globe(edit rng)
  if rng.chance(0.5) { earth.spin(30.0, 0s) }
  earth.resize(any_size(edit rng))
  match each(0..6) {
    0 => {
      earth.pointer_down(1, at(5.0, 5.0), 0s)
      earth.pointer_up(1, 0s)
    }
    1 => earth.zoom_at(at(5.0, 5.0), 1.0)
    2 => earth.jump_to(earth.view())
    3 => {
      earth.fly_to(earth.view().center, 0s)
      _ = earth.advance(2s)
    }
    4 => earth.spin(-10.0, 0s)
    else => earth.set_options(Options { ..earth.options(), max_gain: 3.0 })
  }

  expected = Globe(print.viewport, earth.options(), earth.view())
  earth.resize(print.viewport)
  expect earth.view() == expected.view()
}

test "in a drag, a coast or a flight, and after it, a resize mends the view on screen" (seed: u32) {
  var rng = random.new(seed), print = any_print(edit rng), earth = print.any_globe(edit rng)
  if each(false, true) { _ = set_off(print, edit earth, edit rng) }
  if not earth.is_moving() { earth.pointer_down(1, at(5.0, 5.0), 0s) }
  for step in 0..4 {
    if step == 3 { earth.stop() }
    print.viewport = any_size(edit rng)
    expected = Globe(print.viewport, earth.options(), earth.view())
    earth.resize(print.viewport)
    expect earth.view() == expected.view()
  }
}

fn thrown_east() -> Globe {
  var earth = panorama(sweep, view_of(0.0, 0.0, 2.0))
  swipe(edit earth, at(700.0, 300.0), at(400.0, 300.0))
  earth.pointer_up(1, 100ms)
  earth
}

test "a coast keeps the zoom that a resize gave it" {
  var earth = thrown_east()
  _ = earth.advance(150ms)
  earth.resize(phone)
  earth.resize(screen)
  expect earth.advance(160ms).zoom.is_near(3.748, 0.0005) and earth.is_moving()
  _ = earth.advance(9s)
  expect shows(earth, 0.0, 80.42, 3.748)
}

test "a coast that was waiting at a side goes on from there when a resize makes room" {
  var earth = thrown_east()
  expect earth.advance(400ms).center.longitude.is_near(66.31, 0.005)
  earth.resize(Viewport { width: 600.0, height: 600.0 })
  expect 66.32 < earth.advance(401ms).center.longitude < 66.6
  _ = earth.advance(9s)
  expect shows(earth, 0.0, 73.43, 2.0)
}

test "a flight that was held at the least zoom doesn't snap to a lower one" {
  var earth = Globe(phone, within(sweep), view_of(0.0, -80.0, 4.0))
  earth.fly_to(place(0.0, 80.0), 0s)
  expect earth.advance(750ms).zoom == earth.least_zoom()
  earth.resize(screen)
  expect earth.advance(750ms + 1us).zoom.is_near(3.748, 0.0005)
  expect earth.advance(1500ms) == view_of(0.0, 80.0, 4.0) and not earth.is_moving()
}

test "hiding a viewer between two frames doesn't disturb a coast or a flight" {
  var earth = thrown_east()
  if each(false, true) { earth.fly_to_view(view_of(20.0, -90.0, 6.0), 100ms) }
  _ = earth.advance(each(150ms, 700ms))
  var undisturbed = copy earth
  earth.resize(no_height)
  earth.resize(screen)
  for now in [800ms, 1200ms, 9s] {
    (view, expected) = (earth.advance(now), undisturbed.advance(now))
    expect degrees_apart(Print { bounds: sweep, viewport: screen }, view, expected) < 1e-9
    expect view.zoom == expected.zoom
  }
}

test "after any resize, a motion carries on from the screen, inside, and ends on time" (seed: u32) {
  var rng = random.new(seed), print = any_print(edit rng), earth = print.any_globe(edit rng)
  goal = set_off(print, edit earth, edit rng)
  var undisturbed = copy earth
  for frame in 0..15 {
    now = 100ms + 100ms * frame
    expect print.fits(earth.advance(now))
    if rng.chance(0.7) { continue }

    print.viewport = if rng.chance(0.2) { no_height } else { any_viewport(edit rng) }
    earth.resize(print.viewport)
    (seen, _) = (earth.view(), undisturbed.advance(now))
    expect print.fits(seen) and earth.is_moving() == undisturbed.is_moving()

    // A jump would make the next microsecond much more than the one after it. So does meeting an
    // edge just then, but only by a microsecond's travel.
    var twin = copy earth
    (next, last) = (twin.advance(now + 1us), twin.advance(now + 2us))
    expect degrees_apart(print, seen, next) <= 3.0 * degrees_apart(print, next, last) + 0.002
    expect (next.zoom / seen.zoom).ln().abs() <= 3.0 * (last.zoom / next.zoom).ln().abs() + 1e-4
  }

  _ = earth.advance(1600ms)
  if goal is some(end) {
    expect not earth.is_moving()
    expect earth.view() == Globe(print.viewport, earth.options(), end).view()
  }
}
