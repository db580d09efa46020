// A resize moves a photograph's edges under a coast, a flight or a spin.

import globe { Bounds, Globe, Viewport }
import random
import ../src/helpers { at, between, place, screen }
import ./support/hand { shows, swipe, view_of }
import ./support/photograph {
  Print, any_print, any_viewport, degrees_apart, panorama, set_off, sweep, within,
}

const phone = Viewport { width: 390.0, height: 844.0 }
const hidden = Viewport { width: 800.0, height: 0.0 }

fn thrown_east() -> Globe {
  var earth = panorama(sweep, view_of(0.0, 0.0, 2.0))
  swipe(edit earth, at(700.0, 300.0), at(400.0, 300.0))
  earth.pointer_up(1, 100ms)
  earth
}

test "a coast keeps the zoom that a resize gave it" {
  var earth = thrown_east()
  _ = earth.advance(150ms)
  earth.resize(phone)
  earth.resize(screen)
  expect earth.advance(160ms).zoom.is_near(3.748, 0.0005) and earth.is_moving()
  _ = earth.advance(9s)
  expect shows(earth, 0.0, 80.42, 3.748)
}

test "a coast that was waiting at a side goes on from there when a resize makes room" {
  var earth = thrown_east()
  expect earth.advance(400ms).center.longitude.is_near(66.31, 0.005)
  earth.resize(Viewport { width: 600.0, height: 600.0 })
  expect 66.32 < earth.advance(401ms).center.longitude < 66.6
  _ = earth.advance(9s)
  expect shows(earth, 0.0, 73.43, 2.0)
}

test "a flight that was held at the least zoom doesn't snap to a lower one" {
  var earth = Globe(phone, within(sweep), view_of(0.0, -80.0, 4.0))
  earth.fly_to(place(0.0, 80.0), 0s)
  expect earth.advance(750ms).zoom == earth.least_zoom()
  earth.resize(screen)
  expect earth.advance(750ms + 1us).zoom.is_near(3.748, 0.0005)
  expect earth.advance(1500ms) == view_of(0.0, 80.0, 4.0) and not earth.is_moving()
}

test "hiding a viewer between two frames doesn't disturb a coast or a flight" {
  var earth = thrown_east()
  if each(false, true) { earth.fly_to_view(view_of(20.0, -90.0, 6.0), 100ms) }
  _ = earth.advance(each(150ms, 700ms))
  var undisturbed = copy earth
  earth.resize(hidden)
  earth.resize(screen)
  for now in [800ms, 1200ms, 9s] {
    (view, expected) = (earth.advance(now), undisturbed.advance(now))
    expect degrees_apart(Print { bounds: sweep, viewport: screen }, view, expected) < 1e-9
    expect view.zoom == expected.zoom
  }
}

test "after any resize, a motion carries on from the screen, inside, and ends on time" (seed: u32) {
  var rng = random.new(seed), print = any_print(edit rng), earth = print.any_globe(edit rng)
  goal = set_off(print, edit earth, edit rng)
  var undisturbed = copy earth
  for frame in 0..15 {
    now = 100ms + 100ms * frame
    expect print.fits(earth.advance(now))
    if rng.chance(0.7) { continue }

    print.viewport = if rng.chance(0.2) { hidden } else { any_viewport(edit rng) }
    earth.resize(print.viewport)
    (seen, _) = (earth.view(), undisturbed.advance(now))
    expect print.fits(seen) and earth.is_moving() == undisturbed.is_moving()

    // A jump would make the next microsecond much more than the one after it. So does meeting an
    // edge just then, but only by a microsecond's travel.
    var twin = copy earth
    (next, last) = (twin.advance(now + 1us), twin.advance(now + 2us))
    expect degrees_apart(print, seen, next) <= 3.0 * degrees_apart(print, next, last) + 0.002
    expect (next.zoom / seen.zoom).ln().abs() <= 3.0 * (last.zoom / next.zoom).ln().abs() + 1e-4
  }

  _ = earth.advance(1600ms)
  if goal is some(end) {
    expect not earth.is_moving()
    expect earth.view() == Globe(print.viewport, earth.options(), end).view()
  }
}

test "a spin that has swept for months goes on from the screen when a resize makes room" {
  var earth = panorama(sweep, view_of(0.0, 0.0, 2.0))
  earth.spin(5.0, 0s)
  later = 400 * 24h
  (before, seen) =
    (earth.advance(later - 1ms).center.longitude, earth.advance(later).center.longitude)
  earth.resize(Viewport { width: 600.0, height: 600.0 })
  _ = earth.advance(later + 1s)
  expect shows(earth, 0.0, seen + 5.0.copysign(seen - before), 2.0) and earth.is_moving()
}

test "with no sides, a spin keeps time through a resize, and gets its view back" {
  ring = Bounds { ..sweep, west: -180.0, east: 180.0 }
  var earth = panorama(ring, view_of(3.0, 0.0, 2.0))
  earth.spin(10.0, 0s)
  _ = earth.advance(each(0s, 1s, 19s))
  earth.resize(phone)
  earth.resize(screen)
  _ = earth.advance(20s)
  expect shows(earth, 3.0, -160.0, 2.0) and earth.is_moving()
}

test "after any resize, a spin goes on as a new one from the screen would" (seed: u32) {
  var rng = random.new(seed), print = any_print(edit rng), earth = print.any_globe(edit rng)
  rate = between(edit rng, 1.0, 200.0) * each(1.0, -1.0)
  earth.spin(rate, 0s)
  for frame in 0..15 {
    print.viewport = if rng.chance(0.2) { hidden } else { any_viewport(edit rng) }
    earth.resize(print.viewport)

    // Between two sides it may be on its way back, and sweep.tests checks which way it goes.
    var fresh = (if print.has_sides() { [rate, -rate] } else { [rate, rate] }).map(way => {
      var twin = Globe(print.viewport, earth.options(), earth.view())
      twin.spin(way, 100ms * frame)
      twin
    })

    for now in [100ms * frame + 1us, 100ms * (frame + 1)] {
      view = earth.advance(now)
      expect print.fits(view) and earth.is_moving()
      for edit twin in fresh { _ = twin.advance(now) }
      fresh.retain(
        twin => degrees_apart(print, view, twin.view()) < 1e-9 and view.zoom == twin.view().zoom
      )
      expect not fresh.is_empty()
    }
  }
}
