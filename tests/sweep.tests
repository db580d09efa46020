// A spin in a photograph with sides, which sweeps to and fro between them.

import globe { Viewport }
import ./photograph { panorama, shows, sweep, view_of }

test "a spin turns back at each side, with or without frames in between" {
  var earth = panorama(sweep, view_of(0.0, 0.0, 3.0)), last = 0
  has_frames = each(false, true)
  earth.spin(6.0, 0s)
  for (ms, longitude) in [(10_000, 60.0), (20_000, 32.08), (40_000, -64.15), (86_400_000, 23.75)] {
    if has_frames {
      for frame in last..ms by 16 + ms / 10_000 { _ = earth.advance(1ms * frame) }
    }

    _ = earth.advance(1ms * ms)
    expect shows(earth, 0.0, longitude, 3.0) and earth.is_moving()
    last = ms
  }
}

test "after a resize, a spin goes on in the direction that it was going" {
  var earth = panorama(sweep, view_of(0.0, 0.0, 3.0))
  earth.spin(6.0, 0s)
  _ = earth.advance(20s)
  earth.resize(Viewport { width: 600.0, height: 600.0 })
  _ = earth.advance(25s)
  expect shows(earth, 0.0, 2.08, 3.0)
}

test "a spin that starts against a side, heading into it, sets off the other way" {
  east = each(1.0, -1.0)
  var earth = panorama(sweep, view_of(0.0, 100.0 * east, 3.0))
  expect shows(earth, 0.0, 76.04 * east, 3.0)
  earth.spin(6.0 * east, 0s)
  if each(false, true) { earth.resize(Viewport { width: 600.0, height: 600.0 }) }
  _ = earth.advance(1s)
  expect shows(earth, 0.0, 70.04 * east, 3.0)
}
