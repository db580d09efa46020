// A spin in a photograph with sides, which sweeps to and fro between them.

import globe { Bounds, Globe, Options, View, Viewport }
import random
import ../src/helpers { between, screen }
import ./support/hand { centered, shows, view_of }
import ./support/photograph { Print, any_print, any_viewport, panorama, sweep, within }

test "a spin turns back at each side, with or without frames in between" {
  var earth = panorama(sweep, view_of(0.0, 0.0, 3.0)), last = 0
  has_frames = each(false, true)
  earth.spin(6.0, 0s)
  for (ms, longitude) in [(10_000, 60.0), (20_000, 32.08), (40_000, -64.15), (86_400_000, 23.75)] {
    if has_frames {
      for frame in last..ms by 16 + ms / 10_000 { _ = earth.advance(1ms * frame) }
    }

    _ = earth.advance(1ms * ms)
    expect shows(earth, 0.0, longitude, 3.0) and earth.is_moving()
    last = ms
  }
}

test "a spin crosses the seam, and turns back at each side" {
  across_seam = Bounds { south: -40.0, north: 40.0, west: 150.0, east: -150.0 }
  var earth = panorama(across_seam, view_of(0.0, 175.0, 4.0))
  earth.spin(6.0, 0s)
  for (now, longitude) in [(1s, -179.0), (5s, 178.13), (8s, 176.74)] {
    _ = earth.advance(now)
    expect shows(earth, 0.0, longitude, 4.0)
  }
}

test "after a resize, a spin goes on in the direction that it was going" {
  var earth = panorama(sweep, view_of(0.0, 0.0, 3.0))
  earth.spin(6.0, 0s)
  _ = earth.advance(20s)
  earth.resize(Viewport { width: 600.0, height: 600.0 })
  _ = earth.advance(25s)
  expect shows(earth, 0.0, 2.08, 3.0)
}

test "a spin that starts against a side, heading into it, sets off the other way" {
  east = each(1.0, -1.0)
  var earth = panorama(sweep, view_of(0.0, 100.0 * east, 3.0))
  expect shows(earth, 0.0, 76.04 * east, 3.0)
  earth.spin(6.0 * east, 0s)
  if each(false, true) { earth.resize(Viewport { width: 600.0, height: 600.0 }) }
  _ = earth.advance(1s)
  expect shows(earth, 0.0, 70.04 * east, 3.0)
}

test "a picture that touches both sides stands still, until a resize makes room" {
  var earth = panorama(Bounds { ..sweep, west: -20.0, east: 20.0 })
  (start, rate) = (earth.view(), each(2.0, -2.0))
  earth.spin(rate, 0s)
  for now in [1ms, 1234ms, 24h] { expect earth.advance(now) == start and earth.is_moving() }
  earth.resize(Viewport { width: 600.0, height: 600.0 })
  _ = earth.advance(24h + 1s)
  expect shows(earth, 0.0, rate, start.zoom)
}

test "a spin that a resize only pushes against a side for a moment doesn't turn back" {
  var earth = panorama(sweep, view_of(0.0, 70.0, 3.0))
  earth.spin(1.0, 0s)
  _ = earth.advance(1s)
  earth.resize(Viewport { width: 1600.0, height: 600.0 })
  expect shows(earth, 0.0, 58.37, 3.0)
  earth.resize(screen)
  _ = earth.advance(2s)
  expect shows(earth, 0.0, 59.37, 3.0)
}

// Returns how far a view can go from the photograph's middle. A jump to the side is mended to just
// that, as bounds.tests checks.
fn room_for(print: Print, view: View) -> F64 {
  at_side = view_of(view.center.latitude, print.bounds.east, view.zoom)
  options = Options { ..within(print.bounds), max_zoom: 1e9 }
  print.east_of_middle(Globe(print.viewport, options, at_side).view().center.longitude)
}

// A slow model of a spin, which goes from side to side one crossing at a time.
data Sweeper { east: F64, rate: F64 }

fn Sweeper.run(edit self, room: F64, seconds: F64) {
  var left = seconds
  loop {
    side = room.copysign(@rate)
    needed = (side - @east) / @rate
    if needed > left { break }
    self = Sweeper { east: side, rate: -@rate }
    left -= needed
  }

  @east += @rate * left
}

test "a spin sweeps from side to side at its rate, through any frames and resizes" (seed: u32) {
  var rng = random.new(seed)
  var print = any_print(edit rng)
  var earth = print.any_globe(edit rng)
  var now = 0s
  if not print.has_sides() { return }
  rate = 720.0 * 10.0.pow(between(edit rng, -2.0, 0.0)) * each(1.0, -1.0)
  var model = Sweeper { east: 0.0, rate }
  earth.spin(rate, now)
  for _ in 0..4 {
    (start, unseen) = (earth.view(), copy earth)
    room = room_for(print, start)
    model.east = print.east_of_middle(start.center.longitude)
    for _ in 0..5 {
      gap = 1us * rng.between(1, 2.pow(rng.between(10, 23)))
      now += gap
      view = earth.advance(now)
      expect print.fits(view) and earth.is_moving()
      expect view == view_of(start.center.latitude, view.center.longitude, start.zoom)

      var choppy = copy unseen
      expect choppy.advance(now) == view

      if room > 1e-9 { model.run(room, gap.float_seconds()) }
      expect centered(print.east_of_middle(view.center.longitude) - model.east).abs() < 1e-6
    }

    print.viewport = any_viewport(edit rng)
    earth.resize(print.viewport)
  }
}
