// A spin in a photograph, which sweeps to and fro if there are sides, and goes on through resizes.

import globe { Bounds, Globe, Options, Place, View, Viewport }
import random { Rng }
import ../src/helpers { between, screen }
import ./support/hand { centered, shows, view_of }
import ./support/photograph {
  Print, any_print, any_size, any_viewport, degrees_apart, do_nothing, no_height, pan_in, panorama,
  phone, sliding, sweep, wide, within,
}

test "a spin turns back at each side, with or without frames in between" {
  var earth = panorama(sweep, view_of(0.0, 0.0, 3.0)), last = 0
  has_frames = each(false, true)
  earth.spin(6.0, 0s)
  for (ms, longitude) in [(10_000, 60.0), (20_000, 32.08), (40_000, -64.15), (86_400_000, 23.75)] {
    if has_frames {
      for frame in last..ms by 16 + ms / 10_000 { _ = earth.advance(1ms * frame) }
    }

    _ = earth.advance(1ms * ms)
    expect shows(earth, 0.0, longitude, 3.0) and earth.is_moving()
    last = ms
  }
}

test "a spin turns back at a side, however far apart the frames are" {
  way = each(1.0, -1.0)
  var earth = panorama(wide, view_of(0.0, 130.0 * way, 3.0))
  earth.spin(10.0 * way, 0s)
  expect earth.advance(1s) == view_of(0.0, 140.0 * way, 3.0)
  if each(false, true) {
    for ms in 1016..9000 by 16 {
      expect 72.0 < earth.advance(1ms * ms).center.longitude * way < 146.05
    }
  }

  // By now, it would be back inside the photograph if it had gone on.
  _ = earth.advance(10s)
  expect shows(earth, 0.0, 62.08 * way, 3.0) and earth.is_moving()
}

test "a spin crosses the seam, and turns back at each side" {
  across_seam = Bounds { south: -40.0, north: 40.0, west: 150.0, east: -150.0 }
  var earth = panorama(across_seam, view_of(0.0, 175.0, 4.0))
  earth.spin(6.0, 0s)
  for (now, longitude) in [(1s, -179.0), (5s, 178.13), (8s, 176.74)] {
    _ = earth.advance(now)
    expect shows(earth, 0.0, longitude, 4.0)
  }
}

test "after a resize, a spin goes on in the direction that it was going" {
  var earth = panorama(sweep, view_of(0.0, 0.0, 3.0))
  earth.spin(6.0, 0s)
  _ = earth.advance(20s)
  earth.resize(Viewport { width: 600.0, height: 600.0 })
  _ = earth.advance(25s)
  expect shows(earth, 0.0, 2.08, 3.0)
}

test "a spin that starts against a side, heading into it, sets off the other way" {
  east = each(1.0, -1.0)
  var earth = panorama(sweep, view_of(0.0, 100.0 * east, 3.0))
  expect shows(earth, 0.0, 76.04 * east, 3.0)
  earth.spin(6.0 * east, 0s)
  if each(false, true) { earth.resize(Viewport { width: 600.0, height: 600.0 }) }
  _ = earth.advance(1s)
  expect shows(earth, 0.0, 70.04 * east, 3.0)
}

test "a picture that touches both sides stands still, until a resize makes room" {
  var earth = panorama(Bounds { ..sweep, west: -20.0, east: 20.0 })
  (start, rate) = (earth.view(), each(2.0, -2.0))
  earth.spin(rate, 0s)
  for now in [1ms, 1234ms, 24h] { expect earth.advance(now) == start and earth.is_moving() }
  earth.resize(Viewport { width: 600.0, height: 600.0 })
  _ = earth.advance(24h + 1s)
  expect shows(earth, 0.0, rate, start.zoom)
}

test "a spin that a resize only pushes against a side for a moment doesn't turn back" {
  var earth = panorama(sweep, view_of(0.0, 70.0, 3.0))
  earth.spin(1.0, 0s)
  _ = earth.advance(1s)
  earth.resize(Viewport { width: 1600.0, height: 600.0 })
  expect shows(earth, 0.0, 58.37, 3.0)
  earth.resize(screen)
  _ = earth.advance(2s)
  expect shows(earth, 0.0, 59.37, 3.0)
}

test "a spin that has swept for months goes on from the screen when a resize makes room" {
  var earth = panorama(sweep, view_of(0.0, 0.0, 2.0))
  earth.spin(5.0, 0s)
  later = 400 * 24h
  (before, seen) =
    (earth.advance(later - 1ms).center.longitude, earth.advance(later).center.longitude)
  earth.resize(Viewport { width: 600.0, height: 600.0 })
  _ = earth.advance(later + 1s)
  expect shows(earth, 0.0, seen + 5.0.copysign(seen - before), 2.0) and earth.is_moving()
}

test "with no sides, a spin keeps time through a resize, and gets its view back" {
  ring = Bounds { ..sweep, west: -180.0, east: 180.0 }
  var earth = panorama(ring, view_of(3.0, 0.0, 2.0))
  earth.spin(10.0, 0s)
  _ = earth.advance(each(0s, 1s, 19s))
  earth.resize(phone)
  earth.resize(screen)
  _ = earth.advance(20s)
  expect shows(earth, 3.0, -160.0, 2.0) and earth.is_moving()
}

test "a spin that slides shut and opens again has its latitude and its zoom back, and has kept time" {
  var earth = panorama(sweep, view_of(10.0, 0.0, 4.0))
  earth.spin(6.0, 0s)
  for i, width in sliding + [800.0] {
    _ = earth.advance(100ms * (i + 1))
    earth.resize(Viewport { ..screen, width })
  }

  _ = earth.advance(2s)
  expect shows(earth, 10.0, 12.0, 4.0) and earth.is_moving()
}

test "in a spin, resizes don't add up, and the longitude is the screen's" (seed: u32) {
  var rng = random.new(seed), print = any_print(edit rng), earth = print.any_globe(edit rng)
  start = earth.view()
  earth.spin(between(edit rng, -200.0, 200.0), 0s)
  for step in 0..12 {
    do_nothing(edit earth, edit rng, 100ms * step)
    center = Place { ..start.center, longitude: earth.view().center.longitude }

    // A spin that stops isn't over with its run, and doesn't go back to an earlier longitude.
    if step == 11 { earth.stop() }
    print.viewport = any_size(edit rng)
    earth.resize(print.viewport)
    expected =
      Globe(print.viewport, earth.options(), view_of(center.latitude, center.longitude, start.zoom))
    expect earth.view() == expected.view() and print.fits(earth.view())
  }
}

// Returns how far a view can go from the photograph's middle. A jump to the side is mended to just
// that, as bounds.tests checks.
fn room_for(print: Print, view: View) -> F64 {
  at_side = view_of(view.center.latitude, print.bounds.east, view.zoom)
  options = Options { ..within(print.bounds), max_zoom: 1e9 }
  print.east_of_middle(Globe(print.viewport, options, at_side).view().center.longitude)
}

// A slow model of a spin, which goes from side to side one crossing at a time.
data Sweeper { east: F64, rate: F64 }

// One that starts against a side, heading into it, has turned before any frame.
fn Sweeper.set_off(edit self, room: F64) {
  if room > 1e-9 and @east * @rate.sign() >= room - 1e-9 { @rate = -@rate }
}

// With no room, it stands still.
fn Sweeper.run(edit self, room: F64, seconds: F64) {
  if room <= 1e-9 { return }
  var left = seconds
  loop {
    side = room.copysign(@rate)
    needed = (side - @east) / @rate
    if needed > left { break }
    self = Sweeper { east: side, rate: -@rate }
    left -= needed
  }

  @east += @rate * left
}

// A stretch of a spin, from its start or from a resize, with a copy that draws no frames.
data Stretch { print: Print, unseen: Globe, began: Duration, rate: F64 }

// Draws a frame, and expects all that can be told of it without a model.
fn Stretch.draw(self, edit earth: Globe, now: Duration) -> View {
  (start, view) = (@unseen.view(), earth.advance(now))
  expect @print.fits(view) and earth.is_moving()
  expect view == view_of(start.center.latitude, view.center.longitude, start.zoom)

  var choppy = copy @unseen
  expect choppy.advance(now) == view

  // It only falls short of its rate if going on would have taken the picture past a side.
  (turn, wanted) = (pan_in(@print, start, view), @rate * (now - @began).float_seconds())
  if not @print.has_sides() {
    expect centered(turn - wanted).abs() < 1e-6
  } else if not turn.is_near(wanted, 1e-9) {
    beyond = start.center.longitude + wanted + 0.01 * @rate.sign()
    is_in_gap =
      (@print.east_of_middle(start.center.longitude) + wanted).abs() > @print.width() / 2.0
    expect turn * @rate.sign() < wanted.abs()
    expect is_in_gap or not @print.fits(view_of(start.center.latitude, beyond, start.zoom))
  }

  view
}

fn any_rate(edit rng: Rng) -> F64 { 720.0 * 10.0.pow(between(edit rng, -3.0, 0.0)) }

// These frames are up to 18 minutes apart, which is too many crossings for the model.
test "a spin keeps its rate until the picture touches a side, and never goes past" (seed: u32) {
  var rng = random.new(seed), now = 0s
  print = any_print(edit rng)
  var earth = print.any_globe(edit rng)
  rate = any_rate(edit rng) * each(1.0, -1.0)
  earth.spin(rate, now)
  stretch = Stretch { print, unseen: earth, began: now, rate }
  for frame in 0..30 {
    now += 1us * rng.between(1, 2.pow(frame + 1))
    _ = stretch.draw(edit earth, now)
  }
}

test "a spin sweeps from side to side at its rate, through any frames and resizes" (seed: u32) {
  var rng = random.new(seed), print = any_print(edit rng), earth = print.any_globe(edit rng)
  var model = Sweeper { east: 0.0, rate: any_rate(edit rng) * each(1.0, -1.0) }, now = 0s
  earth.spin(model.rate, now)
  model.east = print.east_of_middle(earth.view().center.longitude)
  if print.has_sides() { model.set_off(room_for(print, earth.view())) }

  for count in 0..15 {
    if count > 0 or rng.chance(0.5) {
      print.viewport = if rng.chance(0.2) { no_height } else { any_viewport(edit rng) }
      earth.resize(print.viewport)
    }

    // It goes on just as a new spin from the screen would, the way that the model is going.
    stretch = Stretch { print, unseen: earth, began: now, rate: model.rate }
    var fresh = Globe(print.viewport, earth.options(), earth.view())
    fresh.spin(model.rate, now)

    room = room_for(print, earth.view())
    model.east = print.east_of_middle(earth.view().center.longitude)
    for frame in 0..6 {
      gap = if frame == 0 { 1us } else { 1us * rng.between(1, 2.pow(rng.between(10, 23))) }
      now += gap
      view = stretch.draw(edit earth, now)
      expect degrees_apart(print, view, fresh.advance(now)) < 1e-9
        and view.zoom == fresh.view().zoom
      if print.has_sides() {
        model.run(room, gap.float_seconds())
        expect centered(print.east_of_middle(view.center.longitude) - model.east).abs() < 1e-6
      }
    }
  }
}
