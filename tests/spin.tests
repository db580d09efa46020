// A view that spins by itself.

import globe { Globe, Options, SpinRate, View, Viewport }
import random { Rng }
import ../src/helpers { at, between, from_middle, place, screen }
import ./support/hand { any_globe, centered, shows, swipe, view_of }

const day = 24h

fn spinning(rate: SpinRate) -> Globe {
  var earth = Globe(screen)
  earth.spin(rate, 0s)
  earth
}

// Draws a frame, and returns whether it has this middle, at zoom 1.
fn draws(edit earth: Globe, now: Duration, latitude: F64, longitude: F64) -> Bool {
  _ = earth.advance(now)
  shows(earth, latitude, longitude, 1.0)
}

test "a spin goes round and round, with or without frames in between" {
  var earth = Globe(screen, view: view_of(45.0, 10.0, 1.0)), last = 0
  has_frames = each(false, true)
  earth.spin(6.0, 0s)
  for (ms, longitude) in [(5000, 40.0), (30_000, -170.0), (60_000, 10.0)] {
    if has_frames {
      for frame in last..ms by 16 { _ = earth.advance(1ms * frame) }
    }

    expect draws(edit earth, 1ms * ms, 45.0, longitude) and earth.is_moving()
    last = ms
  }
}

test "a free sphere spins about its poles, and the same way in a mirror" {
  free = Options { north_up: false }
  options = each(free, Options { ..free, lens: :stereographic, is_mirrored: true })
  var earth = Globe(screen, options, View { center: place(-20.0, 170.0), heading: 30.0, zoom: 2.0 })
  earth.spin(-90.0, 1s)
  expect earth.advance(2s) == View { center: place(-20.0, 80.0), heading: 30.0, zoom: 2.0 }
}

test "a second spin takes over from the first, and a rate of 0 stops it" {
  var earth = spinning(10.0)
  _ = earth.advance(2s)
  earth.spin(-5.0, 2s)
  expect draws(edit earth, 4s, 0.0, 10.0)
  earth.spin(0.0, 4s)
  expect not earth.is_moving() and draws(edit earth, 9s, 0.0, 10.0)
}

test "a press catches a spin where it was last seen, and it doesn't start again" {
  var earth = spinning(10.0)
  _ = earth.advance(2s)
  earth.pointer_down(1, at(400.0, 300.0), 2010ms)
  expect shows(earth, 0.0, 20.0, 1.0) and not earth.is_moving()
  earth.pointer_move(1, at(550.0, 300.0), 2200ms)
  expect shows(earth, 0.0, -10.0, 1.0)
  earth.pointer_up(1, 3s)
  expect draws(edit earth, 9s, 0.0, -10.0) and not earth.is_moving()
}

test "a resize leaves a spin running, and a flight ends it" {
  var earth = spinning(10.0)
  _ = earth.advance(1s)
  earth.resize(Viewport { width: 390.0, height: 844.0 })
  expect draws(edit earth, 3s, 0.0, 30.0)
  earth.fly_to(place(10.0, 50.0), 3s)
  for now in [4500ms, 9s] {
    expect draws(edit earth, now, 10.0, 50.0) and not earth.is_moving()
  }
}

test "a spin keeps time for 400 days" {
  var earth = spinning(6.0)
  expect draws(edit earth, 400 * day + 5s, 0.0, 30.0) and earth.is_moving()
}

test "a rate is from -720 to 720" {
  expect SpinRate.of(each(721.0, -721.0, F64.nan(), F64.infinity())) is none
  rate = each(720.0, -720.0)
  var earth = spinning(rate)
  expect draws(edit earth, 125ms, 0.0, rate / 8.0)
}

test "latitude limits don't bind a free sphere's spin" {
  options = Options { north_up: false, min_latitude: -10.0, max_latitude: 10.0 }
  var earth = Globe(screen, options, view_of(60.0, 0.0, 1.0))
  earth.spin(10.0, 0s)
  expect draws(edit earth, 1s, 60.0, 10.0)
}

test "a time before a spin's start or its last frame doesn't move the view back" {
  var earth = Globe(screen)
  earth.spin(10.0, 5s)
  expect draws(edit earth, 4s, 0.0, 0.0) and earth.is_moving()
  expect draws(edit earth, 7s, 0.0, 20.0) and draws(edit earth, 6s, 0.0, 20.0)
}

// Returns a globe that is being dragged, coasting, flying or spinning, and was last seen at 200 ms.
fn any_busy(edit rng: Rng) -> Globe {
  var earth = any_globe(edit rng, north_up: rng.chance(0.5))
  swipe(edit earth, from_middle(0.0, 0.0), from_middle(90.0, 20.0))
  match rng.below(4) {
    0 => earth.pointer_up(1, 100ms)
    1 => earth.fly_to_view(View { center: place(20.0, 80.0), heading: 50.0, zoom: 3.0 }, 100ms)
    2 => earth.spin(-100.0, 100ms)
    else => {}
  }

  _ = earth.advance(200ms)
  earth
}

test "whatever was going on, a spin changes just the longitude on screen, at its rate" (seed: u32) {
  var rng = random.new(seed), earth = any_busy(edit rng), micros = 0
  (start, millidegrees) = (earth.view(), rng.between(1, 720_000) * each(-1, 1))
  earth.spin(F64(millidegrees) / 1000.0, 250ms)
  earth.pointer_move(1, from_middle(-50.0, 70.0), 250ms)
  earth.pointer_up(1, 250ms)
  expect earth.view() == start
  unseen = copy earth

  // The frames are from a microsecond to four months apart.
  for _ in 0..20 {
    micros += 10.0.pow(between(edit rng, 0.0, 13.0)).to_int() else panic("it's at most 1e13")
    view = earth.advance(250ms + 1us * micros)
    expect View { ..view, center: start.center } == start and earth.is_moving()
    expect view.center.latitude == start.center.latitude

    // Whole numbers give the exact turn. The view is within a tenth of a microsecond of it.
    turn = F64(Int(i128(millidegrees) * i128(micros) % 360_000_000_000)) / 1e9
    miss = centered(view.center.longitude - start.center.longitude - turn)
    expect miss.abs() <= 1e-12 + F64(millidegrees.abs()) * 1e-10

    var choppy = copy unseen
    expect choppy.advance(250ms + 1us * micros) == view
  }
}

test "a rate of 0 does just what stopping does" (seed: u32) {
  var rng = random.new(seed), earth = any_busy(edit rng), stopped = copy earth
  earth.spin(each(0.0, -0.0), 250ms)
  stopped.stop()
  earth.pointer_move(1, from_middle(-50.0, 70.0), 260ms)
  expect not earth.is_moving() and earth.advance(9s) == stopped.advance(9s)
}

test "whatever ends a coast ends a spin, where it was last seen" {
  var earth = spinning(10.0)
  seen = earth.advance(2s)
  match each(0..6) {
    0 => earth.stop()
    1 => earth.jump_to(seen)
    2 => earth.zoom_at(from_middle(0.0, 0.0), 1.0)
    3 => earth.set_options(Options { lens: :stereographic })
    4 => earth.fly_to(seen.center, 3s, 0s)
    else => {
      earth.pointer_down(1, from_middle(390.0, 0.0), 3s)
      earth.pointer_cancel(1, 3s)
    }
  }

  expect not earth.is_moving() and draws(edit earth, 9s, 0.0, 20.0)
}

test "what leaves a coast running leaves a spin running" {
  var earth = spinning(10.0)
  _ = earth.advance(2s)
  match each(0..5) {
    0 => earth.pointer_move(1, from_middle(50.0, 0.0), 3s)
    1 => earth.pointer_up(1, 3s)
    2 => earth.pointer_cancel(1, 3s)
    3 => earth.set_options(earth.options())
    else => earth.resize(Viewport { width: 800.0, height: 0.0 })
  }

  expect earth.is_moving() and draws(edit earth, 9s, 0.0, 90.0)
}

test "the fastest spin lasts from the earliest time that there is to the latest" {
  forever = Duration.from_seconds(Int.max_value())
  var earth = Globe(screen, view: view_of(45.0, 10.0, 1.0))
  earth.spin(each(720.0, -720.0), -forever)
  expect earth.advance(forever).center.latitude == 45.0 and earth.is_moving()
}
