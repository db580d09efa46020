import globe { Globe, Options, Point, View }
import random
import ../src/helpers { any_point, between, from_middle, place, screen }
import ./support/hand {
  any_globe, any_magnified, pan_between, pixels_between, shift_since, swipe, turn_between,
}

// Returns a globe that was let go at 100 ms, while it was being dragged left at 300 pixels a
// second.
fn thrown(options: Options, view: View = View {}) -> Globe {
  var earth = Globe(screen, options, view)
  swipe(edit earth, from_middle(15.0, 0.0), from_middle(-15.0, 0.0))
  earth.pointer_up(1, 100ms)
  earth
}

test "a coast leaves at the drag's speed, slows down and stops" {
  var earth = thrown(Options { north_up: each(false, true) })
  start = earth.view().center.longitude
  var last = earth.advance(101ms).center.longitude, last_step = last - start
  expect last_step.is_near(0.001.to_degrees(), 0.0002)
  for ms in 102..2000 {
    longitude = earth.advance(1ms * ms).center.longitude
    expect 0.0 <= longitude - last <= last_step
    last_step = longitude - last
    last = longitude
  }

  // One radian a second runs down over 0.325 seconds, apart from the last hundredth.
  expect not earth.is_moving() and (last - start).is_near((0.325 * 0.99).to_degrees(), 0.02)
}

test "a coast is the same at any frame rate, and comes to rest" (seed: u32) {
  var rng = random.new(seed), smooth = any_globe(edit rng, north_up: rng.chance(0.5))
  swipe(edit smooth, any_point(edit rng), any_point(edit rng))
  smooth.pointer_up(1, 105ms)
  var choppy = copy smooth
  for frame in 1..=60 { _ = smooth.advance(10ms * frame) }
  expect choppy.advance(600ms) == smooth.view()
  expect choppy.advance(10s) == smooth.advance(9000h)
  expect not choppy.is_moving()
}

test "a throw across the seam is like any other" {
  options = Options { north_up: each(false, true) }
  var plain = thrown(options)
  var across = thrown(options, View { center: place(0.0, each(177.0, 170.0)) })
  shift = across.view().center.longitude - plain.view().center.longitude
  expected = place(0.0, plain.advance(5s).center.longitude + shift)
  expect across.advance(5s).center.degrees_to(expected) < 1e-9
}

test "a throw toward a pole stops there with north up, and rolls over it without" {
  north_up = each(false, true)
  var earth = Globe(screen, Options { north_up }, View { center: place(60.0, 0.0) })
  swipe(edit earth, from_middle(0.0, 0.0), from_middle(0.0, -100.0))
  earth.pointer_up(1, 100ms)
  center = earth.advance(5s).center
  if north_up {
    expect center.latitude == 90.0 and center.longitude.abs() < 1e-9
  } else {
    expect center.latitude < 45.0 and center.longitude.abs() > 179.0
  }
}

test "a pointer that rests, creeps or is canceled doesn't throw" {
  var rested = Globe(screen), canceled = Globe(screen), crept = Globe(screen)
  swipe(edit rested, from_middle(0.0, 0.0), from_middle(90.0, 0.0))
  rested.pointer_up(1, 161ms)
  swipe(edit canceled, from_middle(0.0, 0.0), from_middle(90.0, 0.0))
  canceled.pointer_cancel(1, 100ms)
  swipe(edit crept, from_middle(0.0, 0.0), from_middle(2.0, 0.0))
  crept.pointer_up(1, 100ms)
  expect not rested.is_moving() and not canceled.is_moving() and not crept.is_moving()
  expect not thrown(Options { coast_time: 0s }).is_moving()
}

test "only the end of a drag counts, even when its moves come in batches" {
  var earth = Globe(screen)
  swipe(edit earth, from_middle(-200.0, 0.0), from_middle(15.0, 0.0))
  for step in 1..=30 {
    earth.pointer_move(1, from_middle(15.0 - F64(step), 0.0), 100ms + 20ms * step.ceil_div(6))
  }

  earth.pointer_up(1, 200ms)
  var plain = thrown(Options {})
  (start, plain_start) = (earth.view(), plain.view())
  expect (earth.advance(5s).center.longitude - start.center.longitude).is_near(
    turn_between(plain_start, plain.advance(5s)),
    1e-6,
  )
}

test "a nudge at the rim isn't a hard throw" {
  var earth = Globe(screen)
  swipe(edit earth, from_middle(292.0, 0.0), from_middle(298.0, 0.0))
  earth.pointer_up(1, 100ms)
  start = earth.view()
  expect 1.0 < turn_between(start, earth.advance(5s)) < 12.0
}

test "a nudge at the rim isn't a hard throw from close by either" {
  var earth = Globe(screen, Options { lens: :perspective(1.1), north_up: each(false, true) })
  swipe(edit earth, from_middle(292.0, 0.0), from_middle(298.0, 0.0))
  earth.pointer_up(1, 100ms)

  // In the middle, a drag of 60 pixels a second coasts for about 20 pixels.
  expect 20.0 < pixels_by(earth, 5s).abs() < 60.0
}

test "the end of a pinch doesn't throw, but a drag after it does" {
  (lifted, is_thrown) = each((20ms, false), (109ms, false), (110ms, true), (150ms, true))
  var earth = Globe(screen)
  earth.pointer_down(1, from_middle(-50.0, 0.0), 0s)
  earth.pointer_down(2, from_middle(50.0, 0.0), 0s)
  earth.pointer_up(1, 10ms)
  earth.pointer_move(2, from_middle(90.0, 0.0), lifted)
  earth.pointer_up(2, lifted)
  expect earth.is_moving() == is_thrown
}

test "a press catches the sphere where it was last seen" {
  var earth = thrown(Options {})
  seen = earth.advance(300ms)
  expect earth.advance(250ms) == seen
  earth.pointer_down(1, from_middle(0.0, 0.0), 310ms)
  earth.pointer_up(1, 320ms)
  expect earth.advance(5s) == seen
}

test "passing the same viewport and options on every frame doesn't spoil a throw" {
  var earth = Globe(screen), plain = thrown(Options {})
  swipe(edit earth, from_middle(15.0, 0.0), from_middle(-15.0, 0.0))
  earth.resize(screen)
  earth.pointer_up(1, 100ms)
  earth.set_options(Options {})
  expect earth.advance(5s) == plain.advance(5s)
}

// Drags left along the equator, by some pixels until each of some times, and lets go at the last.
// The globe is so large that a pixel is the same angle all the way.
fn let_go(moves: [(F64, Duration)], options: Options = Options {}) -> Globe {
  var earth = Globe(screen, options, View { zoom: 500.0 }), right = 0.0, now = 0s
  earth.pointer_down(1, from_middle(0.0, 0.0), now)
  for (pixels, time) in moves {
    right -= pixels
    now = max(now, time)
    earth.pointer_move(1, from_middle(right, 0.0), time)
  }

  earth.pointer_up(1, now)
  earth
}

// Returns the pixels that the middle of the view goes east by a time.
fn pixels_by(take earth: Globe, time: Duration) -> F64 {
  start = earth.view()
  pan_between(start, earth.advance(time)).to_radians() * earth.frame().scale
}

test "a coast loses 63% of its speed in its coast time, and stops at 3 pixels a second" {
  (coast_time, north_up) = (each(50ms, 325ms, 2s), each(false, true))
  var earth = let_go([(30.0, 100ms)], Options { coast_time, north_up })
  seconds = coast_time.float_seconds()
  expect pixels_by(earth, 100ms + coast_time).is_near(300.0 * seconds * 0.632, 0.1)
  expect pixels_by(earth, 1h).is_near(297.0 * seconds, 0.001)

  // A hundredth of the speed is left after 4.605 times as long.
  expect earth.advance(100ms + coast_time * 460 / 100).zoom == 500.0 and earth.is_moving()
  expect earth.advance(100ms + coast_time * 461 / 100).zoom == 500.0 and not earth.is_moving()
}

test "a coast takes the average speed of the drag's last 100 ms" {
  moves: List<(F64, Duration)> = each(
    [(50.0, 50ms), (10.0, 100ms)],
    // Half of the second move is in time.
    [(500.0, 100ms), (80.0, 200ms), (20.0, 250ms)],
    // A move with an earlier time counts with the one before it.
    [(20.0, 50ms), (30.0, 100ms), (10.0, 20ms)],
  )

  expect pixels_by(let_go(moves), 1h).is_near((600.0 - 3.0) * 0.325, 0.01)
}

test "a throw takes 30 pixels a second, and no more than 60 ms of rest" {
  expect let_go([(3.01, 100ms)]).is_moving() and not let_go([(2.99, 100ms)]).is_moving()
  (rest, is_thrown) = each((60ms, true), (61ms, false))
  var earth = Globe(screen)
  swipe(edit earth, from_middle(0.0, 0.0), from_middle(90.0, 0.0))
  earth.pointer_up(1, 100ms + rest)
  expect earth.is_moving() == is_thrown
}

test "the hardest throw is two turns a second" {
  var earth = Globe(screen, Options { north_up: each(false, true) })
  earth.pointer_down(1, from_middle(0.0, 0.0), 0s)
  earth.pointer_move(1, from_middle(200.0, 0.0), 10ms)
  earth.pointer_up(1, 10ms)
  start = earth.view()
  expect turn_between(start, earth.advance(11ms)).is_near(0.72, 0.002)
}

test "with north up, a coast that reaches a latitude limit goes on panning" {
  var limited = Globe(screen, Options { max_latitude: 25.0 }), plain = Globe(screen)
  swipe(edit limited, from_middle(0.0, 0.0), from_middle(-60.0, -60.0))
  swipe(edit plain, from_middle(0.0, 0.0), from_middle(-60.0, -60.0))
  limited.pointer_up(1, 100ms)
  plain.pointer_up(1, 100ms)
  end = plain.advance(5s).center
  expect end.latitude > 40.0 and limited.advance(5s).center == place(25.0, end.longitude)
}

test "any coast starts without a jump, only slows down, and is over in 25 coast times" (seed: u32) {
  var rng = random.new(seed), earth = any_globe(edit rng, north_up: rng.chance(0.5))
  coast_time = 1ms * rng.between(20, 3000)
  earth.set_options(Options { ..earth.options(), coast_time })
  swipe(edit earth, any_point(edit rng), any_point(edit rng))
  earth.pointer_up(1, 100ms)

  frame = coast_time / 100
  var most = 720.0 * frame.float_seconds()
  for count in 1..=100 {
    before = earth.view()
    turn = turn_between(before, earth.advance(100ms + frame * count))
    expect turn <= most + 1e-9 and earth.view().zoom == before.zoom
    most = turn
  }

  _ = earth.advance(100ms + coast_time * 25)
  expect not earth.is_moving()
}

test "a click that slips by a pixel doesn't throw the sphere" {
  (moved, lifted) = each((1ms, 60ms), (8ms, 20ms), (16ms, 70ms))
  var earth = Globe(screen, Options { north_up: each(false, true) })
  earth.pointer_down(1, from_middle(0.0, 0.0), 0s)
  earth.pointer_move(1, from_middle(1.0, 0.0), moved)
  earth.pointer_up(1, lifted)
  expect turn_between(View {}, earth.advance(5s)) < 0.2
}

test "however brief a drag is, its coast is no faster than the hand was while it was down" (
  seed: u32,
) {
  var rng = random.new(seed), now = 0s, pixels = 0.0
  var earth = Globe(screen, Options { north_up: rng.chance(0.5) }, View { zoom: 500.0 })
  earth.pointer_down(1, from_middle(0.0, 0.0), now)
  for _ in 0..=rng.below(4) {
    now += 1ms * rng.below(10)
    pixels += 10.0.pow(between(edit rng, -1.0, 1.5))
    earth.pointer_move(1, from_middle(-pixels, 0.0), now)
  }

  now += 1ms * rng.between(1, 60)
  earth.pointer_up(1, now)
  if pixels < 3.0 { expect not earth.is_moving() }
  expect pixels_by(earth, now + 1ms) / 0.001 <= pixels / now.float_seconds()
}

test "at any magnification, a coast moves the picture at most three times as fast as the hand" (
  seed: u32,
) {
  var rng = random.new(seed), earth = any_magnified(edit rng, north_up: rng.chance(0.5))
  rim = earth.frame().rim else panic("a globe has a rim")
  (radius, angle) = (rim * between(edit rng, 0.8, 1.0), between(edit rng, 0.0, 6.3))
  from = from_middle(radius * angle.cos(), radius * angle.sin())
  to = Point { x: from.x + 10.0 * rng.normal(), y: from.y + 10.0 * rng.normal() }
  swipe(edit earth, from, to)
  earth.pointer_up(1, 100ms)

  before = earth.view()
  _ = earth.advance(101ms)
  expect shift_since(earth, before) < 3.01 * pixels_between(from, to) / 100.0
}
