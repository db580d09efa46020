import globe { Globe, Options, View }
import random
import ../src/helpers { any_point, from_middle, place, screen }
import ./hand { any_globe, swipe, turn_between }

// Returns a globe that was let go at 100 ms, while it was being dragged left at 300 pixels a
// second.
fn thrown(options: Options, view: View = View {}) -> Globe {
  var earth = Globe(screen, options, view)
  swipe(edit earth, from_middle(15.0, 0.0), from_middle(-15.0, 0.0))
  earth.pointer_up(1, 100ms)
  earth
}

test "a coast leaves at the drag's speed, slows down and stops" {
  var earth = thrown(Options { north_up: each(false, true) })
  start = earth.view().center.longitude
  var last = earth.advance(101ms).center.longitude, last_step = last - start
  expect last_step.is_near(0.001.to_degrees(), 0.0002)
  for ms in 102..2000 {
    longitude = earth.advance(1ms * ms).center.longitude
    expect 0.0 <= longitude - last <= last_step
    last_step = longitude - last
    last = longitude
  }

  // One radian a second runs down over 0.325 seconds, apart from the last hundredth.
  expect not earth.is_moving() and (last - start).is_near((0.325 * 0.99).to_degrees(), 0.02)
}

test "a coast is the same at any frame rate, and comes to rest" (seed: u32) {
  var rng = random.new(seed), smooth = any_globe(edit rng, north_up: rng.chance(0.5))
  swipe(edit smooth, any_point(edit rng), any_point(edit rng))
  smooth.pointer_up(1, 105ms)
  var choppy = copy smooth
  for frame in 1..=60 { _ = smooth.advance(10ms * frame) }
  expect choppy.advance(600ms) == smooth.view()
  expect choppy.advance(10s) == smooth.advance(9000h)
  expect not choppy.is_moving()
}

test "a throw across the seam is like any other" {
  options = Options { north_up: each(false, true) }
  var plain = thrown(options)
  var across = thrown(options, View { center: place(0.0, each(177.0, 170.0)) })
  shift = across.view().center.longitude - plain.view().center.longitude
  expected = place(0.0, plain.advance(5s).center.longitude + shift)
  expect across.advance(5s).center.degrees_to(expected) < 1e-9
}

test "a throw toward a pole stops there with north up, and rolls over it without" {
  north_up = each(false, true)
  var earth = Globe(screen, Options { north_up }, View { center: place(60.0, 0.0) })
  swipe(edit earth, from_middle(0.0, 0.0), from_middle(0.0, -100.0))
  earth.pointer_up(1, 100ms)
  center = earth.advance(5s).center
  if north_up {
    expect center.latitude == 90.0 and center.longitude.abs() < 1e-9
  } else {
    expect center.latitude < 45.0 and center.longitude.abs() > 179.0
  }
}

test "a pointer that rests, creeps or is canceled doesn't throw" {
  var rested = Globe(screen), canceled = Globe(screen), crept = Globe(screen)
  swipe(edit rested, from_middle(0.0, 0.0), from_middle(90.0, 0.0))
  rested.pointer_up(1, 161ms)
  swipe(edit canceled, from_middle(0.0, 0.0), from_middle(90.0, 0.0))
  canceled.pointer_cancel(1, 100ms)
  swipe(edit crept, from_middle(0.0, 0.0), from_middle(2.0, 0.0))
  crept.pointer_up(1, 100ms)
  expect not rested.is_moving() and not canceled.is_moving() and not crept.is_moving()
  expect not thrown(Options { coast_time: 0s }).is_moving()
}

test "only the end of a drag counts, even when its moves come in batches" {
  var earth = Globe(screen)
  swipe(edit earth, from_middle(-200.0, 0.0), from_middle(15.0, 0.0))
  for step in 1..=30 {
    earth.pointer_move(1, from_middle(15.0 - F64(step), 0.0), 100ms + 20ms * step.ceil_div(6))
  }

  earth.pointer_up(1, 200ms)
  var plain = thrown(Options {})
  (start, plain_start) = (earth.view(), plain.view())
  expect (earth.advance(5s).center.longitude - start.center.longitude).is_near(
    turn_between(plain_start, plain.advance(5s)),
    1e-6,
  )
}

test "a nudge at the rim isn't a hard throw" {
  var earth = Globe(screen)
  swipe(edit earth, from_middle(292.0, 0.0), from_middle(298.0, 0.0))
  earth.pointer_up(1, 100ms)
  start = earth.view()
  expect 1.0 < turn_between(start, earth.advance(5s)) < 12.0
}

test "the end of a pinch doesn't throw, but a drag after it does" {
  (lifted, is_thrown) = each((20ms, false), (150ms, true))
  var earth = Globe(screen)
  earth.pointer_down(1, from_middle(-50.0, 0.0), 0s)
  earth.pointer_down(2, from_middle(50.0, 0.0), 0s)
  earth.pointer_up(1, 10ms)
  earth.pointer_move(2, from_middle(90.0, 0.0), lifted)
  earth.pointer_up(2, lifted)
  expect earth.is_moving() == is_thrown
}

test "a press catches the sphere where it was last seen" {
  var earth = thrown(Options {})
  seen = earth.advance(300ms)
  expect earth.advance(250ms) == seen
  earth.pointer_down(1, from_middle(0.0, 0.0), 310ms)
  earth.pointer_up(1, 320ms)
  expect earth.advance(5s) == seen
}

test "passing the same viewport and options on every frame doesn't spoil a throw" {
  var earth = Globe(screen), plain = thrown(Options {})
  swipe(edit earth, from_middle(15.0, 0.0), from_middle(-15.0, 0.0))
  earth.resize(screen)
  earth.pointer_up(1, 100ms)
  earth.set_options(Options {})
  expect earth.advance(5s) == plain.advance(5s)
}
