// Makes every call in any order, with the most extreme values that the types allow.

import globe { Bounds, Globe, Options, Place, Point, Span, SpinRate, View, Viewport }
import random { Rng }
import ../src/helpers { any_point, between }
import ./support/hand { any_globe, turn_between }
import ./support/photograph { Print, any_print }

type Finger = Int where 0 <= it <= 2
type Factor = F64 where it > 0.0

type Call =
  | down(Finger, Point)
  | move(Finger, Point)
  | up(Finger)
  | cancel(Finger)
  | wheel(Point, Factor)
  | fly(View, Span)
  | spin(SpinRate)
  | jump(View)
  | resize(Viewport)
  | configure(Options)
  | stop
  | wait(Duration)

// A NaN would break a range of View's, and panic.
fn make(edit earth: Globe, edit now: Duration, call: Call) {
  match call {
    :down(id, point) => earth.pointer_down(id, point, now)
    :move(id, point) => earth.pointer_move(id, point, now)
    :up(id) => earth.pointer_up(id, now)
    :cancel(id) => earth.pointer_cancel(id, now)
    :wheel(point, factor) => earth.zoom_at(point, factor)
    :fly(view, duration) => earth.fly_to_view(view, now, duration)
    :spin(rate) => earth.spin(rate, now)
    :jump(view) => earth.jump_to(view)
    :resize(viewport) => earth.resize(viewport)
    :configure(options) => earth.set_options(options)
    :stop => earth.stop()
    :wait(time) => now += time
  }

  view = earth.advance(now)
  (options, least) = (earth.options(), earth.least_zoom())
  expect options.min_zoom <= least <= view.zoom <= max(options.max_zoom, least)
  expect options.bounds is not none or least == options.min_zoom
  expect earth.to_screen(view.center) is :visible(_)
}

test "no sequence of calls breaks the view" (
  viewport: Viewport,
  options: Options,
  view: View,
  calls: List<Call>,
  place: Place,
  point: Point,
) {
  var earth = Globe(viewport, options, view), now = 0s
  for call in calls {
    make(edit earth, edit now, call)
    _ = (earth.to_screen(place), earth.place_at(point))
  }
}

// Generated calls seldom make a whole gesture, so these are mostly moves, at every scale.
fn any_gesture_call(edit rng: Rng, viewport: Viewport) -> Call {
  reach = if rng.chance(0.7) {
    viewport.height / 2.0
  } else {
    10.0.pow(between(edit rng, -30.0, 29.0))
  }

  point = Point {
    x: viewport.width / 2.0 + reach * coarse(edit rng),
    y: viewport.height / 2.0 + reach * coarse(edit rng),
  }

  finger: Finger = rng.below(3)
  match rng.below(20) {
    0..=1 => :down(finger, point)
    2..=4 => :up(finger)
    5..=9 => :wait(1us * rng.between(-5000, 30_000))
    10 => :wheel(point, between(edit rng, 0.1, 3.0))
    else => :move(finger, point)
  }
}

test "no gesture breaks the view" (seed: u32, viewport: Viewport, options: Options, view: View) {
  var rng = random.new(seed), earth = Globe(viewport, options, view), now = 0s
  for _ in 0..200 {
    make(edit earth, edit now, any_gesture_call(edit rng, viewport))
  }
}

// Generated options hardly ever suit bounds, so this makes them.
fn bounded(options: Options, bounds: Bounds) -> Options {
  limits = Options { ..options, min_latitude: -90.0, max_latitude: 90.0, bounds: none }
  Options { ..limits, lens: :rectilinear, north_up: true, bounds }
}

test "no sequence of calls or gestures shows a place outside a photograph" (
  seed: u32,
  viewport: Viewport,
  options: Options,
  view: View,
  calls: List<Call>,
) {
  var rng = random.new(seed), print = any_print(edit rng), now = 0s
  if rng.chance(0.5) { print.viewport = viewport }
  var earth = Globe(print.viewport, bounded(options, print.bounds), view)
  for call in calls {
    match call {
      :configure(other) => {
        print.bounds = any_print(edit rng).bounds
        make(edit earth, edit now, :configure(bounded(other, print.bounds)))
      }
      else => make(edit earth, edit now, call)
    }

    if call is :resize(size) { print.viewport = size }
    expect print.fits(earth.view())
    for _ in 0..rng.below(8) {
      make(edit earth, edit now, any_gesture_call(edit rng, print.viewport))
      expect print.fits(earth.view())
    }
  }
}

test "a very tall viewport fits between two sides at the least zoom" {
  bounds = Bounds { south: -90.0, north: 90.0, west: -134.6257373231313, east: 16.427369146527894 }
  print = Print { bounds, viewport: Viewport { width: 1.0, height: 382_037.0 } }
  options = bounded(Options { min_zoom: 0.0045926333405735785 }, bounds)
  expect print.fits(Globe(print.viewport, options, View { zoom: 0.005 }).view())
}

test "the thinnest viewport has a view that fits the smallest photograph" {
  (south, length, breadth) = (each(-90.0, -2.5, 85.0), 1e6, each(5e-324, 1.0))
  print = Print {
    bounds: Bounds { south, north: south + 5.0, west: 177.0, east: each(177.0, -178.0) },
    viewport: each(
      Viewport { width: length, height: breadth },
      Viewport { width: breadth, height: length },
    ),
  }

  expect print.fits(Globe(print.viewport, bounded(Options {}, print.bounds)).view())
}

// Half of these are -1, 0 or 1, which land exactly on the rim, the middle or another finger.
fn coarse(edit rng: Rng) -> F64 {
  if rng.chance(0.5) { F64(rng.below(3) - 1) } else { between(edit rng, -1.0, 1.0) }
}

test "whatever came before, the least move of a finger barely changes the view" (seed: u32) {
  var rng = random.new(seed), earth = any_globe(edit rng, north_up: rng.chance(0.5))
  var at = [Point { x: 0.0, y: 0.0 }; 3]
  for _ in 0..50 {
    finger = rng.below(3)
    at[finger] = any_point(edit rng)
    match rng.below(6) {
      0..=1 => earth.pointer_down(finger, at[finger], 0s)
      2 => earth.pointer_up(finger, 0s)
      else => earth.pointer_move(finger, at[finger], 0s)
    }

    before = earth.view()
    nudged = rng.below(3)
    at[nudged].x += 1e-6
    earth.pointer_move(nudged, at[nudged], 0s)
    expect turn_between(before, earth.view()) < 0.001
    expect (earth.view().zoom / before.zoom).is_near(1.0, 0.001)
  }
}
