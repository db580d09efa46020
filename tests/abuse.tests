// Makes every call in any order, with the most extreme values that the types allow.

import globe { Globe, Options, Place, Point, Span, View, Viewport }
import random { Rng }
import ../src/helpers { between }
import ./hand { turn_between }

type Finger = Int where 0 <= it <= 2
type Factor = F64 where it > 0.0

type Call =
  | down(Finger, Point)
  | move(Finger, Point)
  | up(Finger)
  | cancel(Finger)
  | wheel(Point, Factor)
  | fly(View, Span)
  | jump(View)
  | resize(Viewport)
  | configure(Options)
  | stop
  | wait(Duration)

// A NaN would break a range of View's, and panic.
fn make(edit earth: Globe, edit now: Duration, call: Call) {
  match call {
    :down(id, point) => earth.pointer_down(id, point, now)
    :move(id, point) => earth.pointer_move(id, point, now)
    :up(id) => earth.pointer_up(id, now)
    :cancel(id) => earth.pointer_cancel(id, now)
    :wheel(point, factor) => earth.zoom_at(point, factor)
    :fly(view, duration) => earth.fly_to_view(view, now, duration)
    :jump(view) => earth.jump_to(view)
    :resize(viewport) => earth.resize(viewport)
    :configure(options) => earth.set_options(options)
    :stop => earth.stop()
    :wait(time) => now += time
  }

  view = earth.advance(now)
  (options, least) = (earth.options(), earth.least_zoom())
  expect options.min_zoom <= least <= view.zoom <= max(options.max_zoom, least)
  expect options.bounds is not none or least == options.min_zoom
  expect earth.to_screen(view.center) is :visible(_)
}

test "no sequence of calls breaks the view" (
  viewport: Viewport,
  options: Options,
  view: View,
  calls: List<Call>,
  place: Place,
  point: Point,
) {
  var earth = Globe(viewport, options, view), now = 0s
  for call in calls {
    make(edit earth, edit now, call)
    _ = (earth.to_screen(place), earth.place_at(point))
  }
}

// Generated calls seldom make a whole gesture, so these are mostly moves, at every scale.
test "no gesture breaks the view" (seed: u32, viewport: Viewport, options: Options, view: View) {
  var rng = random.new(seed), earth = Globe(viewport, options, view), now = 0s
  for _ in 0..200 {
    reach = if rng.chance(0.7) {
      viewport.height / 2.0
    } else {
      10.0.pow(between(edit rng, -30.0, 29.0))
    }

    point = Point {
      x: viewport.width / 2.0 + reach * coarse(edit rng),
      y: viewport.height / 2.0 + reach * coarse(edit rng),
    }

    finger: Finger = rng.below(3)
    make(edit earth, edit now, match rng.below(20) {
      0..=1 => :down(finger, point)
      2..=4 => :up(finger)
      5..=9 => :wait(1us * rng.between(-5000, 30_000))
      10 => :wheel(point, between(edit rng, 0.1, 3.0))
      else => :move(finger, point)
    })
  }
}

// Half of these are -1, 0 or 1, which land exactly on the rim, the middle or another finger.
fn coarse(edit rng: Rng) -> F64 {
  if rng.chance(0.5) { F64(rng.below(3) - 1) } else { between(edit rng, -1.0, 1.0) }
}

test "whatever came before, the least move of a finger barely changes the view" (seed: u32) {
  var rng = random.new(seed), earth = hand.any_globe(edit rng, north_up: rng.chance(0.5))
  var at = [Point { x: 0.0, y: 0.0 }; 3]
  for _ in 0..50 {
    finger = rng.below(3)
    at[finger] = helpers.any_point(edit rng)
    match rng.below(6) {
      0..=1 => earth.pointer_down(finger, at[finger], 0s)
      2 => earth.pointer_up(finger, 0s)
      else => earth.pointer_move(finger, at[finger], 0s)
    }

    before = earth.view()
    nudged = rng.below(3)
    at[nudged].x += 1e-6
    earth.pointer_move(nudged, at[nudged], 0s)
    expect turn_between(before, earth.view()) < 0.001
    expect (earth.view().zoom / before.zoom).is_near(1.0, 0.001)
  }
}
