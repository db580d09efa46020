// The view never jumps: what a move does is in proportion to its length, at any speed of the hand.

import globe { Globe, Options, Point, View }
import random { Rng }
import ../src/helpers { any_point, between, from_middle, middle }
import ./support/hand {
  any_globe, any_point_on, astride, by_turns, line_by, middle_of, pixels_between, turn_between,
  without_pointers,
}

// Rounding, in radians or as a fraction of the zoom.
const rounding = 1e-9

// Keeps its own list of the fingers that are down, in the order that they came.
type Hand { earth: Globe, ids: List<Int> = [], points: List<Point> = [] }

fn Hand.press(edit self, id: Int, point: Point) {
  @earth.pointer_down(id, point, 0s)
  @ids.push(id)
  @points.push(point)
}

fn Hand.lift(edit self, finger: Int) {
  @earth.pointer_up(@ids.remove(finger), 0s)
  _ = @points.remove(finger)
}

fn Hand.move(edit self, finger: Int, to: Point) {
  before = without_pointers(@earth)
  from = copy @points
  @points[finger] = to
  @earth.pointer_move(@ids[finger], to, 0s)
  if finger >= 2 {
    expect @earth.view() == before.view()
  } else if from.size == 1 {
    expect @earth.view().zoom == before.view().zoom
    expect turn_of(before, @earth) <= largest_drag(@earth, from[0], to, 1.0) + rounding
  } else {
    expect_steady_pinch(before, [from[0], from[1]], @earth, [@points[0], @points[1]])
  }
}

fn Hand.wheel(edit self, point: Point, factor: F64) {
  before = without_pointers(@earth)
  @earth.zoom_at(point, factor)
  carried = scaled(point, @earth.view().zoom / before.view().zoom)
  expect turn_of(before, @earth) <= largest_drag(@earth, carried, point, 1.0) + rounding
}

fn turn_of(before: Globe, after: Globe) -> F64 {
  turn_between(before.view(), after.view()).to_radians()
}

// Returns where a zoom about the middle carries a point.
fn scaled(point: Point, ratio: F64) -> Point {
  from_middle((point.x - middle.x) * ratio, (middle.y - point.y) * ratio)
}

// Returns the radians that the gain allows for some pixels. With north up, the pan and the tilt
// each get that much.
fn gain_for(earth: Globe, pixels: F64) -> F64 {
  axes = if earth.options().north_up { 2.0 } else { 1.0 }
  axes.sqrt() * earth.options().max_gain * pixels / min(earth.frame().scale, 300.0)
}

// Returns the radians that a drag may turn the view, by rolling it and by some times the gain.
fn largest_drag(earth: Globe, from: Point, to: Point, times: F64) -> F64 {
  // A pixel covers the most surface two pixels inside the rim, where the easing begins.
  furthest = max(pixels_between(from, middle), pixels_between(to, middle))
  per_pixel = if earth.frame().rim is some(rim) {
    if furthest > 0.8 * rim { 0.51 / rim.sqrt() } else { 1.7 / rim }
  } else {
    1.0 / earth.frame().scale
  }

  pixels = pixels_between(from, to)
  per_pixel * pixels + times * gain_for(earth, pixels)
}

fn expect_steady_pinch(before: Globe, from: [Point; 2], after: Globe, to: [Point; 2]) {
  options = after.options()
  travel = pixels_between(from[0], to[0]) + pixels_between(from[1], to[1])
  spreads = [max(pixels_between(from[0], from[1]), 1.0), max(pixels_between(to[0], to[1]), 1.0)]
  stretch = travel / min(spreads[0], spreads[1])

  // A free sphere also corrects the zoom for its curvature.
  ratio = after.view().zoom / before.view().zoom
  zoom_gain = if options.north_up { 1.0 } else { 1.0 + options.max_gain }
  expect ratio.ln().abs() <= zoom_gain * stretch + rounding

  (start, end) = (middle_of(from), middle_of(to))
  if options.north_up {
    // Coming back along its way out, it may also have to undo a longer move than this one.
    most = largest_drag(after, scaled(start, ratio), end, 5.0) + gain_for(after, 2.0 * travel)
    expect turn_of(before, after) <= most + rounding
  } else if stretch < 0.1 {
    // It drags, twists, and then corrects each finger. The zoom of that drag isn't shown, so this
    // takes the worse of the two ends of its range.
    ratios = [1.0 + stretch, 1.0 / (1.0 + stretch)]
    dragged = ratios.map(by => largest_drag(before, scaled(start, by), end, 1.0)).max() else 0.0
    expect turn_of(before, after) <= 1.2 * (dragged + stretch + gain_for(before, travel)) + rounding
  }
}

// These have any lens. Half have the usual gain, and the others less, so that a jump stands out.
fn any_hand(edit rng: Rng, north_up: Bool) -> Hand {
  var earth = any_globe(edit rng, north_up)
  max_gain = if rng.chance(0.5) { 12.0 } else { between(edit rng, 1.0, 12.0) }
  earth.set_options(Options { ..earth.options(), max_gain })
  Hand { earth }
}

// From a hundredth of a pixel, which is a resting finger, to the 100 of a fast sweep.
fn any_step(edit rng: Rng, from: Point) -> Point {
  (pixels, angle) = (10.0.pow(between(edit rng, -2.0, 2.0)), between(edit rng, 0.0, 6.3))
  Point { x: from.x + pixels * angle.cos(), y: from.y + pixels * angle.sin() }
}

test "as fingers land, move and lift and a wheel turns, the view never jumps" (seed: u32) {
  var rng = random.new(seed), touch = any_hand(edit rng, north_up: rng.chance(0.5))
  for id in 0..30 {
    count = touch.ids.size
    if count == 0 or count < 3 and rng.chance(0.15) {
      touch.press(id, any_point(edit rng))
      continue
    }

    finger = rng.below(count)
    match rng.below(10) {
      0 => touch.lift(finger)
      1 => touch.wheel(any_point(edit rng), 1.0 + rng.normal().clamp(-3.0, 3.0).powi(3) / 100.0)
      2..=3 => for point in line_by(touch.points[finger], any_point(edit rng), 30.0) {
        touch.move(finger, point)
      }
      else => touch.move(finger, any_step(edit rng, touch.points[finger]))
    }
  }
}

// Two fingers go out, pinch there, and come back with another spread. Now and then one trembles.
fn expect_steady_round_trip(seed: u32) {
  var rng = random.new(seed), touch = any_hand(edit rng, north_up: true)
  touch.earth.jump_to(View { ..touch.earth.view(), zoom: 1.0 })
  (start, far) = (any_point_on(touch.earth, edit rng, 0.9), any_point(edit rng))
  angle = between(edit rng, 0.0, 360.0)
  var spread = 160.0
  for id, point in astride(start, spread, angle) { touch.press(id, point) }
  for end in [far, far, start] {
    spread *= between(edit rng, 0.8, 1.25)
    from = [touch.points[0], touch.points[1]]
    for (finger, point) in by_turns(from, astride(end, spread, angle), 10.0) {
      touch.move(finger, point)
      if rng.chance(0.3) { touch.move(finger, trembled(edit rng, point)) }
    }
  }
}

fn trembled(edit rng: Rng, point: Point) -> Point {
  Point { x: point.x + rng.normal() / 100.0, y: point.y + rng.normal() / 100.0 }
}

test "a drag that comes back to one side of its way out doesn't jump" (seed: u32) {
  var rng = random.new(seed), touch = any_hand(edit rng, north_up: true)
  touch.earth.jump_to(View { ..touch.earth.view(), zoom: between(edit rng, 0.6, 1.2) })
  (start, far) = (any_point_on(touch.earth, edit rng, 0.9), any_point(edit rng))
  touch.press(0, start)
  for end in [far, any_step(edit rng, far), any_step(edit rng, start)] {
    for point in line_by(touch.points[0], end, between(edit rng, 5.0, 30.0)) {
      touch.move(0, point)
      if rng.chance(0.3) { touch.move(0, trembled(edit rng, point)) }
    }
  }
}

// Each stretch is along one line, so it goes back over the last one, or on beyond its start.
test "a drag that goes to and fro on the very same line doesn't jump" (seed: u32) {
  var rng = random.new(seed), touch = any_hand(edit rng, north_up: true)
  touch.earth.jump_to(View { ..touch.earth.view(), zoom: between(edit rng, 0.6, 1.2) })
  start = any_point_on(touch.earth, edit rng, 0.9)
  ends = astride(start, 900.0, between(edit rng, 0.0, 360.0))
  stops = line_by(ends[0], ends[1], 50.0)
  touch.press(0, start)
  for _ in 0..6 {
    (end, pixels) = (stops[rng.below(stops.size)], 10.0.pow(between(edit rng, 0.5, 2.5)))
    for point in line_by(touch.points[0], end, pixels) { touch.move(0, point) }
  }
}

test "a pinch that comes back at another zoom doesn't jump" (seed: u32) {
  expect_steady_round_trip(seed)
}

test "a trembling finger doesn't snap the view back to its way out" { expect_steady_round_trip(0) }

test "a view that retracing has taken off its limit doesn't snap back to it" {
  expect_steady_round_trip(4134)
}
