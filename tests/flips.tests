// With north up, no drag, pinch or wheel flips the view. A flip is a half turn about a pole, or a
// tilt that leaves one pole for the other when the hand is pulling the opposite way.

import globe { Globe, Options, Point, View }
import random { Rng }
import ../src/helpers { any_point, between, from_middle, lenses, place, screen }
import ./support/hand {
  any_upright, astride, by_turns, line_by, middle_of, miss, pan_between, pixels_inside_rim,
  without_pointers,
}

// These have any lens and limits. Half have so much gain that it can't hide a flip by slowing it.
fn any_zoomed(edit rng: Rng) -> Globe {
  var earth = any_upright(edit rng, lenses)
  if rng.chance(0.5) {
    earth.set_options(Options { ..earth.options(), max_gain: 1e6 })
  }

  latitude = if rng.chance(0.3) {
    90.0.copysign(rng.normal())
  } else {
    earth.view().center.latitude
  }

  zoom = 2.0.pow(between(edit rng, -1.0, 1.5))
  earth.jump_to(View { center: place(latitude, earth.view().center.longitude), zoom })
  earth
}

fn any_on_the_middle_line(edit rng: Rng) -> Point {
  from_middle(0.0, between(edit rng, -450.0, 450.0))
}

// Whether a point is in the last two pixels before the rim, where the grip isn't exact.
fn is_at_rim(earth: Globe, point: Point) -> Bool {
  pixels_inside_rim(earth, point) is some(pixels) and 0.0 <= pixels <= 2.0
}

// Zooming in about a point counts as pulling that point toward the middle.
fn expect_tilt_with_hand(before: Globe, from: Point, after: Globe, to: Point) {
  if is_at_rim(before, from) or is_at_rim(after, to) { return }
  down = (to.y - 300.0) / after.view().zoom - (from.y - 300.0) / before.view().zoom
  expect (after.view().center.latitude - before.view().center.latitude) * down.sign() > -1e-9
}

test "a chart waits at its pole, however far from the middle the place or the pointer is" {
  north = each(1.0, -1.0)
  (from, to) = each((200.0, -290.0), (100.0, -390.0))
  start = View { center: place(80.0 * north, 0.0), zoom: 0.5 }
  var sky = Globe(screen, Options { lens: :stereographic }, start)
  sky.pointer_down(1, from_middle(0.0, from * north), 0s)
  for point in line_by(from_middle(0.0, from * north), from_middle(0.0, to * north), 10.0) {
    sky.pointer_move(1, point, 0s)
    expect sky.view().center.latitude * north > 80.0
  }
}

test "a notch of the wheel doesn't send a chart from one pole to the other" {
  start = View { center: place(-90.0, 0.0), zoom: 1.35 }
  var sky = Globe(screen, Options { lens: :stereographic }, start)
  sky.zoom_at(Point { x: 799.0, y: 580.0 }, 1.25)
  expect sky.view().center.latitude < -60.0
}

test "a drag along the middle line only tilts the view, and never against the hand" (seed: u32) {
  var rng = random.new(seed), earth = any_zoomed(edit rng), at = any_on_the_middle_line(edit rng)
  start = earth.view()
  earth.pointer_down(1, at, 0s)
  for _ in 0..4 {
    for point in line_by(at, any_on_the_middle_line(edit rng), [3.0, 20.0, 900.0][rng.below(3)]) {
      before = without_pointers(earth)
      earth.pointer_move(1, point, 0s)
      expect pan_between(start, earth.view()).abs() < 1e-6
      expect_tilt_with_hand(before, at, earth, point)
      at = point
    }
  }
}

test "a pinch along the middle line only tilts the view, and never against the hand" (seed: u32) {
  var rng = random.new(seed), earth = any_zoomed(edit rng), has_left = false
  start = earth.view()
  middle = from_middle(0.0, between(edit rng, -1.0, 1.0) * (earth.frame().rim else 300.0))
  held = earth.place_at(middle) else panic("that's on the sphere")
  var at = astride(middle, 150.0, 90.0)
  for finger, point in at { earth.pointer_down(finger, point, 0s) }
  for _ in 0..4 {
    end = astride(any_on_the_middle_line(edit rng), between(edit rng, 60.0, 400.0), 90.0)
    for (finger, point) in by_turns(at, end, [3.0, 20.0][rng.below(2)]) {
      (before, from) = (without_pointers(earth), middle_of(at))
      at[finger] = point
      earth.pointer_move(finger, point, 0s)
      expect pan_between(start, earth.view()).abs() < 1e-6

      // A place that lags after the rim goes on catching up, whichever way the fingers jitter.
      to = middle_of(at)
      untilted = Globe(screen, earth.options(), View { ..before.view(), zoom: earth.view().zoom })
      has_left = has_left or (pixels_inside_rim(before, from) else 300.0) <= 2.0
      if has_left and miss(earth, held, to) < miss(untilted, held, to) { continue }
      expect_tilt_with_hand(before, from, earth, to)
    }
  }
}

test "a wheel on the middle line only tilts the view, and never against the hand" (seed: u32) {
  var rng = random.new(seed), earth = any_zoomed(edit rng)
  for _ in 0..30 {
    (before, point) = (without_pointers(earth), any_on_the_middle_line(edit rng))
    earth.zoom_at(point, between(edit rng, -1.0, 1.0).exp())
    expect pan_between(before.view(), earth.view()).abs() < 1e-6
    expect_tilt_with_hand(before, point, earth, point)
  }
}

test "wherever it points, a notch of the wheel never pans the view a quarter turn" (seed: u32) {
  var rng = random.new(seed)
  for _ in 0..20 {
    var earth = any_zoomed(edit rng)
    (point, factor) = (any_point(edit rng), between(edit rng, 0.8, 1.25))
    for _ in 0..10 {
      before = earth.view()
      earth.zoom_at(point, factor)
      expect pan_between(before, earth.view()).abs() < 90.0
    }
  }
}

test "a pinch that zooms while it pulls a place across the pole doesn't flip the view" (seed: u32) {
  var rng = random.new(seed)
  north = 1.0.copysign(rng.normal())
  options = Options { lens: lenses[rng.below(lenses.size)], is_mirrored: rng.chance(0.5) }
  start = View { center: place(north * between(edit rng, 75.0, 90.0), 0.0) }
  var earth = Globe(screen, options, start)

  // The place is past the pole, and a little to one side.
  held = place(north * between(edit rng, 60.0, 75.0), between(edit rng, 172.0, 188.0))
  :visible(middle) = earth.to_screen(held) else panic("it's within 45 degrees of the middle")
  angle = between(edit rng, 0.0, 360.0)
  from = astride(middle, 150.0, angle)
  end = Point { ..middle, y: 300.0 + north * between(edit rng, 0.0, 200.0) }
  to = astride(end, between(edit rng, 120.0, 450.0), angle)
  for finger, point in from { earth.pointer_down(finger, point, 0s) }
  for (finger, point) in by_turns(from, to, between(edit rng, 1.0, 10.0)) {
    earth.pointer_move(finger, point, 0s)
    expect pan_between(start, earth.view()).abs() < 90.0
  }

  expect earth.view().center.latitude == 90.0 * north
}
