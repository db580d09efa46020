// Drags with north up that go out and come back.

import globe { Globe, Lens, Options, Place, Point, View }
import random { Rng }
import ../src/helpers { any_point, at, between, from_middle, lenses, middle, place }
import ./support/hand {
  any_magnified, any_point_on, any_upright, line, line_by, looking_at, miss, pixels_between,
  shift_since, turn_between,
}

// One finger at a point, or two on either side of it, which move by turns.
type Hand { earth: Globe, fingers: List<Point>, at: Point, held: Place, start: View }

const one_finger: List<Point> = [Point { x: 0.0, y: 0.0 }]
const two_fingers: List<Point> = [Point { x: -50.0, y: 0.0 }, Point { x: 50.0, y: 0.0 }]

const outside_lenses: List<Lens> = [:orthographic, :perspective(1.5), :perspective(3.0)]

// What one move did: the degrees that the view turned and that its latitude rose, and the pixels
// that the picture shifted.
data Move { turn: F64, tilt: F64, shift: F64 }

fn any_fingers(edit rng: Rng) -> List<Point> {
  if rng.chance(0.5) { one_finger } else { two_fingers }
}

// Returns the pixels in a move. Two fingers that took turns at a long one would be a pinch.
fn Hand.any_speed(self, edit rng: Rng) -> F64 {
  speeds = if @fingers.size == 1 { [1.0, 10.0, 70.0, 2000.0] } else { [1.0, 3.0, 7.0, 10.0] }
  speeds[rng.below(4)]
}

// Returns the point that is this many pixels from the middle, in a direction given in degrees.
fn around(radius: F64, degrees: F64) -> Point {
  from_middle(radius * degrees.to_radians().cos(), radius * degrees.to_radians().sin())
}

fn Hand.new(take earth: Globe, at: Point, fingers: [Point] = one_finger) -> Hand {
  for id, finger in fingers { earth.pointer_down(id, shifted(at, finger), 0s) }
  held = earth.place_at(at) else panic("the test grabbed off the rim")
  Hand { start: earth.view(), earth, fingers: copy fingers, at, held }
}

fn shifted(point: Point, by: Point) -> Point { Point { x: point.x + by.x, y: point.y + by.y } }

fn Hand.move(edit self, to: Point) -> Move {
  before = @earth.view()
  for id, finger in @fingers { @earth.pointer_move(id, shifted(to, finger), 0s) }
  @at = to
  after = @earth.view()
  Move {
    turn: turn_between(before, after),
    tilt: after.center.latitude - before.center.latitude,
    shift: shift_since(@earth, before),
  }
}

// Goes in a straight line, in equal moves of about this many pixels.
fn Hand.go(edit self, to: Point, pixels: F64 = 10.0) -> List<Move> {
  line_by(@at, to, pixels).map(point => @move(point))
}

fn Hand.expect_back(self) {
  expect miss(@earth, @held, @at) < 1e-6
  expect turn_between(@start, @earth.view()) < 1e-6
}

test "down past the rim and back, the view never tilts against the pointer" {
  (latitude, options, depth) = each(
    (30.0, Options {}, 400.0),
    (30.0, Options {}, 600.0),
    (30.0, Options { max_latitude: 60.0 }, 400.0),
    (50.0, Options { lens: :perspective(3.0) }, 400.0),
  )

  pixels = each(10.0, 1.0)
  var hand = Hand(looking_at(latitude, options), middle, each(one_finger, two_fingers))
  expect hand.go(from_middle(0.0, -depth), pixels).all(move => move.tilt > -1e-9)
  expect hand.go(middle, pixels).all(move => move.tilt < 1e-9)
  hand.expect_back()
}

test "a slanting drag past the rim comes back gently" {
  var hand = Hand(looking_at(30.0), middle)
  for point in [Point { x: 640.0, y: 620.0 }, middle] {
    expect hand.go(point).all(move => move.turn <= 10.0)
  }

  hand.expect_back()
}

test "a drag that comes back by another route catches up gently" {
  var hand = Hand(looking_at(0.0), middle)
  for point in [Point { x: 760.0, y: 300.0 }, Point { x: 760.0, y: 30.0 }, middle] {
    expect hand.go(point).all(move => move.turn <= 15.0)
  }

  hand.expect_back()
}

test "no move of a straight drag over the rim turns further coming back than going out" (
  seed: u32,
) {
  var rng = random.new(seed)
  earth = any_upright(edit rng, outside_lenses)
  start = any_point_on(earth, edit rng, 0.999)
  var hand = Hand(earth, start, any_fingers(edit rng))
  out = hand.go(around(between(edit rng, 310.0, 700.0), between(edit rng, 0.0, 360.0)))
  for i, back in hand.go(start).reversed() { expect back.turn <= out[i].turn + 5.0 }
}

test "up and down the middle, at any speeds, the view never tilts against the pointer" (seed: u32) {
  var rng = random.new(seed)
  earth = any_upright(edit rng, outside_lenses)
  var hand = Hand(earth, from_middle(0.0, between(edit rng, -299.0, 299.0)), any_fingers(edit rng))
  for _ in 0..4 {
    to = from_middle(0.0, between(edit rng, -900.0, 900.0))
    down = 1.0.copysign(to.y - hand.at.y)
    expect hand.go(to, hand.any_speed(edit rng)).all(move => move.tilt * down > -1e-9)
  }
}

fn expect_gentle_return(seed: u32) {
  var rng = random.new(seed)
  earth = any_upright(edit rng, outside_lenses)
  var hand = Hand(earth, any_point_on(earth, edit rng, 0.3))
  (radius, leaves) = (between(edit rng, 330.0, 500.0), between(edit rng, 0.0, 360.0))
  sweep = between(edit rng, 30.0, 330.0)
  for step in 0..=10 {
    _ = hand.go(around(radius, leaves + sweep * F64(step) / 10.0))
  }

  for point in line_by(hand.at, middle, 10.0) {
    expect hand.move(point).turn <= 15.0
    if miss(hand.earth, hand.held, point) < 1e-6 { break }
  }
}

test "a place that comes back over the rim by another route catches up without a jump" (seed: u32) {
  expect_gentle_return(seed)
}

test "the roll at the rim doesn't buy a faster pan near a pole" {
  expect_gentle_return(2_258_642_704)
}

test "a long move back over the rim doesn't swing a place that is past the pole around it" {
  var hand = Hand(looking_at(-78.0), from_middle(0.0, -248.0))
  _ = hand.go(from_middle(0.0, 436.0))
  for up in [-366.0, -186.0] { _ = hand.move(from_middle(0.0, up)) }
  expect turn_between(hand.earth.view(), View { center: place(-90.0, 0.0) }) < 1e-6
}

// Side by side, the fingers spread on each step out, and don't on the step back.
test "two fingers undo a swing that took the whole gain" {
  start = from_middle(256.7, 90.8)
  var hand = Hand(looking_at(89.9, Options { lens: :perspective(1.5) }), start, two_fingers)
  out = hand.go(from_middle(225.9, -510.1))
  for i, back in hand.go(start).reversed() { expect back.turn <= out[i].turn + 5.0 }
}

test "a sideways drag that stays on the sphere has its place again" {
  start = Point { x: 340.0, y: 280.0 }
  var hand = Hand(looking_at(40.0), start)
  pixels = each(10.0, 1.0)
  for point in [Point { x: 140.0, y: 294.0 }, start] { _ = hand.go(point, pixels) }
  hand.expect_back()
}

test "a sideways drag that leaves the sphere has its place again" {
  start = Point { x: 320.0, y: 240.0 }
  var hand = Hand(looking_at(45.0, Options { lens: :perspective(3.0) }), start)
  for point in [Point { x: 0.0, y: 300.0 }, start] { _ = hand.go(point) }
  hand.expect_back()
}

test "a place that was grabbed just past the pole has its place again" {
  start = from_middle(293.0, 20.0)
  var hand = Hand(looking_at(83.0), start)
  _ = hand.go(from_middle(35.0, -80.0), 70.0)
  _ = hand.go(start)
  hand.expect_back()
}

test "a fast drag that comes back doesn't take its place the long way around the pole" {
  start = from_middle(-79.6, 181.5)
  var hand = Hand(looking_at(64.7, Options { lens: :perspective(2.5), max_gain: 3.87 }), start)
  _ = hand.move(from_middle(222.8, 225.5))
  _ = hand.go(start, 70.0)
  hand.expect_back()
}

test "a straight drag that comes back has its place again, for any lens and speeds" (seed: u32) {
  var rng = random.new(seed)
  for _ in 0..20 {
    earth = any_upright(edit rng, lenses)
    start = any_point_on(earth, edit rng, 0.99)
    var hand = Hand(earth, start, any_fingers(edit rng))
    for point in [any_point(edit rng), start] { _ = hand.go(point, hand.any_speed(edit rng)) }
    expect miss(hand.earth, hand.held, start) < 1.0
  }
}

// Such a place changes branches on the way out, and holding it takes the most gain.
test "a straight drag from near the widest point of a parallel has its place again, at any gain" (
  seed: u32,
) {
  var rng = random.new(seed)
  for _ in 0..20 {
    options = Options {
      lens: lenses[rng.below(lenses.size)],
      max_gain: between(edit rng, 1.0, 20.0),
    }

    earth = looking_at(between(edit rng, 60.0, 90.0), options)
    held =
      place(between(edit rng, 20.0, 80.0), between(edit rng, 75.0, 105.0).copysign(rng.normal()))
    :visible(start) = earth.to_screen(held) else continue
    var hand = Hand(earth, start)
    for point in [any_point(edit rng), start] { _ = hand.go(point, hand.any_speed(edit rng)) }
    expect miss(hand.earth, hand.held, start) < 1.0
  }
}

// Each move back can pan the view a long way, but it takes several to make a half turn.
test "a fast drag past a pole has its place again, at a low gain" (seed: u32) {
  var rng = random.new(seed)
  for _ in 0..100 {
    options = Options {
      lens: lenses[rng.below(lenses.size)],
      max_gain: between(edit rng, 2.0, 8.0),
    }

    earth = looking_at(between(edit rng, 50.0, 90.0), options)
    held = place(between(edit rng, 70.0, 85.0), between(edit rng, -180.0, 180.0))
    :visible(start) = earth.to_screen(held) else panic("it's within 60 degrees of the middle")
    var hand = Hand(earth, start)
    for point in [any_point(edit rng), start] { _ = hand.go(point, between(edit rng, 40.0, 200.0)) }
    expect miss(hand.earth, hand.held, start) < 1.0
  }
}

// A real pointer reports whole pixels, and doesn't come back on just the same line.
test "a sideways drag that comes back a little to one side has its place again" (seed: u32) {
  var rng = random.new(seed)
  for _ in 0..20 {
    north = if rng.chance(0.5) { 1.0 } else { -1.0 }
    start = from_middle(between(edit rng, -60.0, 60.0), between(edit rng, -30.0, 30.0))
    var hand = Hand(looking_at(north * between(edit rng, 30.0, 60.0)), start)
    end = around(between(edit rng, 200.0, 295.0), between(edit rng, -20.0, 20.0))
    aside = Point { ..end, y: end.y + between(edit rng, -10.0, 10.0) }
    pixels = hand.any_speed(edit rng)
    for point in line_by(start, end, pixels) + line_by(aside, start, pixels) {
      _ = hand.move(Point { x: point.x.round(), y: point.y.round() })
    }

    expect miss(hand.earth, hand.held, hand.at) < 1.0
  }
}

test "a drag that turns corners has its place again when it comes back the way it went" (
  seed: u32,
) {
  var rng = random.new(seed)
  for _ in 0..20 {
    earth = any_upright(edit rng, lenses)
    start = any_point_on(earth, edit rng, 0.99)
    var hand = Hand(earth, start)
    (first, second, pixels) = (any_point(edit rng), any_point(edit rng), hand.any_speed(edit rng))
    for point in [first, second, first, start] { _ = hand.go(point, pixels) }
    expect miss(hand.earth, hand.held, start) < 1.0
  }
}

test "a fast drag that doubles back beside its press has its place again" {
  options = Options { lens: :stereographic, min_latitude: -4.5, max_latitude: 59.4 }
  (start, first) = (from_middle(194.0, 85.0), from_middle(198.0, 163.0))
  var hand = Hand(looking_at(9.4, options), start)
  for point in [first, from_middle(280.0, -142.0), first, start] { _ = hand.go(point, 70.0) }
  hand.expect_back()
}

test "a drag that doubles back beside its press, or its first stretch, has its place again" {
  (latitude, start, first, second, moves) = each(
    (-45.0, at(150.0, 320.0), at(70.0, 300.0), at(150.0, 310.0), 100),
    (55.0, at(430.0, 80.0), at(600.0, -60.0), at(190.0, 310.0), 40),
    (-65.0, at(440.0, 490.0), at(700.0, 620.0), at(170.0, 380.0), 40),
  )

  var hand = Hand(looking_at(latitude), start)
  for corner in [first, second, first, start] {
    for point in line(hand.at, corner, moves) { _ = hand.move(point) }
  }

  hand.expect_back()
}

test "a drag with 100 corners goes back through the views of its way out" {
  // The stretches make a star, or a zigzag with a pixel or two between them.
  var hand = Hand(looking_at(30.0), middle), path: List<Point> = [middle]
  degrees = each(119.0, 179.8)
  for corner in 0..=100 {
    path += line_by(path[path.size - 1], around(380.0, degrees * F64(corner)), 20.0)
  }

  hand.expect_same_views_back(path)
}

// Goes along a path that starts at the hand, and back through the same points.
fn Hand.expect_same_views_back(edit self, path: [Point]) {
  var views = List<View>()
  for point in path {
    _ = @move(point)
    views.push(@earth.view())
  }

  for i, point in reverse path {
    _ = @move(point)
    expect turn_between(views[i], @earth.view()) < 1e-6
  }
}

// These have any lens, limits, gain and zoom.
fn any_hand(edit rng: Rng) -> Hand {
  var earth = any_upright(edit rng, lenses)
  max_gain = if rng.chance(0.5) { 12.0 } else { between(edit rng, 1.0, 20.0) }
  earth.set_options(Options { ..earth.options(), max_gain })
  earth.jump_to(View { ..earth.view(), zoom: 2.0.pow(between(edit rng, -1.0, 1.5)) })
  start = any_point_on(earth, edit rng, 0.99)
  Hand(earth, start)
}

// Returns a point that is from a hundredth of a pixel to 30 pixels from another.
fn any_point_beside(edit rng: Rng, point: Point) -> Point {
  (pixels, angle) = (10.0.pow(between(edit rng, -2.0, 1.5)), between(edit rng, 0.0, 6.3))
  shifted(point, at(pixels * angle.cos(), pixels * angle.sin()))
}

test "however near its stretches pass, a retraced drag goes back through the same views" (
  seed: u32,
) {
  var rng = random.new(seed)
  for _ in 0..10 {
    var hand = any_hand(edit rng), path: List<Point> = [hand.at]
    path += line_by(hand.at, any_point(edit rng), between(edit rng, 2.0, 70.0))
    for _ in 0..=rng.below(5) {
      earlier = if rng.chance(0.5) { path[0] } else { path[rng.below(path.size)] }
      corner = if rng.chance(0.7) {
        any_point_beside(edit rng, earlier)
      } else {
        any_point(edit rng)
      }

      path += line_by(path[path.size - 1], corner, between(edit rng, 2.0, 70.0))
    }

    hand.expect_same_views_back(path)
  }
}

test "going out and back leaves no trace, so the same way out has the same views again" (
  seed: u32,
) {
  var rng = random.new(seed)
  for _ in 0..20 {
    var hand = any_hand(edit rng)
    out = [hand.at] + line_by(hand.at, any_point(edit rng), between(edit rng, 5.0, 70.0))
    hand.expect_same_views_back(out + out.reversed() + line(hand.at, any_point(edit rng), 10))
  }
}

// On a coarse grid, stretches run along each other, through the press and past their own corners.
test "a drag that runs over its own way has its place again, at any speeds" (seed: u32) {
  var rng = random.new(seed)
  for _ in 0..10 {
    var hand = any_hand(edit rng), corners: List<Point> = [hand.at]
    (side, rows) = (between(edit rng, 10.0, 200.0), rng.below(2))
    for _ in 0..8 {
      (column, row) = (rng.below(5) - 2, rng.below(2 * rows + 1) - rows)
      corners.push(shifted(hand.at, at(side * F64(column), side * F64(row))))
    }

    for corner in corners + corners.reversed() { _ = hand.go(corner, hand.any_speed(edit rng)) }
    hand.expect_back()
  }
}

// Holding this place takes a gain of about 8, and one that is catching up only gets 5.
test "a place that has caught up after the rim has its whole gain again" {
  start = from_middle(0.0, -36.0)
  var hand = Hand(looking_at(90.0), start)
  for point in [from_middle(0.0, 340.0), from_middle(120.0, 340.0), start] {
    _ = hand.go(point, 2.0)
  }

  expect miss(hand.earth, hand.held, start) < 1e-6
  for point in line_by(start, from_middle(each(-20.0, 20.0), -28.0), 1.0) {
    _ = hand.move(point)
    expect miss(hand.earth, hand.held, point) < 1e-6
  }
}

test "a place catches up at five times the rate of a drag in the middle" {
  var hand = Hand(looking_at(50.0), middle)
  for degrees in 0..=180 by 10 { _ = hand.go(around(350.0, F64(degrees))) }
  _ = hand.go(from_middle(-285.0, 0.0), 1.0)
  fastest = hand.go(middle, 1.0).map(move => move.turn).max() else 0.0
  expect fastest.is_near((5.0 / 300.0).to_degrees(), 1e-3)
  hand.expect_back()
}

test "a place that has caught up after the rim can circle the pole again" {
  start = from_middle(0.0, -150.0)
  var hand = Hand(looking_at(90.0), start)
  for point in [from_middle(0.0, 340.0), start] { _ = hand.go(point) }
  for degrees in 1..=360 {
    _ = hand.move(around(152.0, F64(degrees) - 90.0))
    expect turn_between(hand.earth.view(), View { center: place(90.0, -F64(degrees)) }) < 15.0
  }
}

test "seen from close by, a place catches up no faster than it does on a whole globe" {
  var hand = Hand(looking_at(50.0, Options { lens: :perspective(1.1) }), middle)
  for degrees in 0..=180 by 10 { _ = hand.go(around(350.0, F64(degrees))) }
  _ = hand.go(from_middle(-285.0, 0.0), 1.0)
  expect hand.go(middle, 1.0).all(move => move.shift < 5.01)
  hand.expect_back()
}

test "at any magnification, catching up moves the picture at most five times as fast as the hand" (
  seed: u32,
) {
  var rng = random.new(seed), hand = Hand(any_magnified(edit rng, north_up: true), middle)
  rim = hand.earth.frame().rim else panic("a globe has a rim")
  (leaves, sweep) = (between(edit rng, 0.0, 360.0), between(edit rng, 60.0, 300.0))
  for step in 0..=10 {
    _ = hand.go(around(rim + 80.0, leaves + sweep * F64(step) / 10.0), 30.0)
  }

  // Near the rim the sphere rolls faster than that anyway, and near the middle is the way out.
  (from, to) = (around(0.8 * rim, leaves + sweep), around(30.0, leaves + sweep))
  _ = hand.go(from)
  for point in line_by(from, to, 2.0) {
    if miss(hand.earth, hand.held, hand.at) < 0.01 { break }
    pixels = pixels_between(hand.at, point)
    expect hand.move(point).shift < 5.1 * pixels
  }
}
