// Checks each move of a gesture with north up against the documented limits of the grip.
//
// At most two views with north up have a place under the pointer, one for each branch of its
// parallel: in front of the pole, and past it. A move has to reach the nearer one, or go toward it
// as far as the gain allows. Where the limits allow neither, the view has to go to the limit and
// wait there.

import globe { Globe, Options, Place, Point, View }
import random { Rng }
import ../src/helpers { any_point, between, from_middle, lenses, place, screen }
import ./support/hand {
  any_point_on, any_upright, astride, by_turns, centered, line_by, middle_of, miss, pan_between,
  pixels_between, pixels_inside_rim, turn_between, wheel_limit, without_pointers,
}
import ./support/textbook

// In degrees. Beside the widest point of a parallel, an angle loses half of its digits.
const rounding = 1e-5

// A pan and a tilt, in degrees.
data Turn { pan: F64, tilt: F64 }

// Where a point aims, in a view of latitude 0 and longitude 0.
data Aim {
  // How far to the east, in radii.
  across: F64,
  // The degrees above the middle, about the axis of a tilt.
  height: F64,
  // The turn that would roll the middle of the view there.
  roll: Turn,
  way: textbook.Course,
}

fn aim_at(options: Options, zoom: F64, point: Point) -> Aim {
  level = Globe(screen, Options { ..options, north_up: false }, View { zoom })
  seen = level.place_at(point) else panic("the test stays on the sphere")
  way = textbook.course(place(0.0, 0.0), seen)
  (east, north) = (way.bearing.sin(), way.bearing.cos())
  Aim {
    across: way.angle.sin() * east,
    height: (way.angle.sin() * north).atan2(way.angle.cos()).to_degrees(),
    roll: Turn { pan: way.angle.to_degrees() * east, tilt: way.angle.to_degrees() * north },
    way,
  }
}

// One move. It starts from where the new zoom alone would have carried the pointer's place.
data Move { held: Place, before: View, after: Globe, from: Aim, to: Aim, point: Point, pixels: F64 }

fn Move.new(held: Place, before: View, from: Point, after: Globe, to: Point) -> Move {
  (zoom, ratio) = (after.view().zoom, after.view().zoom / before.zoom)
  start = from_middle((from.x - 400.0) * ratio, (300.0 - from.y) * ratio)
  Move {
    held,
    before,
    after: without_pointers(after),
    from: aim_at(after.options(), zoom, start),
    to: aim_at(after.options(), zoom, to),
    point: to,
    pixels: pixels_between(start, to),
  }
}

fn Move.made(self) -> Turn {
  view = @after.view()
  Turn { pan: pan_between(@before, view), tilt: view.center.latitude - @before.center.latitude }
}

// Returns the radius of the place's parallel.
fn Move.parallel(self) -> F64 { @held.latitude.to_radians().cos() }

// Returns how many degrees east of the middle the place is after a pan.
fn Move.east(self, pan: F64) -> F64 { centered(@held.longitude - @before.center.longitude - pan) }

// Returns the degrees that the gain allows, on top of a plain roll.
fn Move.full_gain(self) -> F64 {
  (@after.options().max_gain * @pixels / min(@after.frame().scale, 300.0)).to_degrees()
}

// A pan gets less of that for a place beside a pole, and a tilt at the far left and right.
fn Move.faded_gain(self) -> Turn {
  scale = @after.frame().scale
  beside_pole = min(scale, 300.0) / @after.options().max_gain
  Turn {
    pan: @full_gain() * min(@parallel() * scale / beside_pole, 1.0).powi(2),
    tilt: @full_gain() * min(2.0 * (1.0 - @to.across.powi(2)), 1.0),
  }
}

// Returns the tilt that would bring the place level with the pointer after a pan. It's none if
// they're over a half turn apart, where flips.tests says which way to go.
fn Move.tilt_after(self, pan: F64) -> F64? {
  depth = @parallel() * @east(pan).to_radians().cos()
  height = @held.latitude.to_radians().sin().atan2(depth).to_degrees() - @before.center.latitude
  is_chart = @after.options().lens is :stereographic
  tilt = (if is_chart { centered(height) } else { height }) - @to.height

  // At the far left and right of a chart, a place passes behind the viewer.
  if is_chart and tilt.abs() > 330.0 { return centered(tilt) }
  if is_chart and tilt.abs() > 180.0 { none } else { tilt }
}

// Returns as much of a tilt as the latitude limits allow.
fn Move.limited(self, tilt: F64) -> F64 {
  (options, latitude) = (@after.options(), @before.center.latitude)
  (latitude + tilt).clamp(options.min_latitude, options.max_latitude) - latitude
}

// Returns the pans that put the place at the pointer's x, on the near branch and on the far one.
fn Move.pans(self) -> List<F64> {
  if @to.across.abs() > @parallel() { return [] }
  east = (@to.across / @parallel()).asin().to_degrees()
  [centered(@east(0.0) - east), centered(@east(0.0) - (180.0 - east))]
}

// Returns the turn that holds the place with this pan, unless the limits rule it out.
fn Move.hold_with(self, pan: F64) -> Turn? {
  tilt = try @tilt_after(pan)
  if @limited(tilt).is_near(tilt, rounding) { Turn { pan, tilt } } else { none }
}

// Whether the place is past the pole after a pan.
fn Move.is_past_pole(self, pan: F64) -> Bool { @east(pan).abs() > 90.0 + 1e-9 }

// Returns the one of `pans` that is on the branch that a pan leaves the place on.
fn Move.pan_beside(self, pan: F64) -> F64? {
  @pans().get(if @is_past_pole(pan) { 1 } else { 0 })
}

// Whether a turn went all the way to what was wanted, or toward it by at least this much.
fn goes_toward(made: F64, wanted: F64, least: F64) -> Bool {
  made.is_near(wanted, rounding) or least - rounding <= made * wanted.sign() <= wanted.abs()
}

// Whether a drag may leave its place behind on a chart, since no tilt of up to 45 degrees holds it.
fn Move.is_beyond_chart(self) -> Bool {
  tilts = @pans().filter_map(pan => @tilt_after(pan))
  @after.options().lens is :stereographic
    and not tilts.any(tilt => tilt.abs() <= 45.0 and (@before.center.latitude + tilt).abs() <= 90.0)
}

fn Move.expect_within_gain(self) {
  (made, gain) = (@made(), @faded_gain())
  expect made.pan.abs() <= (@to.roll.pan - @from.roll.pan).abs() + gain.pan + rounding
  expect made.tilt.abs() <= (@to.roll.tilt - @from.roll.tilt).abs() + gain.tilt + rounding
}

fn Move.expect_best_grip(self) {
  (made, gain) = (@made(), @faded_gain())
  @expect_within_gain()
  if @tilt_after(made.pan) is some(tilt) {
    expect goes_toward(made.tilt, @limited(tilt), gain.tilt)
  }

  own = @pan_beside(0.0) else return
  if @pans().any(pan => @tilt_after(pan) is none) { return }
  holds = @pans().filter_map(pan => @hold_with(pan))
  if holds.any(hold => made.pan.is_near(hold.pan, 1e-7) and made.tilt.is_near(hold.tilt, 1e-7)) {
    expect miss(@after, @held, @point) < 1e-4
  }

  nearest = holds.filter(hold => not holds.any(other => is_less(other, hold)))
  if nearest.any(hold => goes_toward(made.pan, hold.pan, gain.pan)) { return }

  // It didn't pan toward a hold, so a limit must be in the way on its own branch. That may
  // be by less than the rounding that `hold_with` allows.
  expect @tilt_after(own) is some(tilt) and not @limited(tilt).is_near(tilt, 1e-10)
  @expect_no_swing(own)
}

fn is_less(a: Turn, b: Turn) -> Bool {
  a.pan.abs() + rounding < b.pan.abs() and a.tilt.abs() + rounding < b.tilt.abs()
}

// The view may pan at a limit, but only to bring the place nearer to the pointer, and never by so
// much that it's swung across the pole. A hidden place isn't seen to be swung.
fn Move.expect_no_swing(self, own: F64) {
  if textbook.course(@before.center, @held).angle > textbook.horizon(@after.options().lens) {
    return
  }

  made = @made()
  expect made.pan.abs() <= 90.0 or @is_past_pole(made.pan) == @is_past_pole(0.0)
  is_waiting = @tilt_after(own) is some(tilt) and @limited(tilt) == 0.0
  if is_waiting {
    expect @degrees_off(made.pan) <= @degrees_off(0.0) + rounding
  }
}

// Returns how far the place would be from where the pointer aims, after a pan and no tilt.
fn Move.degrees_off(self, pan: F64) -> F64 {
  center = Place { ..@before.center, longitude: @before.center.longitude + pan }
  textbook.course(textbook.destination(center, @to.way), @held).angle.to_degrees()
}

// Follows a gesture that stays clear of the rim, and checks each of its moves.
type Watch {
  earth: Globe,
  held: Place,
  path: List<Point>,
  has_left_reach: Bool = false,
  has_turned_back: Bool = false,
}

fn Watch.new(take earth: Globe, fingers: [Point], at: Point) -> Watch {
  for finger, point in fingers { earth.pointer_down(finger, point, 0s) }
  held = earth.place_at(at) else panic("the test grabbed off the rim")
  Watch { earth, held, path: [at] }
}

fn Watch.at(self) -> Point { @path[@path.size - 1] }

// Moves a finger, which brings the pointer, or the middle of a pinch, to a point.
fn Watch.move(edit self, finger: Int, point: Point, to: Point) {
  before = @earth.view()
  @earth.pointer_move(finger, point, 0s)
  move = Move(@held, before, @at(), @earth, to)
  if pixels_between(@path[0], to) < pixels_between(@path[0], @at()) { @has_turned_back = true }

  // A gesture that comes back may be guided by the views of its way out, which coming_back.tests
  // checks. That takes the very same line, unless it has left its place's reach.
  may_be_guided = @has_turned_back and (@has_left_reach or is_on_path(to, @path))
  if not may_be_guided {
    // Where a chart waits instead of swinging is for chart.tests to check.
    if move.is_beyond_chart() { move.expect_within_gain() } else { move.expect_best_grip() }
  }

  is_in_reach = move.pan_beside(move.made().pan) is some(pan) and move.hold_with(pan) is not none
  if not is_in_reach { @has_left_reach = true }
  @path.push(to)
}

// Whether a point is within a hundredth of a pixel of a path.
fn is_on_path(point: Point, path: [Point]) -> Bool {
  for i in 1..path.size {
    (x, y) = (path[i].x - path[i - 1].x, path[i].y - path[i - 1].y)
    (right, down) = (point.x - path[i - 1].x, point.y - path[i - 1].y)
    part = ((right * x + down * y) / max(x * x + y * y, 1e-18)).clamp(0.0, 1.0)
    if (right - part * x).hypot(down - part * y) <= 0.01 { return true }
  }

  false
}

fn Watch.drag(edit self, to: Point) { @move(0, to, to) }

// These have any lens and limits. Half have the usual gain, and a third look down on a limit.
fn any_geared(edit rng: Rng) -> Globe {
  var earth = any_upright(edit rng, lenses)
  max_gain = if rng.chance(0.5) { 12.0 } else { 10.0.pow(between(edit rng, 0.0, 3.0)) }
  earth.set_options(Options { ..earth.options(), max_gain })
  center = earth.view().center
  latitude = if rng.chance(0.3) { 90.0.copysign(center.latitude) } else { center.latitude }
  zoom = 2.0.pow(between(edit rng, -0.7, 2.0))
  earth.jump_to(View { center: place(latitude, center.longitude), zoom })
  earth
}

// This walks a second globe through views that north up allows, and moves the pointer to wherever
// that one draws the place. So every point can be held, and the guide shows that `Move` knows how.
fn expect_grip_along_guide(seed: u32) {
  var rng = random.new(seed)
  options = Options { lens: lenses[rng.below(lenses.size)], is_mirrored: rng.chance(0.5) }
  zoom = between(edit rng, 1.0, 3.0)
  var latitude = between(edit rng, -90.0, 90.0), longitude = between(edit rng, -180.0, 180.0)
  earth = Globe(screen, options, View { center: place(latitude, longitude), zoom })
  press = any_point_on(earth, edit rng, 0.8)
  var watch = Watch(earth, [press], press)
  (pan, tilt) = (rng.normal(), rng.normal())
  for _ in 0..60 {
    latitude = (latitude + tilt).clamp(-90.0, 90.0)
    longitude += pan
    guide = Globe(screen, options, View { center: place(latitude, longitude), zoom })
    :visible(point) = guide.to_screen(watch.held) else break
    if not is_clear_of_rim(guide, point) or pixels_between(point, press) > 1000.0 { break }

    to_guide = Move(watch.held, watch.earth.view(), watch.at(), guide, point)
    expect to_guide.pans().any(found => found.is_near(to_guide.made().pan, 1e-3))
    watch.drag(point)
  }
}

// The last two pixels have a looser grip, which drag.tests and upright.tests check.
fn is_clear_of_rim(earth: Globe, point: Point) -> Bool {
  (pixels_inside_rim(earth, point) else 300.0) > 2.0
}

test "the grabbed place stays under the pointer along any path that north up allows" (seed: u32) {
  expect_grip_along_guide(seed)
}

test "a path that comes back a fraction of a pixel beside its way out keeps its grip" {
  expect_grip_along_guide(1_896_789_120)
}

test "a place at the far left slips by no more than the faded gain makes it" {
  expect_grip_along_guide(602_799_446)
}

fn any_clear_point(earth: Globe, edit rng: Rng) -> Point {
  if earth.frame().rim is none { any_point(edit rng) } else { any_point_on(earth, edit rng, 0.98) }
}

test "a place at the far side of a chart is held as it passes behind the viewer" {
  (right, up) = (each(390.0, -390.0), each(30.0, -30.0))
  start = from_middle(right, up)
  var watch = Watch(Globe(screen, Options { lens: :stereographic }), [start], start)
  for point in line_by(start, from_middle(right, -up), 5.5) {
    watch.drag(point)
    expect miss(watch.earth, watch.held, point) < 1e-6
  }
}

test "a drag holds its place wherever the limits allow, at any gain" (seed: u32) {
  var rng = random.new(seed)
  earth = any_geared(edit rng)
  press = any_clear_point(earth, edit rng)
  var watch = Watch(earth, [press], press)
  for _ in 0..3 {
    end = any_clear_point(earth, edit rng)
    for point in line_by(watch.at(), end, [3.0, 10.0, 60.0][rng.below(3)]) { watch.drag(point) }
  }
}

fn expect_grip_in_pinch(seed: u32) {
  var rng = random.new(seed)
  earth = any_geared(edit rng)
  var at = astride(any_point_on(earth, edit rng, 0.6), 150.0, between(edit rng, 0.0, 360.0))
  var watch = Watch(earth, at, middle_of(at))
  middle = any_point_on(earth, edit rng, 0.6)
  end = astride(middle, between(edit rng, 110.0, 400.0), between(edit rng, 0.0, 360.0))
  for (finger, point) in by_turns(at, end, between(edit rng, 3.0, 20.0)) {
    at[finger] = point
    var ahead = copy watch.earth
    ahead.pointer_move(finger, point, 0s)
    if not is_clear_of_rim(ahead, middle_of(at)) { break }
    watch.move(finger, point, middle_of(at))
  }
}

test "a pinch holds the place between its fingers wherever the limits allow" (seed: u32) {
  expect_grip_in_pinch(seed)
}

test "a pinch waits at a pole when its hold is only just beyond it" {
  expect_grip_in_pinch(1_408_245_292)
}

test "a wheel holds the place under it wherever the limits allow" (seed: u32) {
  var rng = random.new(seed), earth = any_geared(edit rng)
  for _ in 0..20 {
    (before, point) = (earth.view(), any_point_on(earth, edit rng, 0.65))
    held = earth.place_at(point) else panic("that's on the sphere")
    earth.zoom_at(point, between(edit rng, 0.7, 1.4))

    // A zoom that turned as far as the wheel may lets its place slip, which wheel.tests checks.
    if turn_between(before, earth.view()).is_near(wheel_limit(before, earth.view()), 1e-9) {
      earth = without_pointers(earth)
    } else {
      Move(held, before, point, earth, point).expect_best_grip()
    }
  }
}
