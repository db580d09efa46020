// Drags that meet a photograph's edges.

import globe { Bounds, Globe, Options, Place, Point, View }
import random { Rng }
import ../src/helpers { any_point, at, between, screen }
import ./support/hand {
  grab, line, line_by, miss, pixels_between, shows, slide, turn_between, view_of,
}
import ./support/photograph {
  Print, any_point_of, any_print, most_for, pan_in, panorama, sweep, within,
}

test "a drag stops at a side, and waits there until the pointer is back" {
  var earth = panorama(sweep, view_of(0.0, 70.0, 3.0))
  var unbounded = Globe(screen, Options { ..within(sweep), bounds: none }, earth.view())
  (start, end) = (at(700.0, 300.0), at(100.0, 300.0))
  _ = (grab(edit earth, 1, start), grab(edit unbounded, 1, start))
  _ = (slide(edit earth, 1, line(start, end, 60)), slide(edit unbounded, 1, line(start, end, 60)))
  expect shows(earth, 0.0, 76.04, 3.0) and shows(unbounded, 0.0, 106.87, 3.0)

  turns = slide(edit earth, 1, line(end, start, 60))
  expect turns[..49].sum() < 1e-9 and shows(earth, 0.0, 70.0, 3.0)
}

test "at the least zoom, a slanting drag only pans" {
  var earth = panorama(sweep)
  _ = grab(edit earth, 1, at(400.0, 200.0))
  _ = slide(edit earth, 1, line(at(400.0, 200.0), at(600.0, 150.0), 20))
  expect shows(earth, 0.0, -21.05, 1.732)
}

test "a drag slides along a side into a corner, with its place level with the pointer" {
  var earth = panorama(sweep, view_of(-5.0, 70.0, 3.0))
  held = grab(edit earth, 1, at(700.0, 150.0))
  for point in line_by(at(700.0, 150.0), at(100.0, 350.0), each(3.0, 50.0)) {
    earth.pointer_move(1, point, 0s)
    expect earth.to_screen(held) is :visible(drawn) and drawn.y.is_near(point.y, 1e-6)
  }

  _ = slide(edit earth, 1, line_by(at(100.0, 350.0), at(100.0, 590.0), 10.0))
  expect shows(earth, 11.57, 74.04, 3.0)
}

test "one move doesn't leap a thin gap, though a view across it would hold the place" {
  var earth = panorama(Bounds { ..sweep, west: -179.0, east: 179.0 }, view_of(0.0, 170.0, 20.0))
  _ = grab(edit earth, 1, at(700.0, 300.0))
  earth.pointer_move(1, at(each(-1500.0, -1e6), 300.0), 0s)
  expect shows(earth, 0.0, 175.19, 20.0)
}

test "a drag never leaves the photograph or jumps, and going back undoes it" (seed: u32) {
  var rng = random.new(seed)
  print = any_print(edit rng)
  var earth = print.any_globe(edit rng)
  if rng.chance(0.5) {
    earth.set_options(Options { ..earth.options(), max_gain: between(edit rng, 1.0, 12.0) })
  }

  var path: List<Point> = [any_point_of(print.viewport, edit rng)]
  for _ in 0..4 {
    end = any_point_of(print.viewport, edit rng, 2.0)
    path.append(line(path[path.size - 1], end, 1 + rng.below(30)))
    path.push(at(end.x + rng.normal() / 100.0, end.y + rng.normal() / 100.0))
  }

  (first, held) = (earth.view(), grab(edit earth, 1, path[0]))
  there_and_back = path + path.reversed()
  for i in 1..there_and_back.size {
    before = earth.view()
    earth.pointer_move(1, there_and_back[i], 0s)
    most = most_for(print, earth, pixels_between(there_and_back[i - 1], there_and_back[i])) + 1e-9
    expect print.fits(earth.view()) and earth.view().zoom == first.zoom
    expect pan_in(print, before, earth.view()).abs() <= most
    expect (earth.view().center.latitude - before.center.latitude).abs() <= most
  }

  expect turn_between(first, earth.view()) < 1e-9 and miss(earth, held, path[0]) < 1e-3
}

// A guide wanders through views that fit, often along an edge, and the pointer follows its place.
// That has to be held for as long as the gain lets the same drag hold it without bounds.
fn expect_grip_along_guide(seed: u32) {
  var rng = random.new(seed)
  print = any_print(edit rng)
  var earth = print.any_globe(edit rng), guide = copy earth
  var unbounded = Globe(print.viewport, Options { ..earth.options(), bounds: none }, earth.view())
  press = any_point_of(print.viewport, edit rng)
  (held, _) = (grab(edit earth, 1, press), grab(edit unbounded, 1, press))
  step = (5.0 / earth.frame().scale).to_degrees()
  (pan, tilt) = (step * rng.normal(), step * rng.normal())
  for _ in 0..60 {
    View { center, zoom, .. } = guide.view()
    guide.jump_to(
      view_of((center.latitude + tilt).clamp(-90.0, 90.0), center.longitude + pan, zoom)
    )
    if pan_in(print, earth.view(), guide.view()).abs() > 90.0 { break }
    :visible(point) = guide.to_screen(held) else break
    earth.pointer_move(1, point, 0s)
    unbounded.pointer_move(1, point, 0s)
    if turn_between(unbounded.view(), guide.view()) > 1e-7 { break }
    expect miss(earth, held, point) < 0.01
  }
}

test "a place stays under the pointer wherever a view that fits allows" (seed: u32) {
  expect_grip_along_guide(seed)
}

test "a place is held by a view that is exactly on a steep side" { expect_grip_along_guide(256) }

// Returns a globe that is against its photograph's east side, with east to the right.
fn at_east_side(print: Print, edit rng: Rng) -> Globe {
  var earth = print.any_globe(edit rng)
  earth.set_options(Options { ..earth.options(), is_mirrored: true })
  earth.jump_to(view_of(earth.view().center.latitude, print.bounds.east, earth.view().zoom))
  earth
}

// Returns the only view that has a place at a point. One move without bounds finds it, if it's
// given all the gain that it needs.
fn view_holding(print: Print, earth: Globe, held: Place, point: Point) -> View? {
  options = Options { ..earth.options(), bounds: none, max_gain: 1e6 }
  var free = Globe(print.viewport, options, earth.view())
  :visible(drawn) = earth.to_screen(held) else return none
  _ = grab(edit free, 1, drawn)
  free.pointer_move(1, point, 0s)
  free.view()
}

fn can_hold(print: Print, earth: Globe, held: Place, point: Point) -> Bool {
  view_holding(print, earth, held, point) is some(view) and print.fits(view)
}

// Whether a side isn't in the way of holding a place, though the top or the bottom may be.
fn is_clear_of_side(print: Print, earth: Globe, held: Place, point: Point) -> Bool {
  view = view_holding(print, earth, held, point) else return false
  mended = Globe(print.viewport, earth.options(), view).view()
  print.fits(view) or mended.center.longitude == view.center.longitude
}

fn expect_steady_at_side(seed: u32) {
  var rng = random.new(seed)
  print = any_print(edit rng)
  if not print.has_sides() { return }
  var earth = at_east_side(print, edit rng), from = any_point_of(print.viewport, edit rng)
  (held, far) = (grab(edit earth, 1, from), at(from.x - print.viewport.width, from.y))
  end = at(far.x, any_point_of(print.viewport, edit rng).y)
  for point in line(from, far, 10) + line(far, end, 20) {
    // Toward a pole, the side can slant so steeply that the place comes back within reach.
    if is_clear_of_side(print, earth, held, point) { return }

    before = earth.view()
    earth.pointer_move(1, point, 0s)
    tilt = earth.view().center.latitude - before.center.latitude
    rolled = ((point.y - from.y) / earth.frame().scale).to_degrees()
    expect -1e-9 <= tilt * rolled.sign() <= 3.0 * rolled.abs() + 1e-9
    if point.y == from.y { expect turn_between(before, earth.view()) < 1e-9 }
    from = point
  }
}

test "at a side, pulling further leaves the view still, and sliding follows the hand" (seed: u32) {
  expect_steady_at_side(seed)
}

test "on a steep side, a place that is out of reach doesn't make the view lurch" {
  expect_steady_at_side(each(1_310_728, 1_657_660_092, 3_354_306_567, 3_969_971_337))
}

test "a place that comes back from an edge by another way is held at once, with no lurch" (
  seed: u32,
) {
  var rng = random.new(seed)
  print = Print { bounds: sweep, viewport: screen }
  (latitude, longitude) = (between(edit rng, -30.0, 30.0), between(edit rng, 60.0, 100.0))
  var earth = panorama(sweep, view_of(latitude, longitude, between(edit rng, 1.5, 6.0)))
  var from = any_point(edit rng)
  held = grab(edit earth, 1, from)
  for _ in 0..4 {
    for point in line_by(from, any_point(edit rng), 7.0) {
      (before, is_in_reach) = (earth.view(), can_hold(print, earth, held, point))
      earth.pointer_move(1, point, 0s)
      if is_in_reach { expect miss(earth, held, point) < 1e-6 }
      pixels = turn_between(before, earth.view()).to_radians() * earth.frame().scale
      expect pixels < 2.0 * pixels_between(from, point)
      from = point
    }
  }
}
