// The wheel zooms about the pointer. With north up, it only turns the view so far, and makes up the
// rest as it zooms on in.

import globe { Globe, Lens, Options, Place, Point, View, Viewport }
import random { Rng }
import ../src/helpers { any_point, between, from_middle, lenses, place, screen }
import ./support/hand {
  any_upright, looking_at, miss, pan_between, shows, turn_between, wheel_limit, without_pointers,
}

fn place_under(earth: Globe, point: Point) -> Place {
  earth.place_at(point) else panic("the test zoomed off the rim")
}

// Zooms, and returns the degrees that the view turned.
fn notch(edit earth: Globe, point: Point, factor: F64 = 1.1) -> F64 {
  before = earth.view()
  earth.zoom_at(point, factor)
  turn_between(before, earth.view())
}

test "a wheel zooms about the pointer" {
  options = Options { lens: lenses[each(0..4)], north_up: each(false, true) }
  var earth = Globe(screen, options, View { center: place(40.0, -179.0) })
  point = from_middle(-110.0, -60.0)
  held = earth.place_at(point) else panic("that's on the sphere")
  (factor, zoom) = each((0.8, 0.8), (1.1, 1.1), (F64.infinity(), 1000.0))
  earth.zoom_at(point, factor)
  expect miss(earth, held, point) < 1e-6 and earth.view().zoom == zoom
}

test "a wheel off the rim zooms about the middle" {
  var earth = Globe(screen, Options { north_up: each(false, true) })
  earth.zoom_at(from_middle(each(250.0, 350.0), 0.0), 0.5)
  expect turn_between(earth.view(), View {}) < 1e-9 and earth.view().zoom == 0.5
}

// From latitude 50, holding the place here through one notch would take a turn of 29 degrees.
const far_out = Point { x: 620.0, y: 170.0 }

test "a notch turns the view at most 15 degrees, and further ones bring the place back" {
  (latitude, point, notches, end, zoom) = each(
    (50.0, far_out, 10, place(35.10, 66.95), 2.594),
    (-41.0, Point { x: 170.0, y: 465.0 }, 15, place(-32.34, -84.52), 4.177),
  )

  var earth = looking_at(latitude)
  held = place_under(earth, point)
  expect notch(edit earth, point).is_near(15.0, 1e-9)
  for _ in 1..notches { expect notch(edit earth, point) < 15.0 + 1e-9 }
  expect shows(earth, end.latitude, end.longitude, zoom)
  expect miss(earth, held, point) < 1e-6
}

test "a zoom elsewhere doesn't make up the lost turn" {
  var earth = looking_at(50.0)
  earth.zoom_at(far_out, 1.1)
  expect notch(edit earth, Point { x: 400.0, y: 300.0 }) < 1e-9
  expect earth.view().zoom.is_near(1.21, 1e-9)
}

test "a notch that is within the limit holds its place" {
  var earth = looking_at(40.0)
  earth.zoom_at(Point { x: 500.0, y: 250.0 }, 1.1)
  expect shows(earth, 40.31, 2.84, 1.1)
}

test "zooming out of a star chart has the same limit" {
  var sky = looking_at(70.0, Options { lens: :stereographic })
  expect notch(edit sky, Point { x: 610.0, y: 220.0 }, 0.8).is_near(35.1, 0.05)
  expect sky.view().zoom == 0.8
}

test "whatever the wheel does, it turns the view at most 15 degrees for each factor of 1.1" (
  seed: u32,
) {
  var rng = random.new(seed)
  for _ in 0..20 {
    var earth = any_upright(edit rng, lenses), point = any_point(edit rng)
    max_gain = [1.0, 12.0, 12.0, 1e6][rng.below(4)]
    earth.set_options(Options { ..earth.options(), max_gain, min_zoom: 0.7, max_zoom: 1.6 })
    for _ in 0..10 {
      if rng.chance(0.3) { point = any_point(edit rng) }
      point.x += between(edit rng, -1.0, 1.0)
      (before, factor) = (earth.view(), between(edit rng, -0.7, 0.9).powi(3).exp())
      expect notch(edit earth, point, factor) <= wheel_limit(before, earth.view()) + 1e-9
      expect earth.view().zoom == (before.zoom * factor).clamp(0.7, 1.6)
    }
  }
}

test "a place in front of the pole comes back as the wheel goes on, under a shaky hand" (
  seed: u32,
) {
  var rng = random.new(seed)
  for _ in 0..50 {
    latitude = between(edit rng, -90.0, 90.0)
    var earth = looking_at(latitude, Options { lens: lenses[rng.below(lenses.size)] })
    (point, factor) = (any_point(edit rng), between(edit rng, 1.02, 1.3))
    held = earth.place_at(point) else continue
    before = earth.view()
    turn = notch(edit earth, point, factor)
    if held.longitude.abs() > 90.0 or turn < wheel_limit(before, earth.view()) - 1e-9 { continue }

    var at = point
    while miss(earth, held, at) > 1e-3 {
      expect earth.view().zoom < 10.0
      at = Point {
        x: point.x + between(edit rng, -2.1, 2.1),
        y: point.y + between(edit rng, -2.1, 2.1),
      }

      earth.zoom_at(at, factor)
    }
  }
}

// Whether the next notch does anything that it wouldn't on a new globe with the same picture.
fn carries_on(take earth: Globe, point: Point) -> Bool {
  var fresh = without_pointers(earth)
  earth.zoom_at(point, 1.1)
  fresh.zoom_at(point, 1.1)
  earth.view() != fresh.view()
}

fn beside(right: F64, down: F64) -> Point { Point { x: far_out.x + right, y: far_out.y + down } }

test "only a zoom within 3 pixels of the one that was first held back carries on" {
  var earth = looking_at(50.0)
  earth.zoom_at(far_out, 1.1)
  expect carries_on(earth, beside(3.0, 0.0)) and not carries_on(earth, beside(2.2, 2.2))
  earth.zoom_at(beside(2.0, 0.0), 1.01)
  expect carries_on(earth, beside(-2.0, 0.0)) and not carries_on(earth, beside(4.0, 0.0))
}

test "once the place is under the pointer again, the next notch takes a new one" {
  var earth = looking_at(50.0)
  for _ in 0..10 { earth.zoom_at(far_out, 1.1) }
  expect not carries_on(earth, beside(2.0, 0.0))
}

test "a zoom out that was held back isn't made up" {
  var sky = looking_at(70.0, Options { lens: :stereographic })
  point = Point { x: 610.0, y: 220.0 }
  sky.zoom_at(point, 0.8)
  expect not carries_on(sky, point)
}

type Ending = zoom_out | zoom_elsewhere | press | drag | jump | flight | resize | other_lens

test "a zoom out or elsewhere, a press or a change to the picture ends it, even one that's undone" {
  var earth = looking_at(50.0)
  earth.pointer_down(1, far_out, 0s)
  earth.zoom_at(far_out, 1.1)
  (view, options) = (earth.view(), earth.options())
  match each(Ending.all) {
    :zoom_out => earth.zoom_at(far_out, 0.99)
    :zoom_elsewhere => earth.zoom_at(beside(4.0, 0.0), 1.0001)
    :press => earth.pointer_down(2, far_out, 0s)
    :drag => for point in [beside(-50.0, 0.0), far_out] { earth.pointer_move(1, point, 0s) }
    :jump => for to in [View {}, view] { earth.jump_to(to) }
    :flight => {
      earth.fly_to(place(0.0, 0.0), 0s)
      _ = earth.advance(50ms)
    }
    :resize => for to in [Viewport { width: 900.0, height: 600.0 }, screen] { earth.resize(to) }
    :other_lens => for to in [Options { lens: :rectilinear }, options] { earth.set_options(to) }
  }

  expect not carries_on(earth, far_out)
}

test "calls that leave the picture alone don't end it" {
  var earth = looking_at(50.0)
  earth.pointer_down(1, far_out, 0s)
  earth.zoom_at(far_out, 1.1)
  earth.pointer_up(1, 0s)
  earth.pointer_move(1, beside(1.0, 0.0), 0s)
  _ = earth.advance(1s)
  earth.zoom_at(far_out, 1.0)
  earth.resize(screen)
  earth.set_options(Options { coast_time: 0s })
  earth.stop()
  expect carries_on(earth, far_out)
}

test "a zoom that the zoom limit stops makes up nothing" {
  var earth = Globe(screen, Options { max_zoom: 1.1 }, View { center: place(50.0, 0.0) })
  expect notch(edit earth, far_out, 2.0).is_near(15.0, 1e-9)
  expect notch(edit earth, far_out, 2.0) < 1e-9
}

test "a place that is just past the pole comes around it, and isn't lost" {
  var earth = looking_at(47.8)
  point = Point { x: 165.5, y: 148.9 }
  held = place_under(earth, point)
  expect held.longitude.abs() > 95.0 and notch(edit earth, point).is_near(15.0, 1e-9)
  for _ in 0..15 { expect notch(edit earth, point) < 15.0 + 1e-9 }
  expect miss(earth, held, point) < 1e-6
}

test "a place that is right across the pole slips, since bringing it back would be a flip" {
  var earth = looking_at(60.0)
  (start, point) = (earth.view(), Point { x: 400.0 + each(0.0, 10.0, -30.0), y: 3.0 })
  expect notch(edit earth, point).is_near(15.0, 1e-9)
  for _ in 0..30 { earth.zoom_at(point, 1.1) }
  expect earth.view().center.latitude == 90.0 and pan_between(start, earth.view()).abs() < 5.0
}

// At this zoom, the few pixels that the place slips are no more than rounding is at zoom 1.
test "a place beside the pole isn't lost at a very high zoom" {
  (zoom, factor) = each((872_124.0, 1.00132), (1e8, 1.1))
  options = Options { lens: :rectilinear, max_zoom: 1e9 }
  var earth = Globe(screen, options, View { center: place(90.0, 51.0), zoom })
  point = Point { x: 589.0, y: 310.0 }
  before = earth.view()
  expect notch(edit earth, point, factor).is_near(wheel_limit(before, earth.view()), 1e-9)
  expect carries_on(earth, point)
}
