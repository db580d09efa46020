// Drags on a star chart with north up, which can reach further than a quarter turn from the middle.

import globe { Globe, Options, Place, Point, View, Viewport }
import random { Rng }
import ../src/helpers { any_point, at, between, from_middle, lenses, screen }
import ./support/hand { any_point_on, grab, line_by, miss, shows, slide, view_of }

const chart = Options { lens: :stereographic }

test "a sideways drag waits at the pole, and comes back" {
  (viewport, zoom, waits_from, end) = each(
    (screen, 0.5, 450.0, 700.0),
    (Viewport { width: 1920.0, height: 1080.0 }, 1.0, 1200.0, 1900.0),
  )

  north = each(1.0, -1.0)
  var sky = Globe(viewport, chart, view_of(60.0 * north, 0.0, zoom))
  (start, far) = (at(viewport.width / 2.0, viewport.height / 2.0), at(end, viewport.height / 2.0))
  _ = grab(edit sky, 1, start)
  for point in line_by(start, far, 10.0) {
    sky.pointer_move(1, point, 0s)
    if point.x >= waits_from {
      expect sky.view().center.latitude.is_near(90.0 * north, 0.005)
    }
  }

  _ = slide(edit sky, 1, line_by(far, start, 10.0))
  expect shows(sky, 60.0 * north, 0.0, zoom)
}

test "a sideways drag waits at a latitude limit, and comes back" {
  var sky = Globe(screen, Options { ..chart, max_latitude: 70.0 }, view_of(60.0, 0.0, 0.5))
  (start, far) = (at(400.0, 300.0), at(700.0, 300.0))
  _ = grab(edit sky, 1, start)
  for step, point in line_by(start, far, 10.0) {
    sky.pointer_move(1, point, 0s)
    (x, latitude) = (410 + 10 * step, sky.view().center.latitude)
    if x == 430 { expect latitude.is_near(69.75, 0.005) }
    if x >= 440 { expect latitude.is_near(70.0, 0.005) }
  }

  _ = slide(edit sky, 1, line_by(far, start, 10.0))
  expect shows(sky, 60.0, 0.0, 0.5)
}

test "a star that is out of reach follows a slanting drag up, and no further" {
  var sky = Globe(screen, chart, view_of(60.0, 0.0, 0.5))
  _ = grab(edit sky, 1, from_middle(0.0, 0.0))
  _ = slide(edit sky, 1, line_by(from_middle(0.0, 0.0), from_middle(300.0, 90.0), 10.0))
  expect sky.view().center.latitude.is_near(22.59, 0.005)
}

test "a drag in from the edge waits at the pole too" {
  var sky = Globe(screen, chart, view_of(60.0, 0.0, 0.5))
  _ = grab(edit sky, 1, at(790.0, 300.0))
  for point in line_by(at(790.0, 300.0), at(10.0, 300.0), 10.0) {
    sky.pointer_move(1, point, 0s)
    expect sky.view().center.latitude >= 60.0
  }
}

test "a star near the equator follows the pointer past a quarter turn" {
  var sky = Globe(screen, chart, view_of(each(0.0, 2.0, -4.0), 0.0, 0.5))
  held = grab(edit sky, 1, at(400.0, 300.0))
  _ = slide(edit sky, 1, line_by(at(400.0, 300.0), at(700.0, 300.0), 10.0))
  expect miss(sky, held, at(700.0, 300.0)) < 1e-6
}

test "a star that was left behind is held again by a pointer that comes back another way" {
  var sky = Globe(screen, chart, view_of(30.0, 0.0, 0.5)), from = from_middle(0.0, 0.0)
  held = grab(edit sky, 1, from)
  up = each(-40.0, 40.0, 150.0)
  for to in [from_middle(380.0, 0.0), from_middle(380.0, up), from_middle(20.0, up)] {
    _ = slide(edit sky, 1, line_by(from, to, 5.0))
    from = to
  }

  expect miss(sky, held, from) < 1e-6
}

// A fifth of these look down on a pole.
fn any_wide_view(edit rng: Rng) -> View {
  latitude = between(edit rng, -112.5, 112.5).clamp(-90.0, 90.0)
  view_of(latitude, between(edit rng, -180.0, 180.0), 2.0.pow(between(edit rng, -1.0, 0.5)))
}

// Returns the points of a drag to the left or right, and well off the screen.
fn any_sideways(edit rng: Rng, from: Point) -> List<Point> {
  end = Point { ..from, x: if rng.chance(0.5) { -400.0 } else { 1200.0 } }
  line_by(from, end, [3.0, 10.0, 50.0, 2000.0][rng.below(4)])
}

test "on any lens, a sideways drag never takes the view from one pole to the other" (seed: u32) {
  var rng = random.new(seed)
  for _ in 0..10 {
    options = Options {
      lens: if rng.chance(0.7) { :stereographic } else { lenses[rng.below(lenses.size)] },
      is_mirrored: rng.chance(0.5),
      max_gain: [3.0, 12.0, 1e6][rng.below(3)],
    }

    var earth = Globe(screen, options, any_wide_view(edit rng))
    var start = if earth.frame().rim is none {
      any_point(edit rng)
    } else {
      any_point_on(earth, edit rng, 0.99)
    }

    if rng.chance(0.3) { start.y = 300.0 }
    _ = grab(edit earth, 1, start)
    var lowest: F64 = earth.view().center.latitude, highest = lowest
    for point in any_sideways(edit rng, start) {
      earth.pointer_move(1, point, 0s)
      lowest = min(lowest, earth.view().center.latitude)
      highest = max(highest, earth.view().center.latitude)
    }

    expect lowest > -60.0 or highest < 60.0
  }
}

// Whether a point is further to the left or right than a place's parallel goes.
fn is_out_of_reach(zoom: F64, held: Place, point: Point) -> Bool {
  level = Globe(screen, chart, View { zoom })
  aim = level.place_at(point) else panic("a chart has no rim")
  aim.direction().y.abs() > held.latitude.to_radians().cos() + 1e-6
}

// These have so much gain that the view is never still on its way.
test "while a star is out of reach to one side, moving sideways doesn't tilt the view" (seed: u32) {
  var rng = random.new(seed)
  for _ in 0..10 {
    var sky = Globe(screen, Options { ..chart, max_gain: 1e6 }, any_wide_view(edit rng))
    var from = any_point(edit rng)
    held = grab(edit sky, 1, from)
    for to in any_sideways(edit rng, from) {
      before = sky.view()
      sky.pointer_move(1, to, 0s)
      if [from, to].all(point => is_out_of_reach(before.zoom, held, point)) {
        expect sky.view().center.latitude.is_near(before.center.latitude, 1e-6)
      }

      from = to
    }
  }
}
