// Compares the picture with the textbook's, for every lens and any viewport.

import globe { Globe, Lens, Options, Point, View, Viewport }
import math { tau }
import random { Rng }
import ../src/helpers { any_camera, any_place, between, lenses, screen }
import ./support/hand { pixels_between }
import ./support/textbook { Course }

data Picture { earth: Globe, options: Options, viewport: Viewport, view: View }

// The globe begins with other settings, so that anything that it kept from those would show.
fn any_picture(edit rng: Rng) -> Picture {
  distance = 1.0 + 10.0.pow(between(edit rng, -2.9, 3.0))
  lens = if rng.chance(0.2) { Lens.perspective(distance) } else { lenses[rng.below(lenses.size)] }
  options = Options { lens, is_mirrored: rng.chance(0.5), north_up: false, max_zoom: 1e9 }
  viewport = Viewport { width: between(edit rng, 1.0, 2e3), height: between(edit rng, 1.0, 2e3) }
  view = View { ..any_camera(edit rng).view, zoom: 2.0.pow(between(edit rng, -1.0, 6.0)) }

  var earth = Globe(screen)
  earth.set_options(options)
  earth.jump_to(view)
  earth.resize(viewport)
  Picture { earth, options, viewport, view }
}

fn Picture.middle(self) -> Point {
  Point { x: @viewport.width / 2.0, y: @viewport.height / 2.0 }
}

fn Picture.radius(self, angle: F64) -> F64 {
  textbook.radius(@options.lens, @viewport, @view.zoom, angle)
}

// From within, a place near the horizon is drawn very far away, and rounding grows with that.
fn Picture.expect_near(self, point: Point, expected: Point) {
  expect pixels_between(point, expected) < 1e-7 * (1.0 + pixels_between(expected, @middle()))
}

test "a place is drawn where the textbook draws it, or is hidden if that hides it" (seed: u32) {
  var rng = random.new(seed)
  picture = any_picture(edit rng)
  places = List.filled_by(20, _ => any_place(edit rng))
  for i, sighting in picture.earth.all_to_screen(places) {
    // From one pole, a chart's horizon is the other. The next test looks either side of it.
    angle = textbook.course(picture.view.center, places[i]).angle
    if angle.is_near(textbook.horizon(picture.options.lens), 1e-3) { continue }

    expected = textbook.drawn(picture.options, picture.viewport, picture.view, places[i])
    expect sighting == picture.earth.to_screen(places[i])
    expect (sighting is :hidden) == (expected is none)
    if sighting is :visible(point) and expected is some(there) { picture.expect_near(point, there) }
  }
}

test "in every direction, places are hidden from the horizon on, and not before it" (seed: u32) {
  var rng = random.new(seed)
  Picture { earth, options, view, .. } = any_picture(edit rng)
  (horizon, bearing) = (textbook.horizon(options.lens), between(edit rng, 0.0, tau))

  // A chart's horizon is the one place that is straight behind.
  (before, after) = if options.lens is :stereographic { (2e-6, 0.0) } else { (1e-10, 1e-10) }
  inside = textbook.destination(view.center, Course { angle: horizon - before, bearing })
  beyond = textbook.destination(view.center, Course { angle: horizon + after, bearing })
  expect earth.to_screen(inside) is :visible(_)
  expect earth.to_screen(beyond) is :hidden
}

test "the place at a point is the one that the textbook draws there" (seed: u32) {
  var rng = random.new(seed)
  picture = any_picture(edit rng)
  is_outside = picture.options.lens is :orthographic | :perspective(_)
  for _ in 0..20 {
    point = Point {
      x: between(edit rng, 0.0, picture.viewport.width),
      y: between(edit rng, 0.0, picture.viewport.height),
    }

    rim = picture.radius(textbook.horizon(picture.options.lens))
    found = picture.earth.place_at(point)
    expect (found is none) == (is_outside and pixels_between(point, picture.middle()) > rim)
    if found is some(place) {
      there = textbook.drawn(picture.options, picture.viewport, picture.view, place)
      picture.expect_near(there else panic("it's beyond the horizon"), point)
    }
  }
}

test "the frame has the picture's scale in the middle, and its rim" (seed: u32) {
  var rng = random.new(seed)
  picture = any_picture(edit rng)
  (frame, lens) = (picture.earth.frame(), picture.options.lens)
  expect (frame.scale * 1e-7 / picture.radius(1e-7)).is_near(1.0, 1e-9)
  expect (frame.rim is none) == (lens is :rectilinear | :stereographic)
  if frame.rim is some(rim) {
    expect (rim / picture.radius(textbook.horizon(lens))).is_near(1.0, 1e-9)
  }
}

test "the frame's axes are those of the picture" (seed: u32) {
  var rng = random.new(seed)
  Picture { earth, options, view, .. } = any_picture(edit rng)
  (frame, place) = (earth.frame(), any_place(edit rng))
  (latitude, longitude) = (place.latitude.to_radians(), place.longitude.to_radians())
  direction = [latitude.cos() * longitude.cos(), latitude.cos() * longitude.sin(), latitude.sin()]

  way = textbook.course(view.center, place)
  from_up = way.bearing - view.heading.to_radians()
  right = way.angle.sin() * from_up.sin() * textbook.east_side(options)
  expect dot(frame.right, direction).is_near(right, 1e-12)
  expect dot(frame.up, direction).is_near(way.angle.sin() * from_up.cos(), 1e-12)
  expect dot(frame.middle, direction).is_near(way.angle.cos(), 1e-12)
}

fn dot(a: [F64; 3], b: [F64; 3]) -> F64 { a[0] * b[0] + a[1] * b[1] + a[2] * b[2] }
