// Makes panoramas, and says whether a view fits one by looking at points of its viewport. That
// takes none of the package's code, so that a slip there can't change both.

import globe { Bounds, Globe, Options, Place, Point, View, Viewport }
import random { Rng }
import ../../src/helpers { at, between, screen }
import ./hand { centered, pan_between, swipe, view_of }
import ./textbook

pub const sweep = Bounds { south: -30.0, north: 30.0, west: -100.0, east: 100.0 }
pub const wide = Bounds { south: -30.0, north: 30.0, west: -170.0, east: 170.0 }

pub const phone = Viewport { width: 390.0, height: 844.0 }
pub const no_height = Viewport { width: 800.0, height: 0.0 }

// The sizes that a panel goes through as it slides shut and opens again.
pub const sliding: List<F64> = [400.0, 100.0, 20.0, 4.0, 0.0, 4.0, 20.0, 100.0, 400.0]

pub fn within(bounds: Bounds) -> Options {
  Options { lens: :rectilinear, is_mirrored: true, bounds }
}

pub fn panorama(bounds: Bounds, view: View = View {}) -> Globe {
  Globe(screen, within(bounds), view)
}

// A photograph in a viewport.
pub data Print { bounds: Bounds, viewport: Viewport }

// Half of these are on the usual screen, and a few are slits.
pub fn any_viewport(edit rng: Rng) -> Viewport {
  if rng.chance(0.5) { return screen }
  least = if rng.chance(0.2) { 1.0 } else { 300.0 }
  Viewport {
    width: least * (1500.0 / least).pow(rng.float()),
    height: between(edit rng, least, 1500.0),
  }
}

// Does the same, and one in ten has no width.
pub fn any_size(edit rng: Rng) -> Viewport {
  if rng.chance(0.1) { Viewport { width: 0.0, height: 600.0 } } else { any_viewport(edit rng) }
}

// Many reach a pole, go all the way around, are narrow, or leave only a thin gap.
pub fn any_print(edit rng: Rng) -> Print {
  (a, b) = (between(edit rng, -90.0, 85.0), between(edit rng, -90.0, 85.0))
  south = if rng.chance(0.25) { -90.0 } else { min(a, b) }
  north = if rng.chance(0.25) { 90.0 } else { max(a, b) + 5.0 }
  west = between(edit rng, -180.0, 180.0)
  width = match rng.below(8) {
    0..=1 => 0.0
    2 => between(edit rng, 5.0, 20.0)
    3 => between(edit rng, 340.0, 359.9)
    4 => 180.0
    else => between(edit rng, 20.0, 340.0)
  }

  Print {
    bounds: Bounds { south, north, west, east: west + width },
    viewport: any_viewport(edit rng),
  }
}

// Returns a view in or near the photograph, at a zoom that is seldom far above the least.
pub fn Print.any_view(self, edit rng: Rng, least_zoom: F64) -> View {
  latitude = between(edit rng, @bounds.south - 5.0, @bounds.north + 5.0).clamp(-90.0, 90.0)
  longitude = centered(@bounds.west + between(edit rng, -10.0, @width() + 10.0))
  doublings = between(edit rng, -0.3, if rng.chance(0.2) { 7.0 } else { 2.0 })
  view_of(latitude, longitude, min(least_zoom * 2.0.pow(doublings), 1e9))
}

pub fn Print.any_globe(self, edit rng: Rng) -> Globe {
  options = Options { ..within(@bounds), is_mirrored: rng.chance(0.5), max_zoom: 1e9 }
  var earth = Globe(@viewport, options)
  earth.jump_to(@any_view(edit rng, earth.least_zoom()))
  earth
}

pub fn Print.width(self) -> F64 { 360.0 - (@bounds.west - @bounds.east).floor_mod(360.0) }

pub fn Print.has_sides(self) -> Bool { @width() < 360.0 }

// Returns how far east of the photograph's middle a longitude is.
pub fn Print.east_of_middle(self, longitude: F64) -> F64 {
  centered(longitude - @bounds.west - @width() / 2.0)
}

// Returns the place that is this many pixels east of the viewport's middle, and this many above it.
fn Print.shown(self, view: View, east: F64, up: F64) -> Place {
  focal = view.zoom * max(min(@viewport.width, @viewport.height), 1.0) / 2.0
  way = textbook.Course { angle: east.hypot(up).atan2(focal), bearing: east.atan2(up) }
  textbook.destination(view.center, way)
}

// Returns the most degrees by which the picture is outside the photograph. That's 0 at an edge, and
// less if the view fits with room to spare.
pub fn Print.excess(self, view: View) -> F64 {
  var most = -360.0
  is_hidden = @viewport.width == 0.0 or @viewport.height == 0.0
  (right, top) = if is_hidden {
    (0.0, 0.0)
  } else {
    (@viewport.width / 2.0, @viewport.height / 2.0)
  }

  for column in -4..=4 {
    for row in -4..=4 {
      seen = @shown(view, right * F64(column) / 4.0, top * F64(row) / 4.0)
      if @bounds.north < 90.0 { most = max(most, seen.latitude - @bounds.north) }
      if @bounds.south > -90.0 { most = max(most, @bounds.south - seen.latitude) }

      // Counting from the view's middle catches a gap that falls between two of these points.
      east =
        @east_of_middle(view.center.longitude) + centered(seen.longitude - view.center.longitude)
      beyond = (east.abs() - @width() / 2.0) * seen.latitude.to_radians().cos()
      if @has_sides() and seen.latitude.abs() < 90.0 - 1e-9 { most = max(most, beyond) }
    }
  }

  // A pole may fall between them too.
  to_top = textbook.course(view.center, @shown(view, 0.0, top)).angle.to_degrees()
  if @has_sides() or @bounds.north < 90.0 { most = max(most, view.center.latitude + to_top - 90.0) }
  if @has_sides() or @bounds.south > -90.0 {
    most = max(most, to_top - view.center.latitude - 90.0)
  }

  most
}

pub fn Print.fits(self, view: View) -> Bool { @excess(view) <= 1e-9 }

// Whether any longitude fits, which the photograph's middle is the first to do.
pub fn Print.has_room(self, latitude: F64, zoom: F64) -> Bool {
  @excess(view_of(latitude, @bounds.west + @width() / 2.0, zoom)) <= 0.0
}

// Returns a point of the viewport, or one that is up to this many times as far from its middle.
pub fn any_point_of(viewport: Viewport, edit rng: Rng, times: F64 = 1.0) -> Point {
  (x, y) = (between(edit rng, -times, times), between(edit rng, -times, times))
  at(viewport.width * (1.0 + x) / 2.0, viewport.height * (1.0 + y) / 2.0)
}

// Returns the degrees that a view went east, without crossing any gap.
pub fn pan_in(print: Print, from: View, to: View) -> F64 {
  if not print.has_sides() { return pan_between(from, to) }
  print.east_of_middle(to.center.longitude) - print.east_of_middle(from.center.longitude)
}

// Returns the degrees of pan, or of tilt, that a plain roll and the gain allow for some pixels.
pub fn most_for(print: Print, earth: Globe, pixels: F64) -> F64 {
  (scale, half_side) = (earth.frame().scale, min(print.viewport.width, print.viewport.height) / 2.0)
  (pixels / scale + earth.options().max_gain * pixels / min(scale, half_side)).to_degrees()
}

// Starts a coast or a flight at 100 ms, and returns the view that a flight is bound for.
pub fn set_off(print: Print, edit earth: Globe, edit rng: Rng) -> View? {
  if rng.chance(0.5) {
    (from, to) = (any_point_of(print.viewport, edit rng), any_point_of(print.viewport, edit rng))
    swipe(edit earth, from, to)
    earth.pointer_up(1, 100ms)
    return none
  }

  var landed = copy earth
  goal = print.any_view(edit rng, earth.least_zoom())
  landed.jump_to(goal)
  earth.fly_to_view(goal, 100ms)
  landed.view()
}

pub fn degrees_apart(print: Print, a: View, b: View) -> F64 {
  pan_in(print, a, b).hypot(b.center.latitude - a.center.latitude)
}

// Makes a call that isn't meant to end a run of resizes.
pub fn do_nothing(edit earth: Globe, edit rng: Rng, now: Duration) {
  match rng.below(5) {
    0 => earth.pointer_move(1, at(5.0, 5.0), now)
    1 => earth.pointer_up(1, now)
    2 => earth.set_options(earth.options())
    3 => if not earth.is_moving() { earth.stop() }
    else => _ = earth.advance(now)
  }
}
