// What the tests of several modules share.

import random { Rng }
import ./camera { Camera, Point, View, Viewport }
import ./lens { Lens }
import ./sphere { Place }

// At zoom 1, a globe in this viewport has a radius of 300 pixels.
pub const screen = Viewport { width: 800.0, height: 600.0 }
pub const middle = Point { x: 400.0, y: 300.0 }
pub const lenses: List<Lens> = [:orthographic, :perspective(2.5), :rectilinear, :stereographic]

pub fn place(latitude: F64, longitude: F64) -> Place { Place { latitude, longitude } }

pub fn at(x: F64, y: F64) -> Point { Point { x, y } }

// Returns the point that is this far to the right of the screen's middle, and this far above it.
pub fn from_middle(right: F64, up: F64) -> Point { Point { x: 400.0 + right, y: 300.0 - up } }

pub fn between(edit rng: Rng, low: F64, high: F64) -> F64 { low + (high - low) * rng.float() }

// One in five is a pole.
pub fn any_place(edit rng: Rng) -> Place {
  latitude = between(edit rng, -90.0, 90.0)
  longitude = between(edit rng, -180.0, 180.0)
  place(if rng.chance(0.2) { 90.0.copysign(latitude) } else { latitude }, longitude)
}

pub fn any_camera(edit rng: Rng) -> Camera {
  view = View {
    center: any_place(edit rng),
    heading: between(edit rng, -180.0, 180.0),
    zoom: if rng.chance(0.2) {
      10.0.pow(between(edit rng, 0.0, 6.0))
    } else {
      between(edit rng, 0.5, 2.0)
    },
  }

  Camera(lenses[rng.below(lenses.size)], rng.chance(0.5), screen, view)
}

pub fn any_point(edit rng: Rng) -> Point {
  Point { x: between(edit rng, 0.0, screen.width), y: between(edit rng, 0.0, screen.height) }
}
