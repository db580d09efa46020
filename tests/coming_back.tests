// Drags with north up that go out and come back.

import globe { Globe, Lens, Options, Place, Point, View }
import ../src/helpers { from_middle, place, screen }
import ./hand { line_by, miss, turn_between }

const middle = Point { x: 400.0, y: 300.0 }

// One finger at a point, or two on either side of it, which move by turns.
type Hand { earth: Globe, fingers: List<Point>, at: Point, held: Place, start: View }

const one_finger: List<Point> = [Point { x: 0.0, y: 0.0 }]
const two_fingers: List<Point> = [Point { x: -50.0, y: 0.0 }, Point { x: 50.0, y: 0.0 }]

// What one move did: the degrees that the view turned, and that its latitude rose.
data Move { turn: F64, tilt: F64 }

fn looking_at(latitude: F64, options: Options = Options {}) -> Globe {
  Globe(screen, options, View { center: place(latitude, 0.0) })
}

fn Hand.new(take earth: Globe, at: Point, fingers: [Point] = one_finger) -> Hand {
  for id, finger in fingers { earth.pointer_down(id, shifted(at, finger), 0s) }
  held = earth.place_at(at) else panic("the test grabbed off the rim")
  Hand { start: earth.view(), earth, fingers: copy fingers, at, held }
}

fn shifted(point: Point, by: Point) -> Point { Point { x: point.x + by.x, y: point.y + by.y } }

fn Hand.move(edit self, to: Point) -> Move {
  before = @earth.view()
  for id, finger in @fingers { @earth.pointer_move(id, shifted(to, finger), 0s) }
  @at = to
  after = @earth.view()
  Move { turn: turn_between(before, after), tilt: after.center.latitude - before.center.latitude }
}

// Goes in a straight line, in equal moves of about this many pixels.
fn Hand.go(edit self, to: Point, pixels: F64 = 10.0) -> List<Move> {
  line_by(@at, to, pixels).map(point => @move(point))
}

fn Hand.expect_back(self) {
  expect miss(@earth, @held, @at) < 1e-6
  expect turn_between(@start, @earth.view()) < 1e-6
}

test "down past the rim and back, the view never tilts against the pointer" {
  (latitude, options, depth) = each(
    (30.0, Options {}, 400.0),
    (30.0, Options {}, 600.0),
    (30.0, Options { max_latitude: 60.0 }, 400.0),
    (50.0, Options { lens: :perspective(3.0) }, 400.0),
  )

  pixels = each(10.0, 1.0)
  var hand = Hand(looking_at(latitude, options), middle, each(one_finger, two_fingers))
  expect hand.go(from_middle(0.0, -depth), pixels).all(move => move.tilt > -1e-9)
  expect hand.go(middle, pixels).all(move => move.tilt < 1e-9)
  hand.expect_back()
}

test "a slanting drag past the rim comes back gently" {
  var hand = Hand(looking_at(30.0), middle)
  for point in [Point { x: 640.0, y: 620.0 }, middle] {
    expect hand.go(point).all(move => move.turn <= 10.0)
  }

  hand.expect_back()
}

test "a drag that comes back by another route catches up gently" {
  var hand = Hand(looking_at(0.0), middle)
  for point in [Point { x: 760.0, y: 300.0 }, Point { x: 760.0, y: 30.0 }, middle] {
    expect hand.go(point).all(move => move.turn <= 15.0)
  }

  hand.expect_back()
}
