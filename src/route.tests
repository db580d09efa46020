import random
import vectors { vec2 }
import ./helpers { between }

// Each mark's heading says which it is.
fn mark(x: F64, y: F64, heading: F64 = 0.0) -> RouteMark {
  Mark { offset: vec2(x, y), kept: Snapshot { view: View { heading }, state: Branch.near } }
}

// Goes right from the middle to 100 pixels, with a mark at every tenth.
fn way_out(has_strayed: Bool) -> Route {
  var route = Route(mark(0.0, 0.0))
  for step in 1..=10 {
    route.add(mark(10.0 * F64(step), 0.0, F64(step)), false, has_strayed)
  }

  route
}

test "a pointer is coming back within 20 pixels of a way that strayed, or else on the same line" {
  (has_strayed, aside, is_back) =
    each((true, 19.9, true), (true, 20.1, false), (false, 0.009, true), (false, 0.011, false))

  var route = way_out(has_strayed)
  expect (route.returning(vec2(31.0, aside)) is not none) == is_back
}

test "only a pointer that comes back head on is told the branch" {
  var route = way_out(true)
  expect route.returning(vec2(90.0, 5.0)) is some(way) and way.branch == :near
  expect route.returning(vec2(95.0, 15.0)) is some(way) and way.branch is none
}

test "a stretch is forgotten once the pointer has come back along it and set out again" {
  var route = way_out(true)
  route.add(mark(40.0, 0.0), true, true)
  route.add(mark(65.0, 0.0, -1.0), false, true)
  route.add(mark(90.0, 0.0, -2.0), false, true)
  expect route.returning(vec2(80.0, 0.0)) is some(way) and way.view.heading == -1.0
  expect route.returning(vec2(60.0, 0.0)) is some(way) and way.view.heading == 4.0
}

test "wherever a pointer sets out again, it's coming back when it returns there" (seed: u32) {
  var rng = random.new(seed), route = way_out(true)
  turn = mark(between(edit rng, 5.0, 90.0), between(edit rng, -10.0, 10.0), -1.0)
  expect route.returning(turn.offset) is not none
  route.add(turn, true, true)

  (pixels, angle) = (between(edit rng, 100.0, 300.0), between(edit rng, 0.0, 6.3))
  route.add(mark(pixels * angle.cos(), pixels * angle.sin()), false, true)
  expect route.returning(turn.offset) is some(way)
    and (way.offset, way.view) == (turn.offset, turn.kept.view)
}
