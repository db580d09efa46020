import vectors { vec2 }

fn Track.go(edit self, x: F64, y: F64) -> Offset? {
  next = @rewind(vec2(x, y))
  @add(Mark { ..@end(), offset: vec2(x, y) })
  next?.offset
}

fn at_middle() -> Track<Int> { Track(Mark { offset: vec2(0.0, 0.0), kept: 0 }) }

test "only a move on the very same line goes back over a step" {
  var track = at_middle()
  for x in [10.0, 20.0, 30.0] { expect track.go(x, 0.0) is none }
  (x, y, next) = each(
    (20.0, 0.0, some(20.0)),
    (25.0, 0.0, some(20.0)),
    (5.0, 0.0, some(0.0)),
    (-5.0, 0.0, some(0.0)),
    (20.0, 1e-6, none),
    (40.0, 0.0, none),
  )

  expect track.go(x, y)?.x == next
}

test "a track keeps its last 100 changes of course, and the way into them" {
  var track = at_middle()
  for corner in 1..=500 {
    for x in if corner % 2 == 1 { [50.0, 100.0] } else { [50.0, 0.0] } {
      _ = track.go(x, F64(corner))
    }
  }

  expect track.steps.size == 1 + 2 * 101
  expect track.steps[0].mark.offset == vec2(100.0, 399.0)
}
