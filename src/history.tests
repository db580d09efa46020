import vectors { vec2 }

fn fingers_at(first: F64, second: F64) -> Fingers {
  Fingers { first: vec2(first, 0.0), second: vec2(second, 100.0) }
}

// Returns what was kept where a move leads back to, and how far that is.
fn History.go(edit self, to: Fingers, kept: T) -> (T, F64)? {
  back = @move(to)
  @add(kept)
  back.map(way => (way.kept, way.pace.left))
}

test "a move back leads to the last entry that both fingers can come back to" {
  var history = History(fingers_at(0.0, 0.0), 0)
  expect history.go(fingers_at(10.0, 0.0), 1) is none
  expect history.go(fingers_at(10.0, 20.0), 2) is none
  expect history.go(fingers_at(10.0, 5.0), 3) == (1, 5.0)
  expect history.go(fingers_at(0.0, 5.0), 4) == (0, 5.0)
  expect history.go(fingers_at(0.0, 0.0), 5) == (0, 0.0)
  expect history.entries.size == 1
}

test "a pinch that wanders for hours only keeps its last changes of course" {
  var history = History(fingers_at(0.0, 0.0), 0)
  for corner in 1..=500 {
    first = vec2(F64(corner % 2) * 100.0, F64(corner))
    _ = history.go(Fingers { ..fingers_at(0.0, 0.0), first }, corner)
  }

  expect history.entries.size == 102
}
