// Two fingers that come back the way they went.

import globe { Globe, Options }
import ../src/helpers { screen }
import ./hand { by_turns, grab, miss }
import ./photograph { at }

test "a free pinch that went past the minimum zoom, or twisted off the rim, has its places again" {
  (start, end, pixels) = each(
    ([at(370.0, 200.0), at(610.0, 200.0)], [at(470.0, 200.0), at(510.0, 200.0)], 1.0),
    ([at(350.0, 250.0), at(250.0, 150.0)], [at(150.0, 50.0), at(350.0, 50.0)], 5.66),
  )

  var earth = Globe(screen, Options { north_up: false })
  held = [grab(edit earth, 0, start[0]), grab(edit earth, 1, start[1])]
  for (id, to) in by_turns(start, end, pixels) { earth.pointer_move(id, to, 0s) }

  // Either finger may come back first.
  first = each(1, 0)
  for (turn, to) in by_turns(
    [end[first], end[1 - first]],
    [start[first], start[1 - first]],
    pixels,
  ) {
    earth.pointer_move((turn + first) % 2, to, 0s)
  }

  expect miss(earth, held[0], start[0]) < 1e-6 and miss(earth, held[1], start[1]) < 1e-6
}
