// Drags on a star chart with north up, which can reach further than a quarter turn from the middle.

import globe { Globe, Options, Viewport }
import ../src/helpers { screen }
import ./hand { grab, line_by, slide }
import ./photograph { at, shows, view_of }

const chart = Options { lens: :stereographic }

test "a sideways drag waits at the pole, and comes back" {
  (viewport, zoom, waits_from, end) = each(
    (screen, 0.5, 450.0, 700.0),
    (Viewport { width: 1920.0, height: 1080.0 }, 1.0, 1200.0, 1900.0),
  )

  north = each(1.0, -1.0)
  var sky = Globe(viewport, chart, view_of(60.0 * north, 0.0, zoom))
  (start, far) = (at(viewport.width / 2.0, viewport.height / 2.0), at(end, viewport.height / 2.0))
  _ = grab(edit sky, 1, start)
  for point in line_by(start, far, 10.0) {
    sky.pointer_move(1, point, 0s)
    if point.x >= waits_from {
      expect sky.view().center.latitude.is_near(90.0 * north, 0.005)
    }
  }

  _ = slide(edit sky, 1, line_by(far, start, 10.0))
  expect shows(sky, 60.0 * north, 0.0, zoom)
}
