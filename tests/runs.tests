// Resizes in a row don't add up.

import globe { Globe, Viewport }
import ../src/helpers { screen }
import ./photograph { at, panorama, shows, sweep, view_of, within }

const sliding: List<F64> = [400.0, 100.0, 20.0, 4.0, 0.0, 4.0, 20.0, 100.0, 400.0]

test "a panorama that slides shut and opens again has its view back" {
  var earth = panorama(sweep, view_of(10.0, 40.0, 4.0))
  is_width = each(true, false)
  for i, size in sliding {
    earth.resize(
      if is_width {
        Viewport { ..screen, width: size }
      } else {
        Viewport { ..screen, height: size }
      }
    )
    _ = earth.advance(100ms * i)
    if is_width and size == 400.0 { expect shows(earth, 9.44, 40.0, 4.0) }
  }

  earth.resize(screen)
  expect earth.advance(1s) == view_of(10.0, 40.0, 4.0)
}

test "a spinning one has its latitude and its zoom back, and has kept time" {
  var earth = panorama(sweep, view_of(10.0, 0.0, 4.0))
  earth.spin(6.0, 0s)
  for i, width in sliding + [800.0] {
    _ = earth.advance(100ms * (i + 1))
    earth.resize(Viewport { ..screen, width })
  }

  _ = earth.advance(2s)
  expect shows(earth, 10.0, 12.0, 4.0) and earth.is_moving()
}

test "a phone that is turned upright and back has its zoom again, unless I zoomed meanwhile" {
  (wide, tall) =
    (Viewport { width: 844.0, height: 390.0 }, Viewport { width: 390.0, height: 844.0 })
  var earth = Globe(wide, within(sweep))
  expect shows(earth, 0.0, 0.0, 1.732)
  earth.resize(tall)
  expect shows(earth, 0.0, 0.0, 3.748)
  earth.resize(wide)
  expect shows(earth, 0.0, 0.0, 1.732)

  earth.resize(tall)
  earth.zoom_at(at(195.0, 422.0), 1.1)
  expect shows(earth, 0.0, 0.0, 4.123)
  earth.resize(wide)
  expect shows(earth, 0.0, 0.0, 4.123)
}
