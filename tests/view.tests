import globe { Globe, Options, View, Viewport }
import ../src/helpers { from_middle, place, screen }

test "a view is brought within the limits" {
  options = Options { max_zoom: 4.0, max_latitude: 60.0 }
  var earth = Globe(screen, options, View { center: place(80.0, 190.0), heading: 30.0, zoom: 9.0 })
  expect earth.view() == View { center: place(60.0, -170.0), zoom: 4.0 }
  earth.jump_to(View { zoom: 0.01 })
  expect earth.view() == View { zoom: 0.5 }
}

test "a free view keeps its heading and latitude until north is held up" {
  view = View { center: place(80.0, 10.0), heading: 30.0 }
  var earth = Globe(screen, Options { north_up: false, max_latitude: 60.0 }, view)
  expect earth.view() == view
  earth.set_options(Options { ..earth.options(), north_up: true })
  expect earth.view() == View { center: place(60.0, 10.0) }
}

test "the globe fills the shorter side of a resized viewport" {
  var earth = Globe(screen)
  expect earth.place_at(from_middle(299.0, 0.0)) is not none
  expect earth.place_at(from_middle(301.0, 0.0)) is none
  earth.resize(Viewport { width: 200.0, height: 1000.0 })
  expect earth.frame().rim == 100.0
  expect earth.all_to_screen([place(0.0, 30.0), place(0.0, 100.0)]) is [:visible(point), :hidden]
    and point.x.is_near(150.0, 1e-9)
    and point.y.is_near(500.0, 1e-9)
}

test "a viewport that is less than a pixel across counts as one pixel" {
  expect Globe(Viewport { width: each(0.0, 0.3, 1.0), height: 600.0 }).frame().rim == 0.5
}

test "a renderer that uses the frame draws a place where the package does" {
  (options, is_flat) = each(
    (Options { north_up: false }, true),
    (Options { north_up: false, is_mirrored: true }, true),
    (Options { north_up: false, lens: :rectilinear }, false),
  )

  earth = Globe(screen, options, View { center: place(20.0, 60.0), heading: 40.0, zoom: 1.5 })
  frame = earth.frame()

  // This place is on the y axis, so its dot product with an axis is that axis's y.
  scale = if is_flat { frame.scale } else { frame.scale / frame.middle[1] }
  drawn = from_middle(frame.right[1] * scale, frame.up[1] * scale)
  expect earth.to_screen(place(0.0, 90.0)) is :visible(point)
    and (point.x - drawn.x).hypot(point.y - drawn.y) < 1e-9
}
