fn is_at(earth: Globe, place: Place, point: Point) -> Bool {
  earth.to_screen(place) is :visible(drawn) and (drawn.x - point.x).hypot(drawn.y - point.y) < 1e-6
}

// Whether the picture touches the north edge of the photograph, and whether it touches the east
// one.
fn edges_touched(earth: Globe) -> (Bool, Bool) {
  top = earth.place_at(Point { x: side / 2.0, y: 0.0 }) else panic("there's no rim")
  corner = earth.place_at(Point { x: side, y: 0.0 }) else panic("there's no rim")
  (top.latitude.is_near(photograph.north, 1e-9), corner.longitude.is_near(photograph.east, 1e-9))
}

test "each scene shows what its caption says" {
  [grabbed, dragged, coasted, flown, pinched, within, inside, held] =
    play() else panic("there are eight scenes")
  expect is_at(grabbed.earth, accra, grabbed.fingers[0])
  expect is_at(dragged.earth, accra, dragged.fingers[0])
  expect coasted.earth.view().center.longitude < dragged.earth.view().center.longitude - 30.0
  expect flown.earth.view().center == auckland and flown.earth.to_screen(accra) is :hidden
  expect is_at(pinched.earth, auckland, pinched.fingers[0]) and pinched.earth.view().zoom > 2.0
  expect within.earth.frame().rim is none
  expect panel(flown, 0.0, 0.0).text().contains(">Suva<")
  expect edges_touched(inside.earth) == (false, false) and edges_touched(held.earth) == (true, true)
  expect panel(held, 0.0, 0.0).text().contains(outline(held.earth, photograph))
}
