import vectors { vec3 }

expect wrapped(190.0) == -170.0
expect wrapped(180.0) == -180.0
expect wrapped(-725.0) == -5.0
expect shorter_turn(179.0, -179.0) == 2.0
expect shorter_turn(-179.0, 179.0) == -2.0
expect shorter_turn(350.0, 10.0) == 20.0

test "the axes point where the module says" {
  origin = Place { latitude: 0.0, longitude: 0.0 }
  expect origin.direction() == vec3(1.0, 0.0, 0.0)
  expect origin.east() == vec3(0.0, 1.0, 0.0)
  expect origin.north() == vec3(0.0, 0.0, 1.0)
  expect origin.bearing_of(vec3(0.0, 1.0, 0.0)) == 90.0
}

test "London is 50.1 degrees from New York" {
  london = Place { latitude: 51.51, longitude: -0.13 }
  expect london.degrees_to(Place { latitude: 40.71, longitude: -74.01 }).is_near(50.1, 0.05)
}

test "a place comes back from its direction" (place: Place) {
  expect place_toward(place.direction()).degrees_to(place) < 1e-12
}

test "the poles come back exactly" {
  latitude = each(-90.0, 90.0)
  expect place_toward(Place { latitude, longitude: 33.0 }.direction()).latitude == latitude
}

test "the shorter turn arrives" (from: Place, to: Place) {
  longitude = wrapped(from.longitude) + shorter_turn(from.longitude, to.longitude)
  expect Place { ..to, longitude }.degrees_to(to) < 1e-12
}
