import globe { Globe, Lens, Options, View }
import random
import ../src/helpers { any_point, between, from_middle, lenses, place, screen }
import ./support/hand { any_globe, grab, line, looking_at, miss, slide, turn_between }

test "however the pointer wanders, a pixel never turns the view far" (seed: u32) {
  var rng = random.new(seed), earth = any_globe(edit rng, north_up: true)
  earth.jump_to(View { ..earth.view(), zoom: max(earth.view().zoom, 1.0) })
  var point = any_point(edit rng)
  earth.pointer_down(1, point, 0s)
  for _ in 0..3 {
    next = any_point(edit rng)
    pixels = (next.x - point.x).hypot(next.y - point.y).to_int_clamped(0, 1000) + 1
    expect slide(edit earth, 1, line(point, next, pixels)).all(turn => turn < 8.0)
    expect earth.view().heading == 0.0
    point = next
  }
}

test "a drag stops at the pole, and holds the place again on the way back" {
  north = each(1.0, -1.0)
  var earth = looking_at(70.0 * north, longitude: 25.0)
  (start, end) = (from_middle(0.0, 0.0), from_middle(0.0, -390.0 * north))
  held = grab(edit earth, 1, start)
  _ = slide(edit earth, 1, line(start, end, 100))
  expect turn_between(earth.view(), View { center: place(90.0 * north, 25.0) }) < 1e-9
  _ = slide(edit earth, 1, line(end, start, 100))
  expect miss(earth, held, start) < 1e-6
}

test "pulling a place across the pole doesn't flip the view" {
  (x, steps) = (each(0.0, 0.5, -3.0, 30.0), each(1, 10, 400))
  var earth = looking_at(70.0)
  earth.pointer_down(1, from_middle(x, 200.0), 0s)
  _ = slide(edit earth, 1, line(from_middle(x, 200.0), from_middle(x, -200.0), steps))
  expect earth.view().center.latitude == 90.0
  expect earth.view().center.longitude.abs() < 45.0
}

test "a shaky hand on the pole itself tilts the view, and doesn't whirl it" {
  var earth = looking_at(90.0)
  earth.pointer_down(1, from_middle(each(0.0, 1.0), 0.0), 0s)
  for step in 1..=150 {
    earth.pointer_move(1, from_middle(if step % 20 < 10 { 2.0 } else { -2.0 }, F64(step)), 0s)
    expect earth.view().center.longitude.abs() < 5.0
  }

  expect earth.view().center.latitude.is_near(60.0, 0.5)
}

test "circling the pole turns the view like a turntable" {
  var earth = looking_at(90.0)
  earth.pointer_down(1, from_middle(0.0, -150.0), 0s)
  for degrees in 1..=720 {
    angle = F64(degrees).to_radians()
    earth.pointer_move(1, from_middle(152.0 * angle.sin(), -152.0 * angle.cos()), 0s)
    expect turn_between(earth.view(), View { center: place(90.0, -F64(degrees)) }) < 15.0
  }
}

// The view that holds the place is exactly on the pole, and rounding can put that either side.
test "an exact circle about the pole holds its place all the way around" {
  (north, radius) = (each(1.0, -1.0), each(60.0, 150.0, 207.0))
  var earth =
    Globe(screen, Options { lens: lenses[each(0..4)] }, View { center: place(90.0 * north, 0.0) })
  held = grab(edit earth, 1, from_middle(0.0, -radius))
  for degrees in 1..=360 {
    angle = F64(degrees).to_radians()
    point = from_middle(radius * angle.sin(), -radius * angle.cos())
    earth.pointer_move(1, point, 0s)
    expect miss(earth, held, point) < 1e-3 and earth.view().center.latitude * north > 89.999
  }
}

test "circling the pole turns the view like a turntable when it's zoomed in" {
  var earth = Globe(screen, Options {}, View { center: place(90.0, 0.0), zoom: 100.0 })
  earth.pointer_down(1, from_middle(0.0, -150.0), 0s)
  for degrees in 7..=720 by 7 {
    angle = F64(degrees).to_radians()
    earth.pointer_move(1, from_middle(150.0 * angle.sin(), -150.0 * angle.cos()), 0s)
    expect turn_between(earth.view(), View { center: place(90.0, -F64(degrees)) }) < 1e-3
  }
}

test "any circle about a pole turns the view with the hand, at any zoom and speed" (seed: u32) {
  var rng = random.new(seed), angle = between(edit rng, 0.0, 6.3)
  options = Options { lens: lenses[rng.below(lenses.size)], is_mirrored: rng.chance(0.5) }
  pole = place(90.0.copysign(rng.normal()), between(edit rng, -180.0, 180.0))
  zoom = 1000.0.pow(rng.float())
  var earth = Globe(screen, options, View { center: pole, zoom })
  radius = between(edit rng, 40.0, 250.0)
  step = between(edit rng, 1.0, 15.0).to_radians().copysign(rng.normal())
  held = grab(edit earth, 1, from_middle(radius * angle.cos(), radius * angle.sin()))
  for _ in 0..200 {
    angle += step
    point = from_middle(radius * angle.cos(), radius * angle.sin())
    earth.pointer_move(1, point, 0s)
    expect miss(earth, held, point) < 0.01 and miss(earth, pole, from_middle(0.0, 0.0)) < 0.01
  }
}

test "a drag across the seam takes small steps" {
  var earth = looking_at(0.0, longitude: 170.0)
  earth.pointer_down(1, from_middle(0.0, 0.0), 0s)
  turns = slide(edit earth, 1, line(from_middle(0.0, 0.0), from_middle(-150.0, 0.0), 150))
  expect turns.all(turn => turn < 0.23)
  expect earth.view().center.longitude.is_near(-160.0, 1e-9)
}

test "a drag along the equator holds to the rim, eases over it and comes back" {
  var earth = looking_at(0.0)
  (start, end) = (from_middle(0.0, 0.0), from_middle(700.0, 0.0))
  held = grab(edit earth, 1, start)
  var turns = slide(edit earth, 1, line(start, from_middle(300.0, 0.0), 600))
  expect miss(earth, held, from_middle(300.0, 0.0)) < 1.0
  turns += slide(edit earth, 1, line(from_middle(300.0, 0.0), end, 800))
  for i in 1..turns.size { expect 0.85 < turns[i] / turns[i - 1] < 1.15 }
  _ = slide(edit earth, 1, line(end, start, each(1, 7, 700)))
  expect turn_between(earth.view(), View {}) < 1e-9
}

test "sliding off the side doesn't lurch to a pole" {
  var earth = looking_at(10.0)
  earth.pointer_down(1, from_middle(0.0, 0.0), 0s)
  _ = slide(edit earth, 1, line(from_middle(0.0, 0.0), from_middle(390.0, 0.0), each(20, 390)))
  expect earth.view().center.latitude < 40.0 and earth.view().center.longitude < -90.0
}

test "a panorama that can't tilt still follows the pointer sideways" {
  options = Options { lens: :rectilinear, is_mirrored: true, min_latitude: 0.0, max_latitude: 0.0 }
  var room = Globe(screen, options)
  room.pointer_down(1, from_middle(-360.0, 0.0), 0s)
  room.pointer_move(1, from_middle(300.0, 120.0), 0s)
  pan = 45.0 + 1.2.atan().to_degrees()
  expect turn_between(room.view(), View { center: place(0.0, -pan) }) < 1e-9
}

test "a pointer that leaves on one side and comes back on the other has its place again" {
  var earth = looking_at(each(0.0, 20.0, -35.0))
  var at = from_middle(each(0.0, -200.0), 0.0)
  held = grab(edit earth, 1, at)
  for (right, up) in [(390.0, 0.0), (390.0, 350.0), (-390.0, 350.0), (-390.0, 0.0), (0.0, 0.0)] {
    _ = slide(edit earth, 1, line(at, from_middle(right, up), 100))
    at = from_middle(right, up)
  }

  expect miss(earth, held, at) < 1e-6
}

// The pointer takes the place over the top of the rim, and past the pole, where it can't be seen.
test "a place that has rolled over the horizon comes around the pole to the pointer" {
  (north, east) = (each(1.0, -1.0), each(1.0, -1.0))
  var earth = looking_at(70.0 * north), at = from_middle(-270.0 * east, 130.0 * north)
  held = grab(edit earth, 1, at)
  for (right, up) in [(-230.0, 360.0), (-20.0, -20.0)] {
    corner = from_middle(right * east, up * north)
    _ = slide(edit earth, 1, line(at, corner, 20))
    at = corner
  }

  expect miss(earth, held, at) < 1.0
}
