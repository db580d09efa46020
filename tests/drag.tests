import globe { Globe, Lens, Options, View }
import random
import ../src/helpers { any_point, at, from_middle, place, screen }
import ./support/hand { any_globe, any_point_on, grab, line, miss, shows, slide, turn_between }

const free = Options { north_up: false }

test "a free sphere keeps the grabbed place under the pointer, wherever else it has been" (
  seed: u32,
) {
  var rng = random.new(seed), earth = any_globe(edit rng, north_up: false)
  held = grab(edit earth, 1, any_point_on(earth, edit rng, 1.0))
  for _ in 0..20 {
    earth.pointer_move(1, any_point(edit rng), 0s)
    point = any_point_on(earth, edit rng, 0.98)
    earth.pointer_move(1, point, 0s)
    expect miss(earth, held, point) < 1e-4
  }
}

test "seen from 3 radii away, a drag turns the globe less, and the horizon is nearer" {
  var earth = Globe(screen, Options { lens: :perspective(3.0) })
  earth.pointer_down(1, at(400.0, 300.0), 0s)
  earth.pointer_move(1, at(550.0, 300.0), 0s)
  expect shows(earth, 0.0, -21.46, 1.0)
  expect miss(earth, place(0.0, 49.0), at(700.0, 300.0)) < 0.01
  expect earth.to_screen(place(0.0, 50.0)) is :hidden
}

test "a free sphere rolls straight over a pole" {
  var earth = Globe(screen, free, View { center: place(80.0, 0.0) })
  earth.pointer_down(1, from_middle(0.0, 0.0), 0s)
  turns = slide(edit earth, 1, line(from_middle(0.0, 0.0), from_middle(0.0, -150.0), 150))
  expect turns.all(turn => turn < 0.23)
  expect turn_between(earth.view(), View { center: place(70.0, 180.0), heading: 180.0 }) < 1e-9
}

test "the place stays within a pixel of the pointer right up to the rim" {
  lens = each(Lens.orthographic, Lens.perspective(1.001), Lens.perspective(3.0))
  zoom = each(0.02, 1.0, 10.0)
  var earth = Globe(screen, Options { ..free, lens, min_zoom: 0.01 }, View { zoom })
  held = grab(edit earth, 1, from_middle(0.0, 0.0))
  rim = 300.0 * zoom
  for point in line(from_middle(rim - 5.0, 0.0), from_middle(rim, 0.0), 50) {
    earth.pointer_move(1, point, 0s)
    expect miss(earth, held, point) < 1.0
  }
}

test "off the rim, the turn eases down to the rate in the middle" {
  var earth = Globe(screen, free)
  held = grab(edit earth, 1, from_middle(0.0, 0.0))
  turns = slide(edit earth, 1, line(from_middle(0.0, 0.0), from_middle(400.0, 0.0), 800))
  for i in 1..turns.size { expect 0.85 < turns[i] / turns[i - 1] < 1.15 }
  expect turns.all(turn => turn < 0.85)
  expect turns[799].is_near(turns[0], 1e-6)
  expect earth.to_screen(held) is :hidden
}

test "a pointer that comes down off the rim takes hold when it reaches the sphere" {
  var earth = Globe(screen, free)
  earth.pointer_down(1, from_middle(-390.0, 50.0), 0s)
  turns = slide(edit earth, 1, line(from_middle(-390.0, 50.0), from_middle(-200.0, 50.0), 190))
  expect turns.all(turn => 0.1 < turn < 4.0)
  held = earth.place_at(from_middle(-200.0, 50.0)) else panic("that's on the sphere")
  earth.pointer_move(1, from_middle(100.0, -80.0), 0s)
  expect miss(earth, held, from_middle(100.0, -80.0)) < 1e-6
}

test "a tremor on the very rim barely moves the view" {
  var earth = Globe(screen, free)
  earth.pointer_down(1, from_middle(300.0, 0.0), 0s)
  earth.pointer_move(1, from_middle(299.99, 0.0), 0s)
  expect turn_between(View {}, earth.view()) < 0.05
}

test "a pointer that isn't down moves nothing" {
  var earth = Globe(screen, free)
  earth.pointer_move(1, from_middle(50.0, 0.0), 0s)
  earth.pointer_down(1, from_middle(0.0, 0.0), 0s)
  earth.pointer_move(2, from_middle(50.0, 0.0), 0s)
  earth.pointer_up(1, 0s)
  earth.pointer_move(1, from_middle(90.0, 0.0), 0s)
  expect earth.view() == View {}
}

test "a second press of the same pointer starts a new drag" {
  var earth = Globe(screen, free)
  earth.pointer_down(1, from_middle(0.0, 0.0), 0s)
  earth.pointer_move(1, from_middle(50.0, 0.0), 0s)
  held = grab(edit earth, 1, from_middle(-100.0, 100.0))
  earth.pointer_move(1, from_middle(0.0, 70.0), 0s)
  expect miss(earth, held, from_middle(0.0, 70.0)) < 1e-6
}

test "a resize during a drag takes hold of what is then under the pointer" {
  var earth = Globe(screen, Options { north_up: each(false, true) })
  earth.pointer_down(1, from_middle(0.0, 0.0), 0s)
  earth.pointer_move(1, from_middle(50.0, 0.0), 0s)
  earth.resize(globe.Viewport { width: 1000.0, height: 700.0 })
  held = earth.place_at(from_middle(50.0, 0.0)) else panic("that's on the sphere")
  earth.pointer_move(1, from_middle(90.0, 30.0), 0s)
  expect miss(earth, held, from_middle(90.0, 30.0)) < 1e-6
}
