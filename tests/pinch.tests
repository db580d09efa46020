import globe { Globe, Lens, Options, Place, Point, View }
import random { Rng }
import ../src/helpers { any_place, any_point, at, between, from_middle, lenses, place, screen }
import ./support/hand {
  any_globe, astride, by_turns, grab, line, middle_of, miss, shows, slide, turn_between,
}

const free = Options { north_up: false }

// Moves two fingers by turns, as a touch screen reports them.
fn slide_both(edit earth: Globe, first: [Point], second: [Point]) {
  for step, point in first {
    earth.pointer_move(1, point, 0s)
    earth.pointer_move(2, second[step], 0s)
  }
}

test "on a free sphere, each finger keeps its own place" (seed: u32) {
  var rng = random.new(seed), earth = any_globe(edit rng, north_up: false)
  earth.jump_to(View { ..earth.view(), zoom: earth.view().zoom * 4.0 })
  var at = [from_middle(-100.0, between(edit rng, -99.0, 99.0)), from_middle(100.0, 0.0)]
  held = [grab(edit earth, 1, at[0]), grab(edit earth, 2, at[1])]
  for _ in 0..40 {
    finger = rng.below(2)
    next = Point {
      x: at[finger].x + between(edit rng, -30.0, 30.0),
      y: at[finger].y + between(edit rng, -30.0, 30.0),
    }

    if (next.x - 400.0).hypot(next.y - 300.0) > 200.0 { continue }
    if (next.x - at[1 - finger].x).hypot(next.y - at[1 - finger].y) < 100.0 { continue }
    at[finger] = next
    earth.pointer_move(finger + 1, next, 0s)

    // From within, the fingers may slip toward the edge of a wide view.
    is_wide = held.any(end => end.degrees_to(earth.view().center) > 30.0)
    if is_wide and earth.frame().rim is none { break }
    expect miss(earth, held[0], at[0]) < 1e-3 and miss(earth, held[1], at[1]) < 1e-3
  }
}

test "twisting two fingers turns a free sphere, and not one with north up" {
  (north_up, heading) = each((false, 90.0), (true, 0.0))
  var earth = Globe(screen, Options { north_up })
  earth.pointer_down(1, from_middle(-100.0, 0.0), 0s)
  earth.pointer_down(2, from_middle(100.0, 0.0), 0s)
  slide_both(
    edit earth,
    line(from_middle(-100.0, 0.0), from_middle(0.0, -100.0), 2000),
    line(from_middle(100.0, 0.0), from_middle(0.0, 100.0), 2000),
  )
  expect turn_between(earth.view(), View { heading }) < 1e-6
  expect earth.view().zoom.is_near(1.0, 1e-9)
}

test "with north up, a pinch holds the place between the fingers and zooms by their spread" {
  options = Options { lens: lenses[each(0..4)], is_mirrored: each(false, true) }
  var earth = Globe(screen, options, View { center: place(30.0, 178.0) })
  held = earth.place_at(from_middle(80.0, 40.0)) else panic("that's on the sphere")
  earth.pointer_down(1, from_middle(30.0, 40.0), 0s)
  earth.pointer_down(2, from_middle(130.0, 40.0), 0s)
  slide_both(
    edit earth,
    line(from_middle(30.0, 40.0), from_middle(-200.0, -90.0), 20),
    line(from_middle(130.0, 40.0), from_middle(40.0, 90.0), 20),
  )
  expect miss(earth, held, from_middle(-80.0, 0.0)) < 1e-6
  expect earth.view().zoom.is_near(3.0, 1e-9)
}

test "a pinch stops at the zoom limit, and has its places again on the way back" {
  var earth = Globe(screen, Options { north_up: each(false, true), max_zoom: 2.0 })
  (near, far) = (from_middle(50.0, 0.0), from_middle(350.0, 0.0))
  earth.pointer_down(1, from_middle(-50.0, 0.0), 0s)
  held = grab(edit earth, 2, near)
  _ = slide(edit earth, 2, line(near, far, 60))
  expect earth.view().zoom == 2.0
  _ = slide(edit earth, 2, line(far, near, 60))
  expect miss(earth, held, near) < 1e-6
}

test "spreading two fingers zooms in, even off the rim or at the edge of a wide view" {
  lens = each(Lens.orthographic, Lens.rectilinear)
  var earth = Globe(screen, Options { lens, north_up: each(false, true) }, View { zoom: 0.6 })
  earth.pointer_down(1, from_middle(250.0, 0.0), 0s)
  earth.pointer_down(2, from_middle(300.0, 0.0), 0s)
  for point in line(from_middle(300.0, 0.0), from_middle(390.0, 0.0), 90) {
    before = earth.view()
    earth.pointer_move(2, point, 0s)
    expect 1.0 < earth.view().zoom / before.zoom < 1.1
    expect turn_between(before, earth.view()) < 1.0
  }
}

test "fingers that start together can part" {
  var earth = Globe(screen, Options { north_up: each(false, true) })
  earth.pointer_down(1, from_middle(0.0, 0.0), 0s)
  earth.pointer_down(2, from_middle(0.0, 0.0), 0s)
  earth.pointer_move(2, from_middle(4.0, 0.0), 0s)
  expect earth.view().zoom.is_near(4.0, 1e-9)
}

test "a third finger waits its turn, and the last one left drags" {
  var earth = Globe(screen, free)
  earth.pointer_down(1, from_middle(-100.0, 0.0), 0s)
  earth.pointer_down(2, from_middle(100.0, 0.0), 0s)
  earth.pointer_down(3, from_middle(0.0, 50.0), 0s)
  earth.pointer_move(3, from_middle(0.0, 90.0), 0s)
  expect earth.view() == View {}

  held = earth.place_at(from_middle(0.0, 90.0)) else panic("that's on the sphere")
  earth.pointer_up(1, 0s)
  earth.pointer_move(3, from_middle(-30.0, 120.0), 0s)
  expect miss(earth, held, from_middle(-30.0, 120.0)) < 1e-6 and earth.view().zoom > 1.2
  earth.pointer_up(2, 0s)
  earth.pointer_move(3, from_middle(70.0, -20.0), 0s)
  expect miss(earth, held, from_middle(70.0, -20.0)) < 1e-6
}

test "when one finger is canceled, the other drags on at the zoom that they had" {
  var earth = Globe(screen)
  earth.pointer_down(1, at(300.0, 300.0), 0s)
  earth.pointer_down(2, at(500.0, 300.0), 0s)
  earth.pointer_move(2, at(600.0, 300.0), 0s)
  expect shows(earth, 0.0, -6.38, 1.5)
  earth.pointer_cancel(2, 0s)
  earth.pointer_move(1, at(400.0, 300.0), 0s)
  expect shows(earth, 0.0, -19.22, 1.5)
}

test "a pinch that starts off the rim takes hold once it's within 80% of the rim" {
  north_up = each(false, true)
  var earth = Globe(screen, Options { north_up })
  (outside, inside) =
    (astride(from_middle(350.0, 0.0), 40.0, 90.0), astride(from_middle(230.0, 0.0), 40.0, 90.0))
  for finger, point in outside { earth.pointer_down(finger, point, 0s) }
  for (finger, point) in by_turns(outside, inside, 2.0) { earth.pointer_move(finger, point, 0s) }

  end = astride(from_middle(-50.0, 80.0), 60.0, 120.0)
  (from, to) = if north_up { (middle_of(inside), middle_of(end)) } else { (inside[0], end[0]) }
  held = earth.place_at(from) else panic("that's on the sphere")
  for (finger, point) in by_turns(inside, end, 2.0) { earth.pointer_move(finger, point, 0s) }
  expect miss(earth, held, to) < 1e-4
}

test "twisting two fingers off the rim turns a free sphere with them" {
  var earth = Globe(screen, free), at = astride(from_middle(0.0, 0.0), 700.0, 0.0)
  for finger, point in at { earth.pointer_down(finger, point, 0s) }
  for degrees in 1..=30 {
    for finger, point in astride(from_middle(0.0, 0.0), 700.0, -F64(degrees)) {
      earth.pointer_move(finger, point, 0s)
    }
  }

  expect turn_between(earth.view(), View { heading: 30.0 }) < 0.1
}

test "from within, each finger keeps its place out to 50 degrees from the middle" {
  var room = Globe(screen, Options { ..free, lens: :rectilinear })
  (from, to) =
    (astride(from_middle(0.0, 0.0), 715.0, 0.0), astride(from_middle(40.0, 80.0), 700.0, 10.0))
  held = [grab(edit room, 0, from[0]), grab(edit room, 1, from[1])]
  for (finger, point) in by_turns(from, to, 5.0) { room.pointer_move(finger, point, 0s) }
  expect miss(room, held[0], to[0]) < 1e-4 and miss(room, held[1], to[1]) < 1e-4
}

test "a third finger that comes and goes makes no difference to a pinch" (seed: u32) {
  var rng = random.new(seed), plain = any_globe(edit rng, north_up: rng.chance(0.5))
  for finger in 0..2 { plain.pointer_down(finger, any_point(edit rng), 0s) }
  var crowded = copy plain
  for _ in 0..10 {
    match rng.below(3) {
      0 => crowded.pointer_down(2, any_point(edit rng), 0s)
      1 => crowded.pointer_move(2, any_point(edit rng), 0s)
      else => crowded.pointer_up(2, 0s)
    }

    (finger, point) = (rng.below(2), any_point(edit rng))
    plain.pointer_move(finger, point, 0s)
    crowded.pointer_move(finger, point, 0s)
    expect crowded.view() == plain.view()
  }
}

test "two fingers that drag a free sphere to its edge and back have their places again" {
  var earth = Globe(screen, Options { ..free, lens: lenses[each(0..4)] })
  (start, far) =
    (astride(from_middle(0.0, 0.0), 100.0, 0.0), astride(from_middle(340.0, 250.0), 100.0, 0.0))
  held = [grab(edit earth, 0, start[0]), grab(edit earth, 1, start[1])]
  for (finger, point) in by_turns(start, far, 10.0) + by_turns(far, start, 10.0) {
    earth.pointer_move(finger, point, 0s)
  }

  expect miss(earth, held[0], start[0]) < 1e-4 and miss(earth, held[1], start[1]) < 1e-4
}

test "as two fingers begin to slip at the edge of a wide view, the place between them stays there" {
  var sky = Globe(screen, Options { ..free, lens: each(Lens.rectilinear, Lens.stereographic) })
  var at = astride(from_middle(0.0, 0.0), 100.0, 0.0)
  held = [grab(edit sky, 0, at[0]), grab(edit sky, 1, at[1])]
  for (finger, point) in by_turns(at, astride(from_middle(390.0, 280.0), 100.0, 0.0), 5.0) {
    in_middle = sky.place_at(middle_of(at)) else panic("a view from within has no rim")
    at[finger] = point
    sky.pointer_move(finger, point, 0s)
    if miss(sky, held[finger], point) < 1e-4 { continue }
    expect miss(sky, in_middle, middle_of(at)) < 1e-4
    return
  }

  panic("the fingers never slipped")
}

// Two fingers on a free sphere, and the places that they grabbed.
type Pair { earth: Globe, at: [Point; 2], held: [Place; 2] }

// They start near the middle, where any lens can hold both.
fn any_pair(edit rng: Rng, choices: [Lens]) -> Pair {
  lens = choices[rng.below(choices.size)]
  (min_zoom, max_zoom) = if rng.chance(0.5) { (0.5, 1000.0) } else { (0.9, 2.1) }
  options = Options { ..free, lens, is_mirrored: rng.chance(0.5), min_zoom, max_zoom }
  view = View { center: any_place(edit rng), zoom: between(edit rng, 1.0, 2.0) }
  var earth = Globe(screen, options, view)
  middle = from_middle(between(edit rng, -40.0, 40.0), between(edit rng, -40.0, 40.0))
  at = astride(middle, between(edit rng, 120.0, 200.0), between(edit rng, -20.0, 20.0))
  held = [grab(edit earth, 0, at[0]), grab(edit earth, 1, at[1])]
  Pair { earth, at, held }
}

fn any_fingers(edit rng: Rng) -> [Point; 2] {
  astride(any_point(edit rng), between(edit rng, 120.0, 300.0), between(edit rng, -20.0, 20.0))
}

// Moves in steps of 10 pixels. Returns the views before and after each step that began with a slip.
fn Pair.go(edit self, to: [Point; 2]) -> List<(View, View)> {
  var slipping = List<(View, View)>()
  for (finger, point) in by_turns(@at, to, 10.0) {
    (before, was_held) = (@earth.view(), @is_held())
    @earth.pointer_move(finger, point, 0s)
    @at[finger] = point
    if not was_held { slipping.push((before, @earth.view())) }
  }

  slipping
}

fn Pair.is_held(self) -> Bool {
  miss(@earth, @held[0], @at[0]) < 1e-4 and miss(@earth, @held[1], @at[1]) < 1e-4
}

test "wherever a free pinch goes, it has its places when it comes back the way it went" (
  seed: u32,
) {
  var rng = random.new(seed), pair = any_pair(edit rng, lenses)
  (start, first, second) = (pair.at, any_fingers(edit rng), any_fingers(edit rng))
  for fingers in [first, second, first, start] { _ = pair.go(fingers) }
  expect pair.is_held()
}

// On a globe, a move near the rim turns the view further than this even with a perfect grip.
fn expect_gentle_catching_up(seed: u32) {
  var rng = random.new(seed), pair = any_pair(edit rng, [:rectilinear, :stereographic])
  start = pair.at
  aside = astride(from_middle(0.0, 60.0), 150.0, 0.0)
  for fingers in [any_fingers(edit rng), any_fingers(edit rng), start] {
    for (before, after) in pair.go(fingers) {
      expect turn_between(before, after) < 15.0
      expect 0.75 < after.zoom / before.zoom < 1.0 / 0.75
    }
  }

  // Catching up takes some travel.
  for fingers in [aside, start, aside, start, aside, start] { _ = pair.go(fingers) }
  expect pair.is_held()
}

test "a free pinch that comes back by another route catches up, without a jump" (seed: u32) {
  expect_gentle_catching_up(seed)
}

test "a pinch catches up gently on a chart that is zoomed far out" {
  expect_gentle_catching_up(each(1_966_179, 36_703_409))
}
