// Two fingers that come back the way they went.

import globe { Globe, Options, Point, View }
import random { Rng }
import ../src/helpers { any_place, any_point, at, between, lenses, screen }
import ./support/hand {
  any_point_on, by_turns, grab, line, line_by, miss, pixels_between, shows, slide, turn_between,
}
import ./support/photograph { Print, any_print }

test "a free pinch that went past the minimum zoom, or twisted off the rim, has its places again" {
  (start, end, pixels) = each(
    ([at(370.0, 200.0), at(610.0, 200.0)], [at(470.0, 200.0), at(510.0, 200.0)], 1.0),
    ([at(350.0, 250.0), at(250.0, 150.0)], [at(150.0, 50.0), at(350.0, 50.0)], 5.66),
  )

  var earth = Globe(screen, Options { north_up: false })
  held = [grab(edit earth, 0, start[0]), grab(edit earth, 1, start[1])]
  for (id, to) in by_turns(start, end, pixels) { earth.pointer_move(id, to, 0s) }

  // Either finger may come back first.
  first = each(1, 0)
  for (turn, to) in by_turns(
    [end[first], end[1 - first]],
    [start[first], start[1 - first]],
    pixels,
  ) {
    earth.pointer_move((turn + first) % 2, to, 0s)
  }

  expect miss(earth, held[0], start[0]) < 1e-6 and miss(earth, held[1], start[1]) < 1e-6
}

test "past the minimum zoom, fingers that come back a little to one side have their places too" {
  var earth = Globe(screen, Options { north_up: false })
  (start, end) = ([at(370.0, 200.0), at(610.0, 200.0)], [at(470.0, 200.0), at(510.0, 200.0)])
  held = [grab(edit earth, 0, start[0]), grab(edit earth, 1, start[1])]
  aside = [at(470.0, 202.0), at(510.0, 202.0)]
  for (id, to) in by_turns(start, end, 1.0) + by_turns(aside, start, 1.0) {
    earth.pointer_move(id, to, 0s)
  }

  expect miss(earth, held[0], start[0]) < 1e-6 and miss(earth, held[1], start[1]) < 1e-6
}

test "fingers that went out and back go on just as if they never had" {
  var earth = Globe(screen, Options { north_up: false })
  (start, end) = ([at(250.0, 100.0), at(700.0, 250.0)], [at(500.0, 500.0), at(250.0, 400.0)])
  for id, point in start { earth.pointer_down(id, point, 0s) }
  var direct = copy earth

  paths = [[start[0]] + line(start[0], end[0], 10), [start[1]] + line(start[1], end[1], 10)]
  for step in 1..=10 {
    for id in [0, 1] { earth.pointer_move(id, paths[id][step], 0s) }
  }

  for step in reverse 0..10 {
    for id in [1, 0] { earth.pointer_move(id, paths[id][step], 0s) }
  }

  onward = line(start[0], at(350.0, 100.0), 10)
  _ = (slide(edit earth, 0, onward), slide(edit direct, 0, onward))
  expect shows(earth, -12.76, -13.60, 0.803) and earth.view().heading.is_near(-7.33, 0.005)
  expect is_same(earth.view(), direct.view())
}

// These have any lens, with north up or not, and some are photographs.
fn any_sphere(edit rng: Rng) -> Globe {
  if rng.chance(0.15) {
    return Print { ..any_print(edit rng), viewport: screen }.any_globe(edit rng)
  }

  options = Options {
    lens: lenses[rng.below(lenses.size)],
    is_mirrored: rng.chance(0.5),
    north_up: rng.chance(0.4),
    max_zoom: if rng.chance(0.5) { 2.0 } else { 1000.0 },
  }

  Globe(screen, options, View { center: any_place(edit rng), zoom: between(edit rng, 0.5, 2.0) })
}

fn any_grab(edit earth: Globe, edit rng: Rng) -> [Point; 2] {
  start = [any_point_on(earth, edit rng, 0.99), any_point_on(earth, edit rng, 0.99)]
  for id, point in start { earth.pointer_down(id, point, 0s) }
  start
}

fn is_same(a: View, b: View) -> Bool {
  turn_between(a, b) < 1e-9 and (a.zoom / b.zoom).is_near(1.0, 1e-12)
}

// The way out was no jump, so neither is this.
test "any pinch that is played backward goes back through the same views" (seed: u32) {
  var rng = random.new(seed), earth = any_sphere(edit rng), fingers = any_grab(edit earth, edit rng)
  var undoing = List<(Int, Point, View)>()
  for _ in 0..=rng.below(3) {
    ends = [any_point(edit rng), any_point(edit rng)]
    for (id, to) in by_turns(fingers, ends, between(edit rng, 3.0, 60.0)) {
      undoing.push((id, fingers[id], earth.view()))
      fingers[id] = to
      earth.pointer_move(id, to, 0s)
    }
  }

  for (id, to, view) in undoing.reversed() {
    earth.pointer_move(id, to, 0s)
    expect is_same(earth.view(), view)
  }
}

// Takes each finger through its own corners, at its own speed and in any order.
fn wander(edit earth: Globe, edit rng: Rng, corners: [List<Point>; 2]) {
  var paths = [List<Point>(), List<Point>()]
  for id, points in corners {
    pixels = between(edit rng, 3.0, 60.0)
    for i in 1..points.size { paths[id] += line_by(points[i - 1], points[i], pixels) }
    paths[id].reverse()
  }

  var last = [corners[0][0], corners[1][0]]
  while paths.any(path => not path.is_empty()) {
    id = rng.below(2)
    to = paths[id].pop() else continue

    // The last thousandth of a pixel shows a jump that was saved up for getting there.
    share = min(1e-3 / pixels_between(last[id], to), 1.0)
    earth.pointer_move(
      id,
      at(to.x + (last[id].x - to.x) * share, to.y + (last[id].y - to.y) * share),
      0s,
    )
    before = earth.view()
    earth.pointer_move(id, to, 0s)
    expect turn_between(before, earth.view()) < 1.0
    expect (earth.view().zoom / before.zoom).is_near(1.0, 0.02)
    last[id] = to
  }
}

test "fingers that each retrace their way have the first view again, at any speeds and in any order" (
  seed: u32,
) {
  var rng = random.new(seed), earth = any_sphere(edit rng)
  (first, start) = (earth.view(), any_grab(edit earth, edit rng))
  var corners: [List<Point>; 2] = [[start[0]], [start[1]]]
  for _ in 0..=rng.below(4) {
    // Some go back over their own way already.
    edit points = corners[rng.below(2)]
    points.push(
      if points.size > 1 and rng.chance(0.3) {
        points[points.size - 2]
      } else {
        any_point(edit rng)
      }
    )
  }

  wander(edit earth, edit rng, corners)
  wander(edit earth, edit rng, [corners[0].reversed(), corners[1].reversed()])
  expect is_same(earth.view(), first)
}
