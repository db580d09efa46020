import globe { Globe, Options, Place, View }
import random
import ../src/helpers { any_camera, any_place, from_middle, place, screen }
import ./support/hand { any_globe, miss, turn_between }

// Flies for a second, and returns the view at the start and after each of 200 frames.
fn flown(edit earth: Globe, to: View) -> List<View> {
  earth.fly_to_view(to, 7s, 1s)
  var views = List<View>()
  for frame in 0..=200 { views.push(earth.advance(7s + 5ms * frame)) }
  views
}

fn turns_of(views: [View]) -> List<F64> {
  List.filled_by(views.size - 1, i => turn_between(views[i], views[i + 1]))
}

test "a flight keeps to the shorter arc, never turns back, and arrives exactly" (seed: u32) {
  var rng = random.new(seed), earth = any_globe(edit rng, north_up: rng.chance(0.5))
  from = earth.view().center
  to = any_camera(edit rng).view
  var done = 0.0
  for view in flown(edit earth, to) {
    gone = from.degrees_to(view.center)
    expect (gone + view.center.degrees_to(to.center)).is_near(from.degrees_to(to.center), 1e-9)
    expect gone >= done - 1e-9
    done = gone
  }

  expect earth.view()
    == View { ..to, heading: if earth.options().north_up { 0.0 } else { to.heading } }
  expect not earth.is_moving()
}

test "a flight is smooth, and with north up it pans no more than half a turn" (seed: u32) {
  var rng = random.new(seed), earth = any_globe(edit rng, north_up: rng.chance(0.5))
  earth.jump_to(View { ..earth.view(), zoom: 1.0 })
  views = flown(edit earth, View { center: any_place(edit rng), heading: 360.0 * rng.float() })
  turns = turns_of(views)
  expect turns.all(turn => turn < 4.0) and turns[0] < 0.05 and turns[199] < 0.05

  var pan = 0.0
  for i in 1..views.size {
    change = (views[i].center.longitude - views[i - 1].center.longitude).abs()
    pan += min(change, 360.0 - change)
  }

  if earth.options().north_up { expect pan <= 180.0 + 1e-9 }
}

test "a flight across the seam goes the short way" {
  var earth =
    Globe(screen, Options { north_up: each(false, true) }, View { center: place(0.0, 175.0) })
  views = flown(edit earth, View { center: place(0.0, each(-175.0, 185.0, 905.0)) })
  expect turns_of(views).sum().is_near(10.0, 1e-9)
}

test "with north up, a flight over a pole slows down to turn around" {
  var earth = Globe(screen, Options {}, View { center: place(80.0, 0.0) })
  views = flown(edit earth, View { center: place(80.0, each(180.0, 179.999, -179.0)) })
  expect turns_of(views).all(turn => turn < 1.6)
  expect views[100].center.latitude > 89.9 and views[100].center.longitude.abs().is_near(90.0, 0.6)
}

test "a flight to the opposite place keeps away from the poles" {
  latitude = each(0.0, 40.0)
  var earth =
    Globe(screen, Options { north_up: each(false, true) }, View { center: place(latitude, 10.0) })
  views = flown(edit earth, View { center: place(-latitude, -170.0) })
  expect views.all(view => view.center.latitude.abs() <= latitude + 1e-9)
  expect turns_of(views).all(turn => turn < 2.5)
}

test "a long flight pulls back, and one on the spot only zooms" {
  var earth = Globe(screen, Options {}, View { zoom: 500.0 })
  views = flown(edit earth, View { center: place(0.0, 90.0), zoom: 500.0 })
  expect 1.0 <= views[100].zoom < 3.0 and views[1].zoom > 495.0 and views[199].zoom > 495.0

  closer = flown(edit earth, View { center: place(0.0, 90.0), zoom: 5.0 })
  expect closer[100].zoom.is_near(50.0, 1e-9) and turns_of(closer).sum() < 1e-9
}

test "a flight skirts a latitude limit" {
  var earth = Globe(screen, Options { max_latitude: 60.0 }, View { center: place(50.0, 0.0) })
  views = flown(edit earth, View { center: place(70.0, 170.0) })
  expect views[100].center.latitude == 60.0 and views[200].center == place(60.0, 170.0)
  expect turns_of(views).all(turn => turn < 2.5)
}

test "a flight takes over from a drag, and a press takes over from a flight" {
  var earth = Globe(screen, Options {}, View { zoom: 2.0 })
  earth.pointer_down(1, from_middle(0.0, 0.0), 0s)
  earth.fly_to(place(0.0, 90.0), 0s)
  earth.pointer_move(1, from_middle(0.0, 50.0), 10ms)
  earth.pointer_up(1, 20ms)
  seen = earth.advance(750ms)
  expect seen.center.degrees_to(place(0.0, 45.0)) < 1e-9
  earth.pointer_down(1, from_middle(0.0, 0.0), 760ms)
  expect earth.advance(5s) == seen
}

test "a flight that takes no time arrives at once, with the zoom that it had" {
  var earth = Globe(screen, Options {}, View { zoom: 2.0 })
  earth.fly_to(place(10.0, 20.0), 0s, 0s)
  expect earth.view() == View { center: place(10.0, 20.0), zoom: 2.0 } and not earth.is_moving()
}

test "between any two zooms, a flight leaves, zooms and lands without a jump" (seed: u32) {
  var rng = random.new(seed), earth = any_globe(edit rng, north_up: rng.chance(0.5))
  from = earth.view()
  anywhere = any_camera(edit rng).view
  to = if rng.chance(0.2) { View { ..anywhere, center: from.center } } else { anywhere }
  var landing = copy earth
  views = flown(edit earth, to)
  widest = min(min(from.zoom, to.zoom), 1.0)
  for i in 1..views.size {
    expect 0.75 < views[i].zoom / views[i - 1].zoom < 1.0 / 0.75
    expect views[i].zoom >= widest * (1.0 - 1e-9)
  }

  landing.fly_to_view(to, 0s, 1s)
  for (time, end) in [(10us, from), (1s - 10us, earth.view())] {
    view = landing.advance(time)
    expect (view.zoom / end.zoom).is_near(1.0, 1e-6) and turn_between(view, end) < 1e-4
    expect miss(landing, end.center, from_middle(0.0, 0.0)) < 0.01
  }
}

test "a flight takes 1.5s unless it's told otherwise, and one to a place keeps the heading" {
  start = View { heading: 40.0, zoom: 2.0 }
  end = View { ..start, center: place(10.0, 20.0) }
  var earth = Globe(screen, Options { north_up: false }, start)
  if each(false, true) { earth.fly_to(end.center, 0s) } else { earth.fly_to_view(end, 0s) }
  expect earth.advance(1499ms) != end and earth.advance(1500ms) == end
}

const tokyo = Place { latitude: 35.7, longitude: 139.7 }
const sydney = Place { latitude: -33.9, longitude: 151.2 }

fn halfway_to_tokyo() -> Globe {
  var earth = Globe(screen, Options {}, View { center: place(51.5, 0.0), zoom: 50.0 })
  earth.fly_to(tokyo, 0s)
  expect earth.advance(750ms).zoom.is_near(2.66, 0.005)
  earth
}

test "choosing a second city during a flight keeps the zoom" {
  var earth = halfway_to_tokyo()
  seen = earth.view()
  earth.fly_to(sydney, 750ms)
  expect earth.view() == seen
  expect earth.advance(2250ms) == View { center: sydney, zoom: 50.0 } and not earth.is_moving()
}

test "once a press has ended a flight, the next one keeps the zoom on screen" {
  var earth = halfway_to_tokyo()
  seen = earth.view()
  earth.pointer_down(1, from_middle(0.0, 0.0), 750ms)
  earth.pointer_up(1, 750ms)
  earth.fly_to(sydney, 750ms)
  expect earth.advance(2250ms) == View { center: sydney, zoom: seen.zoom }
}

test "a flight to a place takes over the heading and the zoom of a flight to a view" {
  var earth = Globe(screen, Options { north_up: false })
  earth.fly_to_view(View { center: place(0.0, 90.0), heading: 60.0, zoom: 8.0 }, 0s)
  _ = earth.advance(750ms)
  earth.fly_to(place(10.0, 20.0), 750ms, each(1.5s, 0s))
  expect earth.advance(2250ms) == View { center: place(10.0, 20.0), heading: 60.0, zoom: 8.0 }
}

test "however often the place changes, a flight leaves from the screen and keeps its first goal" (
  seed: u32,
) {
  var rng = random.new(seed), earth = any_globe(edit rng, north_up: rng.chance(0.5)), now = 0s
  var goal = Globe(screen, earth.options(), any_camera(edit rng).view).view()
  earth.fly_to_view(goal, now, 1s)
  for _ in 0..5 {
    now += 1ms * rng.below(1200)
    seen = earth.advance(now)
    if rng.chance(0.2) {
      if rng.chance(0.5) { earth.stop() } else { earth.zoom_at(from_middle(0.0, 0.0), 1.0) }
      goal = earth.view()
    }

    goal.center = any_place(edit rng)
    earth.fly_to(goal.center, now, 1s)
    now += 10us
    leaving = earth.advance(now)
    expect (leaving.zoom / seen.zoom).is_near(1.0, 1e-6) and turn_between(leaving, seen) < 1e-4
  }

  expect earth.advance(now + 1s) == goal
}
