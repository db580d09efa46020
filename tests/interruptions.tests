// Calls that come in the middle of a drag, a pinch, a coast or a flight.

import globe { Globe, Options, View, Viewport }
import random
import ../src/helpers { any_point, between, from_middle, place, screen }
import ./support/hand { any_globe, swipe }

type Change = wheel | other_lens | other_north | other_size

// Returns the viewport that the globe has afterward.
fn make(edit earth: Globe, change: Change) -> Viewport {
  options = earth.options()
  viewport = if change is :other_size { Viewport { width: 900.0, height: 500.0 } } else { screen }
  match change {
    :wheel => earth.zoom_at(from_middle(-70.0, 40.0), 1.3)
    :other_lens => earth.set_options(Options { ..options, lens: :perspective(4.0) })
    :other_north => earth.set_options(Options { ..options, north_up: not options.north_up })
    :other_size => earth.resize(viewport)
  }

  viewport
}

test "after a change to the picture, fingers carry on as if they had just come down" (seed: u32) {
  var rng = random.new(seed), earth = any_globe(edit rng, north_up: rng.chance(0.5))
  var at = List.filled_by(1 + rng.below(2), _ => any_point(edit rng))
  for finger, point in at { earth.pointer_down(finger, point, 0s) }
  for finger in 0..at.size { earth.pointer_move(finger, any_point(edit rng), 0s) }
  for finger, point in at { earth.pointer_move(finger, point, 0s) }

  viewport = make(edit earth, Change.all[rng.below(Change.all.size)])
  var fresh = Globe(viewport, earth.options(), earth.view())
  for finger, point in at { fresh.pointer_down(finger, point, 0s) }
  for _ in 0..10 {
    finger = rng.below(at.size)
    at[finger].x += between(edit rng, -20.0, 20.0)
    at[finger].y += between(edit rng, -20.0, 20.0)
    earth.pointer_move(finger, at[finger], 0s)
    fresh.pointer_move(finger, at[finger], 0s)
    expect earth.view() == fresh.view()
  }
}

test "a wheel or other options end a coast or a flight, and a resize doesn't" {
  var earth = Globe(screen)
  swipe(edit earth, from_middle(0.0, 0.0), from_middle(90.0, 0.0))
  if each(false, true) {
    earth.fly_to(place(20.0, 80.0), 100ms)
  } else {
    earth.pointer_up(1, 100ms)
  }

  _ = earth.advance(200ms)
  var undisturbed = copy earth

  change = each(Change.all)
  _ = make(edit earth, change)
  changed = earth.view()
  expect earth.advance(400ms)
    == if change is :other_size { undisturbed.advance(400ms) } else { changed }
  expect earth.is_moving() == (change is :other_size)
}

test "a drag from before a change to the picture doesn't throw the sphere" {
  var earth = Globe(screen)
  swipe(edit earth, from_middle(0.0, 0.0), from_middle(90.0, 0.0))
  _ = make(edit earth, each(Change.all))
  earth.pointer_up(1, 100ms)
  expect not earth.is_moving()
}

test "a jump or a stop drops a pointer until it's pressed again" {
  var earth = Globe(screen)
  swipe(edit earth, from_middle(0.0, 0.0), from_middle(90.0, 0.0))
  if each(false, true) { earth.jump_to(View { center: place(10.0, 20.0) }) } else { earth.stop() }
  before = earth.view()
  earth.pointer_move(1, from_middle(120.0, 0.0), 110ms)
  expect earth.view() == before
  swipe(edit earth, from_middle(120.0, 0.0), from_middle(150.0, 0.0))
  expect earth.view() != before
}
