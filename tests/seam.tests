// The seam is nowhere special: a gesture across it does what it would do at any other longitude.

import globe { Globe, Options, Place, Point, View }
import random { Rng }
import ../src/helpers { any_point, between, lenses, place, screen }
import ./support/hand { astride, by_turns, line_by, turn_between }

// Two globes that get the same calls. One starts beside the seam, and the other half a turn away.
type Twins { at_seam: Globe, away: Globe }

fn half_turned(view: View) -> View {
  View { ..view, center: Place { ..view.center, longitude: view.center.longitude + 180.0 } }
}

fn any_twins(edit rng: Rng) -> Twins {
  lens = lenses[rng.below(lenses.size)]
  options = Options { lens, is_mirrored: rng.chance(0.5), north_up: rng.chance(0.7) }
  view = any_view(edit rng, 10.0)
  Twins { at_seam: Globe(screen, options, half_turned(view)), away: Globe(screen, options, view) }
}

// Returns a view that is within some degrees of longitude 0.
fn any_view(edit rng: Rng, degrees: F64) -> View {
  View {
    center: place(between(edit rng, -90.0, 90.0), between(edit rng, -degrees, degrees)),
    heading: between(edit rng, -180.0, 180.0),
    zoom: between(edit rng, 0.7, 3.0),
  }
}

fn Twins.both(edit self, call: fn(edit Globe)) {
  call(edit @at_seam)
  call(edit @away)
  expect turn_between(@at_seam.view(), half_turned(@away.view())) < 1e-3
  expect (@at_seam.view().zoom / @away.view().zoom).is_near(1.0, 1e-6)
}

fn Twins.play_out(edit self, from: Duration) {
  for frame in 1..=40 {
    @both(earth => { _ = earth.advance(from + 50ms * frame) })
  }
}

test "a drag, its way back and its coast are the same across the seam" (seed: u32) {
  var rng = random.new(seed), twins = any_twins(edit rng), now = 0s
  (start, far) = (any_point(edit rng), any_point(edit rng))
  twins.both(earth => earth.pointer_down(1, start, now))
  for point in line_by(start, far, 20.0) + line_by(far, start, 20.0) {
    now += 16ms
    twins.both(earth => earth.pointer_move(1, point, now))
  }

  twins.both(earth => earth.pointer_up(1, now))
  twins.play_out(now)
}

test "a pinch and a wheel are the same across the seam" (seed: u32) {
  var rng = random.new(seed), twins = any_twins(edit rng)
  angle = between(edit rng, 0.0, 360.0)
  from = astride(any_point(edit rng), 150.0, angle)
  to = astride(any_point(edit rng), between(edit rng, 100.0, 300.0), angle + 20.0 * rng.normal())
  for finger, point in from { twins.both(earth => earth.pointer_down(finger, point, 0s)) }
  for (finger, point) in by_turns(from, to, 20.0) {
    twins.both(earth => earth.pointer_move(finger, point, 0s))
  }

  (point, factor) = (any_point(edit rng), between(edit rng, 0.8, 1.25))
  for _ in 0..5 { twins.both(earth => earth.zoom_at(point, factor)) }
}

test "a flight is the same across the seam" (seed: u32) {
  var rng = random.new(seed), twins = any_twins(edit rng)
  to = any_view(edit rng, 180.0)
  twins.at_seam.fly_to_view(half_turned(to), 0s)
  twins.away.fly_to_view(to, 0s)
  twins.play_out(0s)
}
