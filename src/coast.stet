// Measures how fast a drag was turning the sphere when it ended, and lets that run down.
//
// A turn here is in radians. With north up, its x is a pan and its y is a tilt. Otherwise it's a
// rotation vector, relative to the viewer.

import math { tau }
import vectors { vec3 }
import extra/space
import ./camera { Camera, View, view_of }
import ./limits { Limits }
import ./sphere { Vector }
import ./upright

// The speed is the average over this much of the drag's end.
const window = 100ms

// A pointer that rests for longer than this before it lifts has set the sphere down.
const longest_rest = 60ms

// In pixels per second, the slowest pointer that starts a coast, and the speed at which one stops.
const slowest_fling = 30.0
const stopping_speed = 3.0

// Beside the rim or a pole, a few pixels turn the sphere a long way, and the hand didn't mean that
// as a hard throw. So a coast is at most this many times as fast as the same drag in the middle.
const highest_gain = 3.0

// In radians per second.
const top_speed = 2.0 * tau

data Step { start: Duration, end: Duration, turn: Vector, pixels: F64 }

// The last moments of a drag. A new one has no steps, and was last moved when it began.
pub type Trail { steps: Deque<Step>, last_moved: Duration }

pub fn Trail.new(now: Duration) -> Trail { Trail { steps: Deque(), last_moved: now } }

pub fn Trail.clear(edit self) { @steps = Deque() }

pub fn Trail.add(edit self, limits: Limits, before: View, after: View, pixels: F64, now: Duration) {
  var step = Step {
    start: @last_moved,
    end: max(now, @last_moved),
    turn: turn_between(limits, before, after),
    pixels,
  }

  // Moves that arrive in a batch have one time, and share the interval since the batch before.
  if step.start == step.end and @steps.pop_back() is some(last) {
    step = Step { ..last, turn: last.turn + step.turn, pixels: last.pixels + pixels }
  }

  @steps.push_back(step)
  @last_moved = step.end
  while @steps.first() is some(first) and first.end <= step.end - window { _ = @steps.pop_front() }
}

fn turn_between(limits: Limits, before: View, after: View) -> Vector {
  if not limits.options.north_up {
    return before.rotation().inverse().times(after.rotation()).to_rotation_vector()
  }

  turn = upright.turn_between(limits, before, after)
  vec3(turn.x.to_radians(), turn.y.to_radians(), 0.0)
}

fn pixels_for(camera: Camera, limits: Limits, turn: Vector) -> F64 {
  if not limits.options.north_up { return camera.pixels_for(turn) }
  upright.pixels_for(camera, turn.xy().map(angle => angle.to_degrees()))
}

// Returns the coast that follows a release, or none if the sphere wasn't thrown.
pub fn Trail.released(self, camera: Camera, limits: Limits, now: Duration) -> Coast? {
  claim if now - @last_moved > longest_rest or limits.options.coast_time == 0s { result is none }

  if now - @last_moved > longest_rest or limits.options.coast_time == 0s { return none }
  since = max((try @steps.first()).start, @last_moved - window)
  if since >= @last_moved { return none }

  var turn = vec3(0.0, 0.0, 0.0), pixels = 0.0
  for step in @steps {
    share = if step.start >= since {
      1.0
    } else {
      (step.end - since).float_seconds() / (step.end - step.start).float_seconds()
    }

    turn += step.turn * share
    pixels += step.pixels * share
  }

  // A click can slip by a few pixels in an instant. So a drag that is shorter than the window
  // counts its rest before the lift too, and has to go as far as one that fills it.
  if pixels / window.float_seconds() < slowest_fling { return none }
  seconds = min(max(now, @last_moved) - since, window).float_seconds()
  gain = pixels_for(camera, limits, turn) / pixels
  speed = min(turn.length() * min(highest_gain / gain, 1.0) / seconds, top_speed)
  final_speed = stopping_speed / camera.scale()
  if speed <= final_speed { return none }

  Coast {
    from: camera.view,
    velocity: turn.normalize_or_zero() * speed,
    seconds: limits.options.coast_time.float_seconds() * (speed / final_speed).ln(),
  }
}

// The velocity is the turn per second at the start, and the seconds are how long the coast lasts.
pub type Coast {
  from: View,
  velocity: Vector,
  pub readonly seconds: F64,
  // The part of the turn that had been made when the view was `from`.
  done: Vector = vec3(0.0, 0.0, 0.0),
}

// This works from the start each time, so the frame rate makes no difference.
pub fn Coast.view_after(self, limits: Limits, seconds: F64) -> View {
  turn = @turn_after(limits, seconds) - @done
  if limits.options.north_up {
    upright.turned(@from, limits, turn.xy().map(angle => angle.to_degrees()))
  } else {
    view_of(@from.rotation().times(space.Quat.from_rotation_vector(turn)), @from.zoom)
  }
}

fn Coast.turn_after(self, limits: Limits, seconds: F64) -> Vector {
  decay = limits.options.coast_time.float_seconds()
  @velocity * (decay * -(-min(seconds, @seconds) / decay).expm1())
}

// Returns the same coast, carrying on from the view that it has after some seconds.
pub fn Coast.resumed(self, limits: Limits, seconds: F64, view: View) -> Coast {
  Coast { ..self, from: view, done: @turn_after(limits, seconds) }
}
