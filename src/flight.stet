// Carries the view from one place to another, along the shorter arc of their great circle. If that
// crosses the gap between a photograph's sides, it goes the other way around.

import vectors { vec3 }
import extra/space
import ./camera { Camera, View, view_of }
import ./lens { Offset }
import ./limits { Limits }
import ./sphere { Place, Vector, place_toward, shorter_turn }
import ./upright

pub type Flight {
  from: View,
  pub readonly to: View,
  pub readonly seconds: F64,
  // The middle of the view goes around this unit vector, through this many radians.
  axis: Vector,
  arc: F64,
  // With north up, the degrees that it goes east. More than half a turn is the other way around.
  pan: F64,
  // The way's length on the screen at zoom 1, in shorter sides of the viewport.
  screens: F64,
  detour: Detour? = none,
}

// How far a resize left the view from where the flight would have it: a pan and a tilt, and a
// factor of zoom. That fades out over the part of the flight that was left.
data Detour { turn: Offset, zoom: F64, left: F64 }

pub fn Flight.new(camera: Camera, limits: Limits, to: View, seconds: F64) -> Flight {
  from = camera.view
  (start, end) = (from.center.direction(), to.center.direction())

  // Every way to the opposite place is as short, and setting off east keeps away from the poles.
  across = start.cross(end)
  along = if across.length() < 1e-14 { from.center.east() } else { across.cross(start) }
  axis = start.cross(along).normalize() else panic("the way along is at a right angle to the start")

  arc = space.angle_between(start, end)
  turn = upright.turn_between(limits, from, to)
  length = if turn.x.abs() <= 180.0 {
    arc
  } else {
    parallel = (from.center.latitude + turn.y / 2.0).to_radians().cos()
    (turn.x * parallel).hypot(turn.y).to_radians()
  }

  screens = length / (2.0 * camera.lens.fitted_radius())
  Flight { from, to, seconds, axis, arc, pan: turn.x, screens }
}

pub fn Flight.view_after(self, limits: Limits, seconds: F64) -> View {
  claim if seconds >= @seconds { identical(result, @to) }

  if seconds >= @seconds { return @to }
  detour = @detour else return @planned(limits, seconds)
  planned = limits.limit(@planned(limits, seconds))
  share = @left_after(seconds) / detour.left
  zoom = limits.limit_zoom(planned.zoom * detour.zoom.pow(share))
  upright.turned(View { ..planned, zoom }, limits, detour.turn * share)
}

// Returns the same flight, carrying on from the view that it has after some seconds. North is up.
pub fn Flight.resumed(self, limits: Limits, seconds: F64, view: View) -> Flight {
  planned = limits.limit(@planned(limits, seconds))
  detour = Detour {
    turn: upright.turn_between(limits, planned, view),
    zoom: view.zoom / planned.zoom,
    left: @left_after(seconds),
  }

  Flight { ..self, detour }
}

// Returns 1 less the eased time, in a form that doesn't round to 0 before the end.
fn Flight.left_after(self, seconds: F64) -> F64 {
  time = seconds / @seconds
  (1.0 - time).powi(2) * (1.0 + 2.0 * time)
}

fn Flight.planned(self, limits: Limits, seconds: F64) -> View {
  time = seconds / @seconds
  eased = time * time * (3.0 - 2.0 * time)
  (part, wanted_zoom) = @progress(eased)

  // Pulling back further than zoom 1 would show no more of a globe.
  zoom = limits.limit_zoom(max(wanted_zoom, min(min(@from.zoom, @to.zoom), 1.0)))
  if @pan.abs() > 180.0 { return View { center: @center_going_around(part), zoom } }
  if limits.options.north_up { return View { center: @upright_center(part), zoom } }

  // The arc alone would arrive with some heading, and a steady twist makes up the difference.
  arrival = @travel(1.0).times(@from.rotation())
  twist = arrival.inverse().times(@to.rotation()).to_rotation_vector().z
  twisted = @from.rotation().times(space.Quat.from_rotation_vector(vec3(0.0, 0.0, twist * eased)))
  view_of(@travel(part).times(twisted), zoom)
}

fn Flight.travel(self, part: F64) -> camera.Rotation {
  space.Quat.from_rotation_vector(@axis * (@arc * part))
}

// Returns the part of the way that is done, and the zoom. A flight that is long for its zoom pulls
// back, so that the surface doesn't pass in a blur. The curve is from van Wijk and Nuij, "Smooth
// and efficient zooming and panning", with their rho at 1.
fn Flight.progress(self, time: F64) -> (F64, F64) {
  (first, last) = (1.0 / @from.zoom, 1.0 / @to.zoom)
  if @screens < 1e-9 * min(first, last) { return (time, @from.zoom * (first / last).pow(time)) }

  widening = (last - first) * (last + first)
  start = -((widening + @screens * @screens) / (2.0 * first * @screens)).asinh()
  end = -((widening - @screens * @screens) / (2.0 * last * @screens)).asinh()
  done = (end - start) * time
  width = first * start.cosh() / (start + done).cosh()
  (first / @screens * done.sinh() / (start + done).cosh(), 1.0 / width)
}

// With north up, passing a pole pans the view by up to half a turn in almost no distance. So the
// way is measured in degrees of arc plus degrees of pan, which slows the flight down to turn.
fn Flight.upright_center(self, part: F64) -> Place {
  goal = (@arc.to_degrees() + @pan.abs()) * part

  // Both grow steadily along the arc, so a bisection finds where their sum reaches the goal.
  var low = 0.0, high = 1.0
  for _ in 0..53 {
    middle = (low + high) / 2.0
    panned =
      min(shorter_turn(@from.center.longitude, @place_at(middle).longitude).abs(), @pan.abs())
    if @arc.to_degrees() * middle + panned <= goal { low = middle } else { high = middle }
  }

  // On the pole itself the arc has no longitude, so the pan is whatever the arc left of the goal.
  panned = goal - @arc.to_degrees() * low
  Place {
    latitude: @place_at(low).latitude,
    longitude: @from.center.longitude + panned * @pan.sign(),
  }
}

// The longer arc could swing out to both poles on the way, so this changes the latitude in step
// with the longitude.
fn Flight.center_going_around(self, part: F64) -> Place {
  (first, last) = (@from.center.latitude, @to.center.latitude)
  Place {
    // Rounding mustn't take this past a pole.
    latitude: (first + (last - first) * part).clamp(min(first, last), max(first, last)),
    longitude: @from.center.longitude + @pan * part,
  }
}

fn Flight.place_at(self, part: F64) -> Place {
  place_toward(@travel(part).rotate(@from.center.direction()))
}
