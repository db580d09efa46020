// A movement that goes on by itself: a coast, a flight or a spin.

import ./camera { View }
import ./coast { Coast }
import ./flight { Flight }
import ./limits { Limits }
import ./spin { Spin }

// The time elapsed is as of the last frame.
pub data Motion { course: Course, started: Duration, elapsed: Duration = 0s }

pub type Course = coast(Coast) | flight(Flight) | spin(Spin)

pub fn Course.seconds(self) -> F64 {
  match self {
    :coast(coast) => coast.seconds
    :flight(flight) => flight.seconds
    :spin(_) => F64.infinity()
  }
}

pub fn Course.is_over(self, elapsed: Duration) -> Bool { elapsed.float_seconds() >= @seconds() }

pub fn Course.seconds_run(self, elapsed: Duration) -> F64 {
  if @is_over(elapsed) { @seconds() } else { elapsed.float_seconds() }
}

pub fn Course.view_after(self, limits: Limits, seconds: F64) -> View {
  claim if self is :spin(spin) and limits.allows(spin.from) {
    limits.allows(result) and result.is_panned_from(spin.from)
  }

  match self {
    :coast(coast) => coast.view_after(limits, seconds)
    :flight(flight) => flight.view_after(limits, seconds)
    :spin(spin) => spin.view_after(limits, seconds)
  }
}

// Returns the same motion, carrying on from a view after a resize has moved a photograph's edges.
// If it kept to its old way, it would jump on the next frame.
pub fn Motion.resumed(self, earlier: Limits, limits: Limits, view: View) -> Motion {
  seconds = @elapsed.float_seconds()
  course: Course = match @course {
    :coast(coast) => :coast(coast.resumed(limits, seconds, view))
    :flight(flight) => :flight(flight.resumed(limits, seconds, view))
    :spin(spin) => :spin(spin.resumed(earlier, seconds, view))
  }

  Motion { ..self, course }
}

// Whether a motion is as far on as another, ends when it does, and has the same goal or speed.
pub spec fn Motion.carries_on(self, other: Motion) -> Bool {
  (@started, @elapsed) == (other.started, other.elapsed)
    and identical(@course.seconds(), other.course.seconds())
    and match other.course {
      :coast(_) => @course is :coast(_)
      :flight(first) => @course is :flight(second) and identical(second.to, first.to)
      :spin(first) => @course is :spin(second) and second.rate.abs() == first.rate.abs()
    }
}

// Whether a motion can go on from a view. A spin may only differ from it in longitude.
pub spec fn Motion.suits(self, limits: Limits, view: View) -> Bool {
  if @course is :spin(spin) { limits.allows(spin.from) and spin.from.is_panned_from(view) }
}
