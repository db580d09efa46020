// Turns the view about the poles at a steady rate, with no end of its own.

import ./camera { View }
import ./limits { Limits }
import ./sphere { Place, wrapped }

// In degrees per second. A positive rate raises the longitude of the view's middle.
pub type SpinRate = F64 where -720.0 <= it <= 720.0, "must be from -720 to 720 degrees a second"

pub data Spin {
  from: View,
  // As of that view. Each of a photograph's sides reverses it.
  rate: SpinRate,
  // The seconds that it had run when the view was `from`.
  done: F64 = 0.0,
}

// One that starts against a side, heading into it, sets off the other way.
pub fn Spin.new(limits: Limits, from: View, rate: SpinRate) -> Spin {
  claim identical(result.from, from) and identical(result.done, 0.0)
  claim if limits.options.bounds is none { identical(result.rate, rate) }

  Spin { from, rate: Spin { from, rate }.rate_after(limits, 0.0) }
}

// This works from the start each time, so the frame rate makes no difference, and rounding doesn't
// build up over months. It can't cross the gap between a photograph's sides, so it turns back.
pub fn Spin.view_after(self, limits: Limits, seconds: F64) -> View {
  claim result.is_panned_from(@from)
  claim if limits.allows(@from) { limits.allows(result) }
  claim if limits.options.bounds is none {
    result.center.longitude == wrapped(@from.center.longitude + @rate * (seconds - @done))
  }

  (center, turn) = (@from.center, @rate * (seconds - @done))
  longitude = if limits.leeway(center.latitude, @from.zoom) is some(leeway) {
    leeway.swept(center.longitude, turn)
  } else {
    wrapped(center.longitude + turn)
  }

  View { ..@from, center: Place { ..@from.center, longitude } }
}

fn Spin.rate_after(self, limits: Limits, seconds: F64) -> SpinRate {
  leeway = limits.leeway(@from.center.latitude, @from.zoom) else return @rate
  degrees = @rate.abs() * (seconds - @done)
  if leeway.has_turned(@from.center.longitude, @rate.sign(), degrees) { -@rate } else { @rate }
}

// Returns the same spin, carrying on from the view that it has after some seconds, in the direction
// that it was going within its earlier limits. One that hasn't moved since then hasn't turned.
pub fn Spin.resumed(self, earlier: Limits, seconds: F64, view: View) -> Spin {
  rate = if seconds == @done { @rate } else { @rate_after(earlier, seconds) }
  Spin { from: view, rate, done: seconds }
}
