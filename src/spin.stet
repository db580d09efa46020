// Turns the view about the poles at a steady rate, with no end of its own.

import ./camera { View }
import ./limits { Limits }
import ./sphere { Place, wrapped }

// In degrees per second. A positive rate raises the longitude of the view's middle.
pub type SpinRate = F64 where -720.0 <= it <= 720.0, "must be from -720 to 720 degrees a second"

pub data Spin {
  from: View,
  rate: SpinRate,
  // The seconds that it had run when the view was `from`.
  done: F64 = 0.0,
}

// This works from the start each time, so the frame rate makes no difference, and rounding doesn't
// build up over months. It can't cross the gap between a photograph's sides, so it waits at one.
pub fn Spin.view_after(self, limits: Limits, seconds: F64) -> View {
  claim result.is_spun_from(@from)
  claim if limits.allows(@from) { limits.allows(result) }
  claim if limits.options.bounds is none {
    result.center.longitude == wrapped(@from.center.longitude + @rate * (seconds - @done))
  }

  longitude = limits.spun(@from.center, @from.zoom, @rate * (seconds - @done))
  View { ..@from, center: Place { ..@from.center, longitude } }
}

// Returns the same spin, carrying on from the view that it has after some seconds.
pub fn Spin.resumed(self, seconds: F64, view: View) -> Spin {
  Spin { ..self, from: view, done: seconds }
}
