// A gesture that comes back the way it went has its view again. That takes three memories, and this
// module has what they share.
//
// - A route (route.stet) guides a grip that comes back near its way out. It guesses, so it suits a
//   real hand, but it can guess wrong.
// - A track (track.stet) undoes a pointer's moves, but only if it goes exactly back over them.
// - A history (history.stet) does that for two fingers, with a track for each.
//
//   Gesture                    Guided by                           Undone by
//   A drag with north up       Its route                           Its track, in `Grip.moved`
//   A pinch with north up      The route of its fingers' middle    Its history, in `Pinch.move`
//   A pinch on a free sphere   Nothing                             Its history, in `Pinch.move`
//
// Where they disagree, the track or the history wins. It never guesses, so it's asked last, and may
// overrule the view that the route led to. A drag on a free sphere asks none of them, since it can
// always hold its place, and nor does the wheel.

import ./camera { View }
import ./lens { Offset }

// A leg lasts while a pointer gets further from the corner where it began, so each change of course
// begins one. No hand retraces more than this many, and a pointer whose release was lost may wander
// for hours.
pub const remembered_legs = 100

// Where a pointer was, and what a memory keeps for that point.
pub data Mark<T: Plain> { offset: Offset, kept: T }

// A view that a gesture showed, and the state that goes with it.
pub data Snapshot<T: Plain> { view: View, state: T }

pub fn distance_to_segment(point: Offset, start: Offset, end: Offset) -> F64 {
  along = (end - start).normalize_or_zero()
  nearest = start + along * (point - start).dot(along).clamp(0.0, (end - start).length())
  (point - nearest).length()
}
