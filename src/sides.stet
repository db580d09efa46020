// Keeps a held place steady where a photograph's side is in its way. Angles here are in degrees.

import vectors { vec2 }
import ./camera { View }
import ./drag { Pull }
import ./lens { Offset }
import ./limits { Limits }
import ./sphere { Place }
import ./stance { level_in }
import ./upright

// Along a photograph's side, the view tilts at most this many times as fast as the hand.
const slide_gain = 3.0

// Returns the view that keeps a place level with the pointer, when a photograph's side stops a
// pan. The side slants, so a tilt changes the pan that's left, and that changes the tilt that's
// needed.
pub fn sliding(
  from: View,
  limits: Limits,
  place: Place,
  pull: Pull,
  pan: F64,
  most: Offset,
) -> View {
  claim result.zoom == from.zoom
  claim if limits.can_turn(from) { limits.allows(result) }

  lens = limits.options.lens
  start = upright.turned(from, limits, vec2(pan, 0.0))
  most_pan = max(most.x, upright.turn_between(limits, from, start).x.abs())

  // Where it slants steeply, that would run away. So this only tilts as this move itself calls for,
  // or as its zoom makes room for at the top or the bottom, and at most a few times as far.
  level = level_in(start, lens, place, pull.to_arc)
  way = (level - start.center.latitude).sign()
  called_for = level - level_in(from, lens, place, pull.from_arc)
  room = limits.limit_latitude(level, from.zoom) - limits.limit_latitude(level, pull.from_zoom)
  tilt = way * min(slide_gain * (max(called_for * way, 0.0) + max(room * way, 0.0)), most.y)

  var low = 0.0, high = 1.0, furthest = start
  for _ in 0..53 {
    middle = (low + high) / 2.0
    view = upright.turned(from, limits, vec2(pan, tilt * middle))
    is_short = (level_in(view, lens, place, pull.to_arc) - view.center.latitude) * tilt >= 0.0
    if is_short and upright.turn_between(limits, from, view).x.abs() <= most_pan {
      low = middle
      furthest = view
    } else {
      high = middle
    }
  }

  furthest
}
