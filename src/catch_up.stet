// Sets the pace at which a place that has slipped comes back to the pointer, while north is up.
//
// Holding it again at once would be a jump. So each case here works out how many pixels the picture
// may move, and `toward` keeps the view to that.

import ./camera { Camera, View }
import ./drag { Pull }
import ./limits { Limits }
import ./upright

// Catching up moves the picture at most this many times as fast as the hand. That's about as fast
// as the sphere rolls at the rim. A free pinch catches up at this gain too.
pub const gain = 5.0

// Paces a place that is coming back from the rim. It may always keep up with a plain roll, which is
// faster than the gain at the rim itself.
pub fn after_rim(camera: Camera, limits: Limits, pull: Pull, wanted: View) -> View {
  most = gain * (pull.to - pull.from).length()
  toward(camera, limits, wanted, most, free_degrees: pull.roll().length().to_degrees())
}

// Paces a place that slipped in a photograph with sides. `max_gain` is no bound there, since at a
// high zoom it allows hundreds of pixels. A pinch may also make up for what its zoom does, which is
// to carry the place and to move the edges.
pub fn in_photograph(camera: Camera, limits: Limits, pull: Pull, wanted: View) -> View {
  hand = pull.from * (pull.from_zoom / camera.view.zoom)
  pushed = limits.limit(View { ..wanted, zoom: pull.from_zoom })
  edge = upright.pixels_for(camera, upright.turn_between(limits, pushed, wanted))
  most = gain * (pull.to - hand).length() + (pull.from - hand).length() + edge
  toward(camera.showing(limits.limit(camera.view)), limits, wanted, most)
}

// A move back toward an earlier view: the pixels that it went, and those that are left to go.
pub data Pace { gone: F64, left: F64 }

// Returns how many pixels the picture may be from that view, given how many it was before the move.
// The rest can then be made up at the gain and any extra, or else at an even pace.
pub fn Pace.most_apart(self, before: F64, extra_gain: F64 = 0.0) -> F64 {
  if @left == 0.0 { 0.0 } else { max(gain + extra_gain, before / (@gone + @left)) * @left }
}

// Paces a move back, which has to show an earlier view when it gets there. So this counts its
// pixels from that view, and not from the one on screen.
pub fn going_back(
  camera: Camera,
  limits: Limits,
  wanted: View,
  earlier: View,
  pace: Pace,
  extra_gain: F64 = 0.0,
) -> View {
  goal = camera.showing(View { ..earlier, zoom: wanted.zoom })
  before = upright.turn_between(limits, goal.view, View { ..camera.view, zoom: wanted.zoom })
  toward(goal, limits, wanted, pace.most_apart(upright.pixels_for(goal, before), extra_gain))
}

// Returns the view that has turned from a camera's toward another by at most some pixels, or by
// some degrees if that's further.
fn toward(
  camera: Camera,
  limits: Limits,
  wanted: View,
  most_pixels: F64,
  free_degrees: F64 = 0.0,
) -> View {
  turn = upright.turn_between(limits, camera.view, wanted)
  pixels = upright.pixels_for(camera, turn)
  if pixels <= most_pixels or turn.length() <= free_degrees { return wanted }
  share = max(most_pixels / pixels, free_degrees / turn.length())
  upright.turned(camera.view, limits, turn * share)
}
