import random
import ./chart
import ./options { Options }
import ./helpers { any_camera, any_point, between }

fn rotation_between(from: View, to: View) -> F64 {
  from.rotation().inverse().times(to.rotation()).to_rotation_vector().length().to_degrees()
}

// A drag's zoom has no limit of its own, and is what a pinch does.
test "a wheel does what a drag's zoom would, or as much of that as the limit allows" (seed: u32) {
  var rng = random.new(seed)
  for _ in 0..50 {
    seen = any_camera(edit rng)
    options = Options { lens: seen.lens, north_up: rng.chance(0.8), min_zoom: 0.1, max_zoom: 1e9 }
    limits = Limits(options, seen.viewport)
    before = seen.showing(limits.limit(seen.view))
    (offset, factor) = (before.offset_of(any_point(edit rng)), between(edit rng, 0.7, 1.4))
    zoom = before.view.zoom * factor
    stays_on = before.showing(View { ..before.view, zoom }).is_on_sphere(offset)
    var held = if stays_on { Grip.at(before, offset) } else { none }
    var unlimited = drag.zoomed(before, limits, edit held, offset, offset, zoom)

    // On a chart a drag may leave its place behind, where a wheel goes on bringing it level.
    if options.north_up and held is some(grip) {
      unturned = before.showing(View { ..before.view, zoom })
      pull = Pull(unturned, limits, offset * (zoom / before.view.zoom), offset)
      if chart.left_in(unturned, limits, grip.state.place, pull, none) is not none {
        unlimited = upright.holding(unturned, limits, grip.state.place, pull, none)
      }
    }

    (view, lag) = zoomed(before, limits, none, offset, zoom)
    limit = 15.0 * factor.log10().abs() / 1.1.log10()
    if not options.north_up or rotation_between(before.view, unlimited) <= limit {
      expect view == unlimited and lag is none
    } else {
      expect view.zoom == zoom and rotation_between(before.view, view).is_near(limit, 1e-9)
      expect (lag is none) == (factor < 1.0)
      made = upright.turn_between(limits, before.view, view)
      whole = upright.turn_between(limits, before.view, unlimited)
      expect (made.normalize_or_zero() - whole.normalize_or_zero()).length() < 1e-6
    }
  }
}
