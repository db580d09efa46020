// Says where a pointer aims, even when it's off the sphere.
//
// Toward the rim, each pixel covers more and more of the surface, and at the rim it covers
// infinitely much. So just inside the rim, the true angle gives way to a curve that starts at the
// same rate and settles to the rate in the middle of the view.

import ./camera { Camera }
import ./lens { Offset }

// The curve starts this many pixels inside the rim. Within that band it's off by 0.37 of the band
// at most, which is less than a pixel.
const band_width = 2.0

// Returns the arc from the middle of the view to where a pointer aims. Off the rim, the arc goes on
// around the back of the sphere.
pub fn arc_at(camera: Camera, offset: Offset) -> Offset {
  offset.normalize_or_zero() * eased_angle(camera, offset.length())
}

fn eased_angle(camera: Camera, radius: F64) -> F64 {
  scale = camera.scale()
  rim = camera.rim() else return camera.lens.angle_at(radius / scale)
  band = min(band_width, rim / 10.0)
  beyond = radius - (rim - band)
  if beyond <= 0.0 { return camera.lens.angle_at(radius / scale) }

  // Fading over twice the band's width carries the grabbed place just over the horizon.
  start = camera.lens.angle_at((rim - band) / scale)
  fade = 2.0 * band
  extra = (camera.lens.slope_at(start) - 1.0) * fade * -(-beyond / fade).expm1()
  start + (beyond + extra) / scale
}
