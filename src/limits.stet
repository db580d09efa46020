// Says which views a globe may show, given its options and its viewport. Angles are in degrees.

import ./camera { View, Viewport, Zoom }
import ./options { Options }
import ./sphere { Latitude }

pub type Limits { pub readonly options: Options, pub readonly viewport: Viewport }

pub fn Limits.new(options: Options, viewport: Viewport) -> Limits { Limits { options, viewport } }

pub spec fn Limits.allows(self, view: View) -> Bool { @options.allows(view) }

// Returns the nearest view that is allowed.
pub fn Limits.limit(self, view: View) -> View {
  claim @allows(result)
  claim if @allows(view) { result == view }

  @options.limit(view)
}

pub fn Limits.limit_zoom(self, zoom: F64) -> Zoom { @options.limit_zoom(zoom) }

pub fn Limits.limit_latitude(self, latitude: F64) -> Latitude { @options.limit_latitude(latitude) }
