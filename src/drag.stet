// Turns the sphere to follow one pointer.

import extra/space
import ./camera { Camera, Rotation, View, Zoom, direction_along, view_of }
import ./grip { Grip }
import ./lens { Offset }
import ./limits { Limits }
import ./rim
import ./sphere { Place }
import ./upright

// One move of a pointer.
pub data Pull {
  from: Offset,
  to: Offset,
  from_arc: Offset,
  to_arc: Offset,
  // The radians that the sphere may turn, beyond what a plain roll from one arc to the other takes.
  // It's in proportion to the pointer's travel, which is why the view can't jump.
  allowance: F64,
  // The zoom before the move. If that has changed, `from` is where it carried the place to.
  from_zoom: Zoom,
}

pub fn Pull.new(camera: Camera, limits: Limits, from: Offset, to: Offset) -> Pull {
  Pull {
    from,
    to,
    from_arc: rim.arc_at(camera, from),
    to_arc: rim.arc_at(camera, to),
    allowance: allowance_for(camera, limits, (to - from).length()),
    from_zoom: camera.view.zoom,
  }
}

pub fn allowance_for(camera: Camera, limits: Limits, pixels: F64) -> F64 {
  // Zooming in doesn't lower this, since panning about a pole takes the same angle at any zoom.
  limits.options.max_gain * pixels / min(camera.scale(), camera.half_side())
}

pub fn Pull.roll(self) -> Offset { @to_arc - @from_arc }

// Returns the view after a pointer has moved. If it holds no place, the sphere just rolls along.
pub fn dragged(camera: Camera, limits: Limits, edit held: Grip?, from: Offset, to: Offset) -> View {
  pulled(camera, limits, edit held, Pull(camera, limits, from, to))
}

fn pulled(camera: Camera, limits: Limits, edit held: Grip?, pull: Pull) -> View {
  if not limits.options.north_up { return freely(camera, held?.state.place, pull) }
  if edit held is some(grip) {
    grip.moved(camera, limits, pull)
  } else {
    upright.turned(camera.view, limits, upright.rolling(pull))
  }
}

// Does the same while the zoom changes. Zooming carries a held place toward the middle or away from
// it, so the drag starts from there.
pub fn zoomed(
  camera: Camera,
  limits: Limits,
  edit held: Grip?,
  from: Offset,
  to: Offset,
  zoom: Zoom,
) -> View {
  start = if held is none { from } else { from * (zoom / camera.view.zoom) }
  unturned = camera.showing(View { ..camera.view, zoom })
  pull = Pull { ..Pull(unturned, limits, start, to), from_zoom: camera.view.zoom }
  pulled(unturned, limits, edit held, pull)
}

fn freely(camera: Camera, held: Place?, pull: Pull) -> View {
  start = if held is some(place) { camera.seen(place) } else { direction_along(pull.from_arc) }
  turn = space.Quat.rotation_between(direction_along(pull.to_arc), start)
    else panic("both directions are unit vectors")
  allowed = at_most(turn, pull.roll().length() + pull.allowance)
  view_of(camera.view.rotation().times(allowed), camera.view.zoom)
}

// Returns as much of a rotation as fits in an angle, in radians.
pub fn at_most(turn: Rotation, angle: F64) -> Rotation {
  whole = turn.to_rotation_vector()
  if whole.length() <= angle { return turn }
  space.Quat.from_rotation_vector(whole * (angle / whole.length()))
}
