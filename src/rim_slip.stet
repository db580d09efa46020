// Follows a pointer off a globe's rim and back, while north is up. Angles here are in degrees.

import vectors { vec2 }
import ./camera { Camera, View }
import ./catch_up
import ./drag { Pull }
import ./lens { Offset }
import ./limits { Limits }
import ./sphere { Place, rounding }
import ./stance { Branch }
import ./upright

// What is left over from leaving the rim.
pub data RimSlip {
  // Off the rim, the tilt that a latitude limit has refused. The pointer has to take it back before
  // the view leaves the limit, or the view would be out of step at the rim.
  overshoot: F64 = 0.0,
  // The branch that the place was on when the pointer left, until it's held again.
  left_on: Branch? = none,
  // Lasts until the place is held well inside the rim, since holding it at the rim can be a lurch.
  is_catching_up: Bool = false,
}

// Returns the view after a move that ends off the rim, where the sphere just rolls along, and
// what's left over then.
pub fn RimSlip.rolled(
  self,
  camera: Camera,
  limits: Limits,
  place: Place,
  pull: Pull,
) -> (View, RimSlip) {
  view = camera.view
  slip = if camera.is_on_sphere(pull.from) {
    RimSlip {
      overshoot: overshoot_in(view, limits, place, pull.from_arc),
      left_on: @branch_of(view, place),
      is_catching_up: true,
    }
  } else {
    self
  }

  // Retracing may have taken the view off its limit, and going back there would be a jump.
  pulled = limits.limit_latitude(view.center.latitude + slip.overshoot, view.zoom)
  refused = if (pulled - view.center.latitude).abs() > rounding { 0.0 } else { slip.overshoot }

  turn = upright.rolling(pull) + vec2(0.0, refused)
  latitude = view.center.latitude + turn.y
  overshoot = latitude - limits.limit_latitude(latitude, view.zoom)
  (upright.turned(view, limits, turn), RimSlip { ..slip, overshoot })
}

// If a view is waiting at a latitude limit, returns how much further it would have to tilt to bring
// a place level with the pointer.
fn overshoot_in(view: View, limits: Limits, place: Place, arc: Offset) -> F64 {
  (level, latitude) = (stance.level_in(view, limits.options.lens, place, arc), view.center.latitude)
  if limits.limit_latitude(level, view.zoom) == latitude { level - latitude } else { 0.0 }
}

// Returns the view after a move that ends on the sphere. With nothing left over from the rim,
// that's just the view that holds the place.
pub fn RimSlip.held(
  self,
  camera: Camera,
  limits: Limits,
  place: Place,
  pull: Pull,
  branch: Branch?,
) -> View {
  // Rolling carries a place past the pole, but the hand didn't take it around. One that left on the
  // far branch comes back there too, but is then free to come around, since it may not fit there.
  is_bound = @left_on is some(:near) or not camera.is_on_sphere(pull.from)
  by_default = if is_bound { @left_on } else { none }
  view = upright.holding(camera, limits, place, pull, branch else by_default)
  if @is_catching_up { catch_up.after_rim(camera, limits, pull, view) } else { view }
}

// Returns what's left over once the place is held again, with the pointer at an offset.
pub fn RimSlip.caught_up(self, camera: Camera, offset: Offset) -> RimSlip {
  RimSlip { ..self, left_on: none, is_catching_up: not camera.is_well_inside(offset) }
}

// Returns the branch that a place belongs on, wherever rolling has carried it.
pub fn RimSlip.branch_of(self, view: View, place: Place) -> Branch {
  @left_on else stance.branch_of(view, place)
}
