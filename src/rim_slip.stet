// Follows a pointer off a globe's rim and back, while north is up. Angles here are in degrees.

import vectors { vec2 }
import ./camera { Camera, View }
import ./catch_up
import ./drag { Pull }
import ./lens { Offset }
import ./limits { Limits }
import ./sphere { Place, rounding }
import ./stance { Branch }
import ./upright

// What is left over from leaving the rim.
pub data RimSlip {
  // Off the rim, the tilt that a latitude limit has refused. The pointer has to take it back before
  // the view leaves the limit, or the view would be out of step at the rim.
  overshoot: F64 = 0.0,
  // The branch that the place was on when the pointer left, until it's held again.
  left_on: Branch? = none,
  // Lasts until the place is held well inside the rim, since holding it at the rim can be a lurch.
  is_catching_up: Bool = false,
}

// Returns the view after a move that ends off the rim, where the sphere just rolls along.
pub fn RimSlip.rolled(edit self, camera: Camera, limits: Limits, place: Place, pull: Pull) -> View {
  view = camera.view
  if camera.is_on_sphere(pull.from) {
    self = RimSlip {
      overshoot: overshoot_in(view, limits, place, pull.from_arc),
      left_on: @branch_of(view, place),
      is_catching_up: true,
    }
  }

  // Retracing may have taken the view off its limit, and going back there would be a jump.
  pulled = limits.limit_latitude(view.center.latitude + @overshoot, view.zoom)
  if (pulled - view.center.latitude).abs() > rounding { @overshoot = 0.0 }

  turn = upright.rolling(pull) + vec2(0.0, @overshoot)
  latitude = view.center.latitude + turn.y
  @overshoot = latitude - limits.limit_latitude(latitude, view.zoom)
  upright.turned(view, limits, turn)
}

// If a view is waiting at a latitude limit, returns how much further it would have to tilt to bring
// a place level with the pointer.
fn overshoot_in(view: View, limits: Limits, place: Place, arc: Offset) -> F64 {
  (level, latitude) = (stance.level_in(view, limits.options.lens, place, arc), view.center.latitude)
  if limits.limit_latitude(level, view.zoom) == latitude { level - latitude } else { 0.0 }
}

// Returns the view after a move that ends on the sphere. With nothing left over from the rim,
// that's just the view that holds the place.
pub fn RimSlip.held(
  self,
  camera: Camera,
  limits: Limits,
  place: Place,
  pull: Pull,
  branch: Branch?,
) -> View {
  // Rolling carries a place past the pole, but the hand didn't take it around. One that left on the
  // far branch comes back there too, but is then free to come around, since it may not fit there.
  is_bound = @left_on is some(:near) or not camera.is_on_sphere(pull.from)
  by_default = if is_bound { @left_on } else { none }
  view = upright.holding(camera, limits, place, pull, branch else by_default)
  if @is_catching_up { catch_up.after_rim(camera, limits, pull, view) } else { view }
}

// Forgets what no longer matters, if the view that a move ended on holds the place.
pub fn RimSlip.settle(edit self, camera: Camera, place: Place, pull: Pull, view: View) {
  if not (@is_catching_up and camera.is_on_sphere(pull.to)) { return }
  if upright.is_held(view, place, pull.to_arc) {
    @left_on = none
    @is_catching_up = not camera.is_well_inside(pull.to)
  }
}

// Returns the branch that a place belongs on, wherever rolling has carried it.
pub fn RimSlip.branch_of(self, view: View, place: Place) -> Branch {
  @left_on else stance.branch_of(view, place)
}
