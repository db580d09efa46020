// A grabbed place, and what a drag with north up has to remember to bring it back to the pointer.

import vectors { vec2 }
import ./camera { Camera, View }
import ./drag { Pull }
import ./lens { Offset }
import ./options { Options }
import ./sphere { Place }
import ./upright { Side }

// A place that is catching up turns the view at most this many times as fast as a drag in the
// middle. That's about as fast as the sphere rolls at the rim.
const catch_up_gain = 5.0

pub type Grip {
  pub readonly place: Place,
  // Off the rim, the degrees of tilt that a latitude limit has refused. The pointer has to take
  // them back before the view leaves the limit, or the view would be out of step at the rim.
  overshoot: F64 = 0.0,
  // The side that the place was on when the pointer left the rim, until it's held again.
  left_on: Side? = none,
  // Lasts until the place is held well inside the rim, since holding it at the rim can be a lurch.
  is_catching_up: Bool = false,
}

// Grabs the place at an offset, unless that's off the rim.
pub fn Grip.at(camera: Camera, offset: Offset) -> Grip? {
  Grip { place: try camera.place_at(offset) }
}

// Returns the view after a pointer has moved, while north is up.
pub fn Grip.moved(edit self, camera: Camera, options: Options, pull: Pull) -> View {
  if not camera.is_on_sphere(pull.to) { return @rolled(camera, options, pull) }

  view = @held(camera, options, pull)
  if @is_catching_up and upright.is_held(view, @place, pull.to_arc) {
    @left_on = none
    @is_catching_up = not camera.is_well_inside(pull.to)
  }

  view
}

fn Grip.rolled(edit self, camera: Camera, options: Options, pull: Pull) -> View {
  view = camera.view
  if camera.is_on_sphere(pull.from) {
    @overshoot = upright.overshoot(view, options, @place, pull.from_arc)
    @left_on = @left_on else upright.side_of(view, @place)
    @is_catching_up = true
  }

  turn = upright.rolling(pull) + vec2(0.0, @overshoot)
  latitude = view.center.latitude + turn.y
  @overshoot = latitude - options.limit_latitude(latitude)
  upright.turned(view, options, turn)
}

fn Grip.held(self, camera: Camera, options: Options, pull: Pull) -> View {
  // Rolling carries a place past the pole, but the hand didn't take it around.
  side: Side? = if @left_on is some(:near) { :near } else { none }
  view = upright.holding(camera, options, @place, pull, side)
  if not @is_catching_up { return view }

  turn = upright.turn_between(camera.view, view)
  most = max(pull.roll().length(), pull.allowance * catch_up_gain / options.max_gain).to_degrees()
  if turn.length() <= most { return view }
  upright.turned(camera.view, options, turn * (most / turn.length()))
}
