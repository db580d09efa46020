// Keeps track of the pointers that are down, and of what they hold.

import ./camera { Camera, Point, View }
import ./coast { Coast, Trail }
import ./drag
import ./grip { Grip }
import ./limits { Limits }
import ./pinch { Fingers, Pinch }

// Two fingers never lift at quite the same moment. For this long after the first, the second is
// taken to be ending the pinch, and not throwing the sphere.
const pinch_grace = 100ms

type Pointer { id: Int, point: Point }

pub type Gesture {
  // In the order that they came down. Only the first two steer.
  pointers: List<Pointer>,
  // While this is none, each move grabs the place that it starts from, if that's on the sphere.
  held: Grip?,
  pinch: Pinch?,
  trail: Trail,
  pinch_ended: Duration?,
}
  claim not @pointers.is_empty() or @held is none and @pinch is none
  claim every i in 0..@pointers.size {
    every j in 0..i { @pointers[i].id != @pointers[j].id }
  }

pub fn Gesture.is_idle(self) -> Bool { @pointers.is_empty() }

pub spec fn Gesture.is_down(self, id: Int) -> Bool { @pointers.any(pointer => pointer.id == id) }

pub spec fn Gesture.holds_nothing(self) -> Bool { @held is none and @pinch is none }

pub fn Gesture.new() -> Gesture {
  Gesture { pointers: [], held: none, pinch: none, trail: Trail(0s), pinch_ended: none }
}

// If the pointer is down already, its release was lost, and it starts again from here.
pub fn Gesture.press(edit self, id: Int, point: Point, now: Duration) {
  @lift(id, now)
  if @pointers.is_empty() { self = Gesture { ..Gesture(), trail: Trail(now) } }
  @pointers.push(Pointer { id, point })
  if @pointers.size == 2 { @regrip() }
}

pub fn Gesture.lift(edit self, id: Int, now: Duration) {
  claim not @is_down(id)

  at = @pointers.find_where(pointer => pointer.id == id) else return
  if at < 2 { @regrip() }
  _ = @pointers.remove(at)
  if @pointers.size == 1 {
    @trail = Trail(now)
    @pinch_ended = now
  }
}

// Returns the coast that would follow if this pointer lifted now.
pub fn Gesture.throw(self, camera: Camera, limits: Limits, id: Int, now: Duration) -> Coast? {
  if not (@pointers is [only] and only.id == id) { return none }
  if @pinch_ended is some(ended) and now - ended < pinch_grace { return none }
  @trail.released(camera, limits, now)
}

// Lets go of what's held, so that the pointers take hold of what is under them now.
pub fn Gesture.regrip(edit self) {
  @held = none
  @pinch = none
  @trail.clear()
}

// Returns the new view, or none if this pointer doesn't steer.
pub fn Gesture.move(
  edit self,
  camera: Camera,
  limits: Limits,
  id: Int,
  point: Point,
  now: Duration,
) -> View? {
  at = try @pointers.find_where(pointer => pointer.id == id)
  before = replace(edit @pointers[at].point, point)
  if at >= 2 or before == point { return none }

  (from, to) = (camera.offset_of(before), camera.offset_of(point))
  if @pointers.size == 1 {
    if @held is none { @held = Grip.for_drag(camera, from) }
    view = drag.dragged(camera, limits, edit @held, from, to)
    @trail.add(limits, camera.view, view, (to - from).length(), now)
    return view
  }

  fingers = Fingers {
    first: camera.offset_of(@pointers[0].point),
    second: camera.offset_of(@pointers[1].point),
  }

  earlier = if at == 0 {
    Fingers { ..fingers, first: from }
  } else {
    Fingers { ..fingers, second: from }
  }

  var pinch = @pinch.take() else Pinch(camera, earlier)
  view = pinch.move(camera, limits, earlier, fingers)
  @pinch = pinch
  view
}
