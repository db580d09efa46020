// Keeps track of the pointers that are down, and of what they hold.

import ./camera { Camera, Point, View }
import ./drag
import ./options { Options }
import ./pinch { Fingers, Pinch }
import ./sphere { Place }

type Pointer { id: Int, point: Point }

pub type Gesture {
  // In the order that they came down. Only the first two steer.
  pointers: List<Pointer>,
  // While this is none, each move grabs the place that it starts from, if that's on the sphere.
  held: Place?,
  pinch: Pinch?,
}

pub fn Gesture.new() -> Gesture { Gesture { pointers: [], held: none, pinch: none } }

// If the pointer is down already, its release was lost, and it starts again from here.
pub fn Gesture.press(edit self, id: Int, point: Point) {
  @lift(id)
  @pointers.push(Pointer { id, point })
  if @pointers.size <= 2 { @regrip() }
}

pub fn Gesture.lift(edit self, id: Int) {
  at = @pointers.find_where(pointer => pointer.id == id) else return
  _ = @pointers.remove(at)
  if at < 2 { @regrip() }
}

// Lets go of what's held, so that the pointers take hold of what is under them now.
pub fn Gesture.regrip(edit self) {
  @held = none
  @pinch = none
}

// Returns the new view, or none if this pointer doesn't steer.
pub fn Gesture.move(edit self, camera: Camera, options: Options, id: Int, point: Point) -> View? {
  at = try @pointers.find_where(pointer => pointer.id == id)
  before = replace(edit @pointers[at].point, point)
  if at >= 2 or before == point { return none }

  (from, to) = (camera.offset_of(before), camera.offset_of(point))
  if @pointers.size == 1 {
    @held = @held else camera.place_at(from)
    return drag.dragged(camera, options, @held, from, to)
  }

  now = Fingers {
    first: camera.offset_of(@pointers[0].point),
    second: camera.offset_of(@pointers[1].point),
  }

  earlier = if at == 0 { Fingers { ..now, first: from } } else { Fingers { ..now, second: from } }
  var pinch = @pinch else Pinch(camera, earlier)
  view = pinch.move(camera, options, earlier, now)
  @pinch = pinch
  view
}
