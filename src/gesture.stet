// Keeps track of the pointers that are down, and of what they hold.

import ./camera { Camera, Point, View }
import ./drag
import ./options { Options }
import ./sphere { Place }

type Pointer { id: Int, point: Point }

pub type Gesture {
  // In the order that they came down.
  pointers: List<Pointer>,
  // While this is none, each move grabs the place that it starts from, if that's on the sphere.
  held: Place?,
}

pub fn Gesture.new() -> Gesture { Gesture { pointers: [], held: none } }

// If the pointer is down already, its release was lost, and it starts again from here.
pub fn Gesture.press(edit self, id: Int, point: Point) {
  @lift(id)
  @pointers.push(Pointer { id, point })
}

pub fn Gesture.lift(edit self, id: Int) {
  at = @pointers.find_where(pointer => pointer.id == id) else return
  _ = @pointers.remove(at)
  if at == 0 { @regrip() }
}

// Lets go of what's held, so that the pointers take hold of what is under them now.
pub fn Gesture.regrip(edit self) { @held = none }

// Returns the new view, or none if this pointer doesn't steer.
pub fn Gesture.move(edit self, camera: Camera, options: Options, id: Int, point: Point) -> View? {
  at = try @pointers.find_where(pointer => pointer.id == id)
  before = replace(edit @pointers[at].point, point)
  if at > 0 or before == point { return none }

  from = camera.offset_of(before)
  @held = @held else camera.place_at(from)
  drag.dragged(camera, options, @held, from, camera.offset_of(point))
}
