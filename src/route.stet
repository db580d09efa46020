// Remembers the way that a pointer went, and notices when it comes back that way.
//
// The pointer's distance from the start says how far along it is. So a hand that turns around in a
// small loop, and comes back a little to one side, is still matched with its way out.

import ./camera { View, Zoom }
import ./lens { Offset }
import ./upright { Side }

// In pixels, how far to one side of its way out a pointer still counts as coming back along it.
// Until it has strayed, the grip can follow any path, so only the same line counts.
const wide_corridor = 20.0
const narrow_corridor = 1.0

// The same point may be worked out with different rounding on the way back.
const rounding = 1e-6

// Where the pointer was, and what it saw there.
pub data Mark { offset: Offset, view: View, side: Side }

// A move back along the way out.
pub data Return {
  // The view has to be this mark's when the pointer gets there.
  mark: Mark,
  // The side of the pole that the place belongs on, if the move says.
  side: Side?,
  // The zoom after the move out that this one is undoing.
  zoom_going_out: Zoom,
}

// The marks are in order of their distance from the first. The last is where the pointer is, unless
// it has come back since.
pub type Route { marks: List<Mark>, pub readonly pointer: Offset, has_strayed: Bool = false }

pub fn Route.new(start: Mark) -> Route { Route { marks: [start], pointer: start.offset } }

// Returns none unless a move to this offset would come back along the way out.
pub fn Route.returning(self, to: Offset) -> Return? {
  progress = @distance(@pointer) - @distance(to)
  if progress <= 0.0 { return none }

  count = @count_up_to(to)
  mark = @marks[count - 1]
  outer = @marks.get(count) else mark
  if distance_to_segment(to, mark.offset, outer.offset) > @corridor() { return none }

  // A drag that hasn't strayed is left to itself, so long as it ends where it began.
  if not @has_strayed {
    return Return { mark: @marks[0], side: none, zoom_going_out: outer.view.zoom }
  }

  // A circle also begins to come back at its furthest point, but not head on.
  is_head_on = progress > 0.7 * (to - @pointer).length()
  Return { mark, side: if is_head_on { mark.side } else { none }, zoom_going_out: outer.view.zoom }
}

// Takes note of a move. A drag has strayed if it left the sphere or its place's reach.
pub fn Route.add(edit self, mark: Mark, is_returning: Bool, has_strayed: Bool) {
  if @distance(mark.offset) > @distance(@pointer) {
    @marks.truncate(@count_up_to(@pointer))
    @marks.push(mark)
    @has_strayed = @has_strayed or has_strayed
  } else if not is_returning {
    self = Route(mark)
  }

  @pointer = mark.offset
}

fn Route.corridor(self) -> F64 {
  if @has_strayed { wide_corridor } else { narrow_corridor }
}

fn Route.distance(self, offset: Offset) -> F64 { (offset - @marks[0].offset).length() }

// Counts the marks that are no further from the start than an offset is.
fn Route.count_up_to(self, offset: Offset) -> Int {
  furthest = @distance(offset) + rounding
  @marks.partition_point(mark => @distance(mark.offset) <= furthest)
}

fn distance_to_segment(point: Offset, start: Offset, end: Offset) -> F64 {
  along = (end - start).normalize_or_zero()
  nearest = start + along * (point - start).dot(along).clamp(0.0, (end - start).length())
  (point - nearest).length()
}
