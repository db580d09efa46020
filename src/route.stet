// Remembers the way that a pointer went, and notices when it comes back that way.
//
// The way is kept in legs, each of which only gets further from its own start. That distance says
// how far along a leg the pointer is. So a hand that turns around in a small loop, and comes back a
// little to one side, is still matched with its way out.

import ./camera { View, Zoom }
import ./lens { Offset }
import ./stance { Branch }

// In pixels, how far to one side of its way out a pointer still counts as coming back along it.
// Until it has strayed, the grip can follow any other path, so only the very same line counts.
const wide_corridor = 20.0
const narrow_corridor = 0.01

// No hand retraces more than this, and a pointer whose release was lost may wander for hours.
pub const remembered_legs = 100

// The same point may be worked out with different rounding on the way back.
const rounding = 1e-6

// Where the pointer was, and what it saw there.
pub data Mark { offset: Offset, view: View, branch: Branch }

// A move back along the way out.
pub data Return {
  // The view has to be this mark's when the pointer gets there.
  mark: Mark,
  // The branch that the place belongs on, if the move says.
  branch: Branch?,
  // The zoom after the move out that this one is undoing.
  zoom_going_out: Zoom,
}

// The marks are in order of their distance from the first. A leg has strayed if it left the sphere
// or its place's reach.
type Leg { marks: List<Mark>, has_strayed: Bool = false }

pub type Route { leg: Leg, earlier: Deque<Leg>, latest: Mark }
  claim @earlier.size <= 100

pub fn Route.new(start: Mark) -> Route {
  Route { leg: Leg { marks: [start] }, earlier: Deque(), latest: start }
}

pub fn Route.pointer(self) -> Offset { @latest.offset }

// Returns none unless a move to this offset comes back along the way out. One that turns back down
// the leg before takes that leg up again.
pub fn Route.returning(edit self, to: Offset) -> Return? {
  if @earlier.last() is some(leg)
      and leg.ends_within(leg.corridor(), @pointer())
      and leg.returning(@pointer(), to) is not none {
    @leg = @earlier.pop_back() else panic("there was a last leg")
  }

  @leg.returning(@pointer(), to)
}

// Takes note of a move.
pub fn Route.add(edit self, mark: Mark, is_returning: Bool, has_strayed: Bool) {
  if @leg.distance(mark.offset) > @leg.distance(@pointer()) {
    @leg.marks.truncate(@leg.count_up_to(@pointer()))

    // A pointer that sets out again may have turned between two marks, or to one side of them.
    if not @leg.ends_within(rounding, @pointer()) { @leg.marks.push(@latest) }
    @leg.marks.push(mark)
    @leg.has_strayed = @leg.has_strayed or has_strayed
  } else if not is_returning {
    @earlier.push_back(replace(edit @leg, Leg { marks: [mark] }))
    if @earlier.size > remembered_legs { _ = @earlier.pop_front() }
  }

  @latest = mark
}

// Changes what the latest move saw.
pub fn Route.overrule(edit self, view: View, branch: Branch) {
  @latest = Mark { ..@latest, view, branch }
}

fn Leg.returning(self, from: Offset, to: Offset) -> Return? {
  progress = @distance(from) - @distance(to)
  if progress <= 0.0 { return none }

  count = @count_up_to(to)
  inner = @marks[count - 1]
  outer = @marks.get(count) else inner
  if distance_to_segment(to, inner.offset, outer.offset) > @corridor() { return none }

  // A leg that hasn't strayed is left to itself, so long as it ends where it began.
  zoom_going_out = outer.view.zoom
  if not @has_strayed {
    return Return { mark: @marks[0], branch: none, zoom_going_out }
  }

  // A circle also begins to come back at its furthest point, but not within 45 degrees of head on.
  is_head_on = progress > 0.7 * (to - from).length()
  Return { mark: inner, branch: if is_head_on { inner.branch } else { none }, zoom_going_out }
}

fn Leg.corridor(self) -> F64 {
  if @has_strayed { wide_corridor } else { narrow_corridor }
}

fn Leg.ends_within(self, pixels: F64, offset: Offset) -> Bool {
  (offset - @marks[@marks.size - 1].offset).length() <= pixels
}

fn Leg.distance(self, offset: Offset) -> F64 { (offset - @marks[0].offset).length() }

// Counts the marks that are no further from the start than an offset is.
fn Leg.count_up_to(self, offset: Offset) -> Int {
  furthest = @distance(offset) + rounding
  @marks.partition_point(mark => @distance(mark.offset) <= furthest)
}

pub fn distance_to_segment(point: Offset, start: Offset, end: Offset) -> F64 {
  along = (end - start).normalize_or_zero()
  nearest = start + along * (point - start).dot(along).clamp(0.0, (end - start).length())
  (point - nearest).length()
}
