// Remembers the way that a pointer went, and notices when it comes back that way.
//
// The way is kept in legs, each of which only gets further from its own start. That distance says
// how far along a leg the pointer is. So a hand that turns around in a small loop, and comes back a
// little to one side, is still matched with its way out. memory.stet says who uses this.

import ./camera { Camera, View, Zoom }
import ./drag { Pull }
import ./lens { Offset }
import ./limits { Limits }
import ./memory { Mark, Snapshot, distance_to_segment, remembered_legs }
import ./stance { Branch }
import ./upright

// In pixels, how far to one side of its way out a pointer still counts as coming back along it.
// Until it has strayed, the grip can follow any other path, so only the very same line counts.
const wide_corridor = 20.0
const narrow_corridor = 0.01

// The same point may be worked out with different rounding on the way back.
const rounding = 1e-6

// A route keeps the view at each point, and the branch that the place was on.
pub type RouteMark = Mark<Snapshot<Branch>>

// What the way out says about a move back along it.
pub data Guide {
  // The view has to be this one when the pointer gets to this offset.
  offset: Offset,
  view: View,
  // The branch that the place belongs on, if the move says.
  branch: Branch?,
  // The zoom after the move out that this one is undoing.
  zoom_going_out: Zoom,
}

// The marks are in order of their distance from the first. A leg has strayed if it left the sphere
// or its place's reach.
type Leg { marks: List<RouteMark>, has_strayed: Bool = false }

pub type Route { leg: Leg, earlier: Deque<Leg>, latest: RouteMark }
  claim @earlier.size <= 100

pub fn Route.new(start: RouteMark) -> Route {
  Route { leg: Leg { marks: [start] }, earlier: Deque(), latest: start }
}

fn Route.pointer(self) -> Offset { @latest.offset }

// Returns none unless a move to this offset comes back along the way out. One that turns back down
// the leg before takes that leg up again.
pub fn Route.returning(edit self, to: Offset) -> Guide? {
  if @earlier.last() is some(leg)
      and leg.ends_within(leg.corridor(), @pointer())
      and leg.returning(@pointer(), to) is not none {
    @leg = @earlier.pop_back() else panic("there was a last leg")
  }

  @leg.returning(@pointer(), to)
}

// Keeps a view near enough to a guide's that it can be there when the pointer is. So coming back
// undoes each move out, even where the place had slipped.
pub fn Route.in_step(
  self,
  camera: Camera,
  limits: Limits,
  pull: Pull,
  view: View,
  guide: Guide,
) -> View {
  rest = Pull(camera, limits, pull.to, guide.offset * (view.zoom / guide.view.zoom))
  wanted = upright.within(camera.view, view, limits, guide.view, rest)

  // That mustn't be a jump. But two fingers move by turns, and between their moves the zoom isn't
  // what it was on the way out. The difference counts twice: it let the last view drift from its
  // mark, and it gave the move out a different allowance. A pinch that has really zoomed since then
  // has a difference however little it moves, so no more counts than a move like this could leave.
  difference = (pull.from - @pointer() * (view.zoom / guide.zoom_going_out)).length()
  travel = (pull.to - pull.from).length() + (pull.to - @pointer()).length()
  extra = drag.allowance_for(camera, limits, min(difference, 2.0 * travel))
  allowance = pull.allowance + 2.0 * extra
  upright.within(camera.view, wanted, limits, camera.view, Pull { ..pull, allowance })
}

// Takes note of a move.
pub fn Route.add(edit self, mark: RouteMark, is_returning: Bool, has_strayed: Bool) {
  if @leg.distance(mark.offset) > @leg.distance(@pointer()) {
    @leg.marks.truncate(@leg.count_up_to(@pointer()))

    // A pointer that sets out again may have turned between two marks, or to one side of them.
    if not @leg.ends_within(rounding, @pointer()) { @leg.marks.push(@latest) }
    @leg.marks.push(mark)
    @leg.has_strayed = @leg.has_strayed or has_strayed
  } else if not is_returning {
    @earlier.push_back(replace(edit @leg, Leg { marks: [mark] }))
    if @earlier.size > remembered_legs { _ = @earlier.pop_front() }
  }

  @latest = mark
}

// Changes what the latest move saw.
pub fn Route.overrule(edit self, snapshot: Snapshot<Branch>) {
  @latest = Mark { ..@latest, kept: snapshot }
}

fn Leg.returning(self, from: Offset, to: Offset) -> Guide? {
  progress = @distance(from) - @distance(to)
  if progress <= 0.0 { return none }

  count = @count_up_to(to)
  inner = @marks[count - 1]
  outer = @marks.get(count) else inner
  if distance_to_segment(to, inner.offset, outer.offset) > @corridor() { return none }

  // A leg that hasn't strayed is left to itself, so long as it ends where it began.
  goal = if @has_strayed { inner } else { @marks[0] }

  // A circle also begins to come back at its furthest point, but not within 45 degrees of head on.
  is_head_on = progress > 0.7 * (to - from).length()
  Guide {
    offset: goal.offset,
    view: goal.kept.view,
    branch: if @has_strayed and is_head_on { goal.kept.state } else { none },
    zoom_going_out: outer.kept.view.zoom,
  }
}

fn Leg.corridor(self) -> F64 {
  if @has_strayed { wide_corridor } else { narrow_corridor }
}

fn Leg.ends_within(self, pixels: F64, offset: Offset) -> Bool {
  (offset - @marks[@marks.size - 1].offset).length() <= pixels
}

fn Leg.distance(self, offset: Offset) -> F64 { (offset - @marks[0].offset).length() }

// Counts the marks that are no further from the start than an offset is.
fn Leg.count_up_to(self, offset: Offset) -> Int {
  furthest = @distance(offset) + rounding
  @marks.partition_point(mark => @distance(mark.offset) <= furthest)
}
