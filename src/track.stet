// Remembers exactly where a pointer went, so that going back over that undoes it.
//
// A route has to guess which leg a hand is coming back along, and forgets a stretch that the hand
// only came back beside. A track never guesses: a step is only taken off it by a move that goes
// back over that very step. So any path, followed by its reverse, leaves just the first point.

import ./lens { Offset }
import ./route { distance_to_segment, remembered_legs }

// In pixels. The same point may be worked out with different rounding on the way back.
const rounding = 1e-9

// Where the pointer was, and all that coming back there has to put back.
pub data Footprint<T: Plain> { offset: Offset, state: T }

// A course lasts while the pointer gets further from the corner where it began.
data Step<T: Plain> { footprint: Footprint<T>, corner: Offset, course: Int }

pub type Track<T: Plain> { steps: Deque<Step<T>> } where steps.size > 0

pub fn Track.new(start: Footprint<T>) -> Track<T> {
  Track { steps: Deque.of([Step { footprint: start, corner: start.offset, course: 0 }]) }
}

// Takes off the steps that a move goes back over, even in part. If there were any, this returns
// where the track now ends, which is the next point that the pointer may come back to.
pub fn Track.rewind(edit self, to: Offset) -> Footprint<T>? {
  size = @steps.size
  while @steps.size > 1 and @turns_back(to) { _ = @steps.pop_back() }
  if @steps.size < size { @end() } else { none }
}

// Takes note of a move, after `rewind`. One that came back to a footprint leaves that as it was.
pub fn Track.add(edit self, footprint: Footprint<T>) {
  if @ends_at(footprint.offset) { return }
  var step = Step { ..@steps[@steps.size - 1], footprint }
  if (footprint.offset - step.corner).length() <= (@end().offset - step.corner).length() {
    step.corner = @end().offset
    step.course += 1
  }

  @steps.push_back(step)

  // A course's corner is the last step of the course before.
  while @steps[1].course < step.course - remembered_legs { _ = @steps.pop_front() }
}

// Whether a move from the track's end goes back along its last step, or over all of it.
fn Track.turns_back(self, to: Offset) -> Bool {
  (start, end) = (@steps[@steps.size - 2].footprint.offset, @end().offset)
  not @ends_at(to)
    and min(distance_to_segment(to, start, end), distance_to_segment(start, end, to)) <= rounding
}

pub fn Track.start(self) -> Footprint<T> { @steps[0].footprint }

pub fn Track.end(self) -> Footprint<T> { @steps[@steps.size - 1].footprint }

fn Track.ends_at(self, offset: Offset) -> Bool { (offset - @end().offset).length() <= rounding }
