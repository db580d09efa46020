// Remembers exactly where a pointer went, so that going back over that undoes it. memory.stet says
// who uses this.
//
// A route has to guess which leg a hand is coming back along, and forgets a stretch that the hand
// only came back beside. A track never guesses: a step is only taken off it by a move that goes
// back over that very step. So any path, followed by its reverse, leaves just the first point.

import ./lens { Offset }
import ./memory { Mark, distance_to_segment, remembered_legs }

// In pixels. The same point may be worked out with different rounding on the way back.
const rounding = 1e-9

// A move to a mark. The legs are numbered, and the corner is where this one began.
data Step<T: Plain> { mark: Mark<T>, corner: Offset, leg: Int }

pub type Track<T: Plain> { steps: Deque<Step<T>> } where steps.size > 0

pub fn Track.new(start: Mark<T>) -> Track<T> {
  Track { steps: Deque.of([Step { mark: start, corner: start.offset, leg: 0 }]) }
}

// Takes off the steps that a move goes back over, even in part. If there were any, this returns
// where the track now ends, which is the next point that the pointer may come back to.
pub fn Track.rewind(edit self, to: Offset) -> Mark<T>? {
  size = @steps.size
  while @steps.size > 1 and @turns_back(to) { _ = @steps.pop_back() }
  if @steps.size < size { @end() } else { none }
}

// Takes note of a move, after `rewind`. One that came back to a mark leaves that as it was.
pub fn Track.add(edit self, mark: Mark<T>) {
  if @ends_at(mark.offset) { return }
  var step = Step { ..@steps[@steps.size - 1], mark }
  if (mark.offset - step.corner).length() <= (@end().offset - step.corner).length() {
    step.corner = @end().offset
    step.leg += 1
  }

  @steps.push_back(step)

  // A leg's corner is the last step of the leg before.
  while @steps[1].leg < step.leg - remembered_legs { _ = @steps.pop_front() }
}

// Whether a move from the track's end goes back along its last step, or over all of it.
fn Track.turns_back(self, to: Offset) -> Bool {
  (start, end) = (@steps[@steps.size - 2].mark.offset, @end().offset)
  not @ends_at(to)
    and min(distance_to_segment(to, start, end), distance_to_segment(start, end, to)) <= rounding
}

pub fn Track.start(self) -> Mark<T> { @steps[0].mark }

pub fn Track.end(self) -> Mark<T> { @steps[@steps.size - 1].mark }

fn Track.ends_at(self, offset: Offset) -> Bool { (offset - @end().offset).length() <= rounding }
