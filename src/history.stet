// Remembers where two fingers went, so that going back over that undoes it.
//
// Each finger has a track of its own, since the two needn't come back in the order or at the speed
// that they went. A moment is forgotten once either has gone back beyond it. So the last one is
// always the next that both can come back to, and any path and its reverse leave just the first.

import ./drag { Pace }
import ./pinch { Fingers }
import ./track { Footprint, Track }

// Where the fingers were, how many pixels along its track each was, and what to put back there.
data Moment<T: Plain> { fingers: Fingers, along: [F64; 2], state: T }

// A move back toward an earlier moment.
pub data Return<T: Plain> { fingers: Fingers, state: T, pace: Pace }

// A track's state is the pixels along it.
pub type History<T: Plain> { tracks: [Track<F64>; 2], moments: Deque<Moment<T>> }

pub fn History.new(fingers: Fingers, state: T) -> History<T> {
  History {
    tracks: [
      Track(Footprint { offset: fingers.first, state: 0.0 }),
      Track(Footprint { offset: fingers.second, state: 0.0 }),
    ],
    moments: Deque.of([Moment { fingers, along: [0.0, 0.0], state }]),
  }
}

// Takes note of a move. If it went back over a finger's track, this returns where that leads.
pub fn History.move(edit self, to: Fingers) -> Return<T>? {
  var gone = 0.0
  for finger, offset in [to.first, to.second] {
    edit track = @tracks[finger]
    from = track.end().offset
    if track.rewind(offset) is some(next) {
      gone += (offset - from).length()
      while @moments.last() is some(last) and last.along[finger] > next.state {
        _ = @moments.pop_back()
      }
    }

    end = track.end()
    track.add(Footprint { offset, state: end.state + (offset - end.offset).length() })
  }

  if gone == 0.0 { return none }
  earlier = try @moments.last()
  Return {
    fingers: earlier.fingers,
    state: earlier.state,
    pace: Pace { gone, left: @pixels_to(earlier) },
  }
}

// Takes note of what that move led to. One that came back to a moment leaves that as it was.
pub fn History.add(edit self, state: T) {
  if @moments.last() is some(last) and @pixels_to(last) == 0.0 { return }
  (first, second) = (@tracks[0].end(), @tracks[1].end())
  fingers = Fingers { first: first.offset, second: second.offset }
  @moments.push_back(Moment { fingers, along: [first.state, second.state], state })

  // A track only keeps its last changes of course.
  for finger, track in @tracks {
    while @moments[0].along[finger] < track.start().state { _ = @moments.pop_front() }
  }
}

// Returns how far the two fingers have to go to be back at a moment.
fn History.pixels_to(self, moment: Moment<T>) -> F64 {
  var pixels = 0.0
  for finger, offset in [moment.fingers.first, moment.fingers.second] {
    // On a very long track, rounding can swallow a short step.
    end = @tracks[finger].end()
    pixels += max(end.state - moment.along[finger], (end.offset - offset).length())
  }

  pixels
}
