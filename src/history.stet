// Remembers where two fingers went, so that going back over that undoes it. memory.stet says who
// uses this.
//
// Each finger has a track of its own, since the two needn't come back in the order or at the speed
// that they went. An entry is forgotten once either has gone back beyond it. So the last one is
// always the next that both can come back to, and any path and its reverse leave just the first.

import ./catch_up { Pace }
import ./memory { Mark }
import ./pinch { Fingers }
import ./track { Track }

// A finger's track keeps how many pixels along it each mark is.
type Along = F64

// A mark of each finger, and what is kept for when both are there.
data Entry<T: Plain> { marks: [Mark<Along>; 2], kept: T }

// A move back toward an entry.
pub data Rewind<T: Plain> { fingers: Fingers, kept: T, pace: Pace }

pub type History<T: Plain> { tracks: [Track<Along>; 2], entries: Deque<Entry<T>> }

pub fn History.new(fingers: Fingers, kept: T) -> History<T> {
  marks = [Mark { offset: fingers.first, kept: 0.0 }, Mark { offset: fingers.second, kept: 0.0 }]
  History { tracks: [Track(marks[0]), Track(marks[1])], entries: Deque.of([Entry { marks, kept }]) }
}

// Takes note of a move. If it went back over a finger's track, this returns where that leads.
pub fn History.move(edit self, to: Fingers) -> Rewind<T>? {
  var gone = 0.0
  for finger, offset in [to.first, to.second] {
    edit track = @tracks[finger]
    from = track.end().offset
    if track.rewind(offset) is some(next) {
      gone += (offset - from).length()
      while @entries.last() is some(last) and last.marks[finger].kept > next.kept {
        _ = @entries.pop_back()
      }
    }

    end = track.end()
    track.add(Mark { offset, kept: end.kept + (offset - end.offset).length() })
  }

  if gone == 0.0 { return none }
  earlier = try @entries.last()
  Rewind {
    fingers: Fingers { first: earlier.marks[0].offset, second: earlier.marks[1].offset },
    kept: earlier.kept,
    pace: Pace { gone, left: @pixels_to(earlier) },
  }
}

// Takes note of what that move led to. One that came back to an entry leaves that as it was.
pub fn History.add(edit self, kept: T) {
  if @entries.last() is some(last) and @pixels_to(last) == 0.0 { return }
  @entries.push_back(Entry { marks: [@tracks[0].end(), @tracks[1].end()], kept })

  // A track only keeps its last legs.
  for finger, track in @tracks {
    while @entries[0].marks[finger].kept < track.start().kept { _ = @entries.pop_front() }
  }
}

// Returns how far the two fingers have to go to be back at an entry.
fn History.pixels_to(self, entry: Entry<T>) -> F64 {
  var pixels = 0.0
  for finger, mark in entry.marks {
    // On a very long track, rounding can swallow a short step.
    end = @tracks[finger].end()
    pixels += max(end.kept - mark.kept, (end.offset - mark.offset).length())
  }

  pixels
}
