# Notes

## Rules that must always hold
1. The place that I grabbed stays under my pointer, wherever the limits allow. When I bring the
   pointer back exactly the way it went, it's there again, with no jump. So are the places of two
   fingers, on a free globe too.
2. With north held up, the view never flips over a pole, and a sideways drag never swings it from
   one pole to the other.
3. A place beyond the horizon is reported as hidden, and any other is where the screen shows it.
4. Crossing the longitude seam never sends the view the long way around, and a flight takes the
   shorter arc, unless that crosses the gap between a photograph's sides.
5. The view never jumps: not at the rim, going out or coming back, at an ordinary speed of the hand
   as well as a slow one; nor when a finger lands or lifts; nor when I catch it; nor as it meets a
   photograph's edge, slides along it or leaves it.
6. A coast comes to rest. A coast or a spin shows the same view at the same time, at any frame rate.
7. Nothing that I do takes the view outside its limits, or turns it into NaN. With bounds, no frame
   shows a place outside the photograph, beyond rounding, and no drag, pinch, wheel, coast, flight
   or spin crosses the gap between its sides.
8. With bounds, I can jump to any view that fits and is within the zoom limits.
9. With north up, the wheel never turns the view more than 15 degrees for each factor of 1.1. The
   push of a photograph's edge counts toward that, and only that push alone, in a zoom out, may go
   further.
10. A spin itself never changes the latitude, the heading or the zoom. It turns back at each of a
    photograph's sides, at once and at the same speed.
11. Resizes in a row don't add up. At rest, the view is what a single resize to the last size would
    give. In a spin, so are the latitude and the zoom.

## Other rules that a user would notice
**The view**
- Zooming magnifies the picture, and doesn't move the eye of a perspective lens.
- A viewport that is less than a pixel across counts as one pixel.
- Turning north up on snaps to it.

**Pointers**
- A pointer that comes down off the rim rolls the sphere, and takes hold when it reaches the
  surface. A pinch that starts there takes hold once it's within 80% of the rim.
- The grip is exact up to the last two pixels before the rim. Off the rim, the sphere rolls on, and
  eases down to the rate of a drag in the middle.
- With north up, a pinch holds the place between the fingers. On a free sphere it holds both
  fingers' places, except at a zoom limit, off the rim, or toward the edge of a wide view from
  within. One that starts there takes hold once both can be held.
- A third finger does nothing until one of the first two lifts.
- A flight, a spin, a jump or `stop` drops the pointers that are down, until they're pressed again.

**The grip, with north up**
- A drag tilts the view if that keeps the grip, even a sideways one. So a circle about a pole only
  turns the view like a turntable if it's at least as wide as the place's parallel.
- `max_gain` limits the change of longitude and the tilt separately, on top of a plain roll. A wheel
  or a pinch also counts the pixels that its zoom would carry the place. The longitude's share fades
  beside a pole (within 25 pixels, in a viewport 600 high). The tilt's fades from 45 degrees to the
  left or right of the middle, and is gone at 90.
- A place can often be held in front of the pole or past it. Coming back, it's where it was on the
  way out, and otherwise wherever takes the least turn. Rolling off the rim doesn't take it around.
- On the line down the middle of any lens, a drag, a pinch or a wheel never tilts the view against
  the hand, unless the place is catching up after the rim. At a latitude limit the view waits until
  the pointer is back, even off the rim.
- On a star chart, a place that goes out of reach is left behind. The view waits at the latitude
  that has the place's furthest point level with the pointer, or at a pole, however far sideways
  that goes. The place is held again once the pointer is back, or has gone around the stretch that
  is out of reach. Beyond that stretch, it's only taken up if that takes at most 45 degrees of tilt.

**Catching up and coming back**
- A place catches up at no more than five times the speed of the hand: after the rim with north up,
  until it's held within 80% of the rim; in a photograph with sides; and in a free pinch. At the rim
  it may also keep up with the sphere's roll. In a photograph, a pinch may add as much as its zoom
  carries the place and moves the edge.
- A pinch, or a drag with north up, that goes exactly back over its way keeps to the views of its
  way out, even where another would hold the place. That holds at any speeds, whichever finger moves
  first, and however near its stretches pass.
- Each pointer remembers its last 100 changes of course. It changes course when it stops getting
  further from its last corner. Going exactly back is no change, and takes back those it undoes.
- With north up, a drag or a pinch that left the sphere or its place's reach is guided by its way
  out from up to 20 pixels to one side, and a pinch may take several times the gain to keep up. A
  stretch is forgotten once the hand has come back beside it and set out again. A place that takes
  the whole gain to hold can still end up some pixels off.

**The wheel, with north up**
- A zoom that rule 9 holds back still zooms fully, and lets the place slip. After such a zoom in,
  each further one within 3 pixels of the first carries on with that place, until it's under the
  pointer again. That's also bound by `max_gain`, and waits at the highest zoom. A place past the
  pole comes around if it has to, unless that takes more than a quarter turn.
- A zoom out, a zoom elsewhere, a press or any other change to the picture ends that. A call that
  leaves the picture as it was, such as `stop`, a lift or a zoom by 1 at the same point, doesn't.

**Coasts, flights and spins**
- A coast takes its speed from the drag's last 100 ms, and a shorter drag is timed from the press to
  the lift. It sets off at most three times as fast across the screen as the hand was going, and at
  most at two turns a second.
- There's no coast if the pointer rested for over 60 ms, or if in the last 100 ms it moved under 3
  pixels or was in a pinch.
- With north up, a coast that reaches a latitude limit stops tilting, and goes on east or west.
- `fly_to` keeps the zoom and the heading, or those that a flight under way is bound for.
- A long flight pulls back on the way, but not beyond zoom 1 or the wider of its two ends.
- A flight to the exact opposite place sets off east or west, and not over a pole.
- With north up, a flight over a pole keeps to its arc, and slows down there to turn around. One
  whose arc would cross a latitude limit follows the limit there instead.
- A spin sets off at its full rate. A positive rate raises the longitude of the view's middle, on
  every lens, mirrored or not.
- Whatever ends one of the three leaves the view as of the last frame, and it doesn't start again.

**Photographs**
- The least zoom is the lowest at which some view fits the viewport, or the minimum zoom if that's
  higher. If it's above the maximum zoom, it's the only zoom, except while the viewer is hidden.
- A first view, a jump, a flight's goal, and the view after new options or a resize are all mended
  the same way. The zoom is brought within its limits, then the latitude changes as little as it
  must, and then the longitude does.
- A pole can only be in the picture if the photograph reaches it and has no sides.
- In a viewport with no width or no height, only the middle of the view has to be inside.
- Bounds allow a billionth of a degree for rounding: in their least span, in whether west and east
  are the same meridian, and in whether a picture touches both sides.
- A drag waits at an edge until the pointer is back. At a side it keeps its place level with the
  pointer, so a sideways move leaves the view still. Where the side slants steeply, that tilts at
  most three times as fast as the hand.
- A flight that has to go the other way around takes the same time, and changes its latitude and its
  longitude in step.
- A spin that starts against a side, heading into it, sets off the other way. If the picture touches
  both sides, it stands still and counts as moving, until a resize makes room.

**Resizing a photograph**
- A coast, a flight or a spin carries on from the view on screen, as of the last frame. A resize has
  no time, so only a jump could keep rule 6 there, and rule 5 wins.
- A coast keeps the zoom that a resize gave it. A flight still ends on time, at the goal that it set
  off for, mended for the viewport it has then. A spin keeps its direction, and one that is pushed
  against a side only turns back if it's still there at the next frame.
- A press, a wheel, a jump, a flight, a new spin or different options end a run of resizes. `stop`,
  a spin at a rate of 0, a stray move or lift, and the same options again don't. While a pointer is
  down, or in a coast or a flight, there's no run, and each resize mends the view on screen.
