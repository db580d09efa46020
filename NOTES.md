# Notes

## Rules that must always hold
1. The place that I grabbed stays under my pointer, wherever the limits allow. When I bring the
   pointer back exactly the way it went, it's there again, with no jump. So are the places of two
   fingers, on a free globe too.
2. With north held up, the view never flips over a pole, and a sideways drag never swings it from
   one pole to the other.
3. A place beyond the horizon is reported as hidden, and any other is where the screen shows it.
4. Crossing the longitude seam never sends the view the long way around, and a flight takes the
   shorter arc, unless that crosses the gap between a photograph's sides.
5. The view never jumps: not at the rim, going out or coming back, at an ordinary speed of the hand
   as well as a slow one; nor when a finger lands or lifts; nor when I catch it; nor as it meets a
   photograph's edge, slides along it or leaves it.
6. A coast comes to rest. A coast or a spin shows the same view at the same time, at any frame rate.
7. Nothing that I do takes the view outside its limits, or turns it into NaN. With bounds, no frame
   shows a place outside the photograph, beyond rounding, and no drag, pinch, wheel, coast, flight
   or spin crosses the gap between its sides.
8. With bounds, I can jump to any view that fits and is within the zoom limits.
9. With north up, the wheel never turns the view more than 15 degrees for each factor of 1.1. The
   push of a photograph's edge counts toward that, and only that push alone, in a zoom out, may go
   further.
10. A spin itself never changes the latitude, the heading or the zoom. It turns back at each of a
    photograph's sides, at once and at the same speed.
11. Resizes in a row don't add up. At rest, the view is what a single resize to the last size would
    give. In a spin, so are the latitude and the zoom.

## Other rules that a user would notice
**The view**
- Zooming magnifies the picture, and doesn't move the eye of a perspective lens.
- A viewport that is less than a pixel across counts as one pixel.
- Turning north up on snaps to it.

**Taking hold**
- A pointer that comes down off the rim rolls the sphere, and takes hold when it reaches the
  surface. A pinch that starts there takes hold once it's within 80% of the rim. On a free sphere,
  one that starts toward the edge of a wide view from within takes hold once both its places can be
  held.
- A third finger does nothing until one of the first two lifts.
- A flight, a spin, a jump or `stop` drops the pointers that are down, until they're pressed again.

**Dragging and pinching with north up**
- `max_gain` limits the change of longitude and the tilt separately, on top of a plain roll. The
  longitude's share fades for a place beside a pole, which slips rather than take a sudden half
  turn. The tilt's fades from 45 degrees to the left or right of the middle, and is gone at 90.
- A drag, a pinch or a wheel on the line down the middle of any lens never tilts the view against
  the hand, unless the place is catching up after the rim. At a latitude limit the view waits until
  the pointer is back, even off the rim.

**Coming back**
- A drag with north up, and each finger of a pinch, changes course each time it stops getting
  further from its last corner. Going back exactly over a stretch isn't a change of course, and
  takes back those that it undoes. Undoing comes before catching up with a place that had slipped.

**The wheel**
- Its 3 pixels are measured from the zoom that was first held back, and don't follow the pointer.
  Making up the turn is also bound by `max_gain`, and waits at the highest zoom.
- A call that leaves the picture as it was, such as `stop`, a lift or a zoom by 1 at the same point,
  doesn't end the wheel's hold on its place.

**Coasts**
- A coast takes its speed from the drag's last 100 ms, and a shorter drag is timed from the press to
  the lift. It sets off at most three times as fast across the screen as the hand was going, and at
  most at two turns a second.
- There's no coast if the pointer rested for over 60 ms, or if in the last 100 ms it moved under 3
  pixels or was in a pinch.
- With north up, a coast that reaches a latitude limit stops tilting, and goes on east or west.

**Flights**
- A long flight pulls back on the way, but not beyond zoom 1 or the wider of its two ends.
- A flight to the exact opposite place sets off east or west, and not over a pole.
- With north up, a flight over a pole keeps to its arc, and slows down there to turn around. One
  whose arc would cross a latitude limit follows the limit there instead.
- A flight that goes the other way around a photograph changes its latitude and its longitude in
  step.

**Photographs**
- Bounds allow a billionth of a degree for rounding: in their least span, in whether west and east
  are the same meridian, and in whether a picture touches both sides.
- A least zoom that is above the maximum gives way to the maximum while the viewer is hidden.
- At a side, a drag keeps its place level with the pointer, so a sideways move leaves the view
  still. Where the side slants steeply, that tilts at most three times as fast as the hand.
- In a photograph with sides, a pinch that is catching up may add as much as its zoom carries the
  place and moves the edge.

**Resizing a photograph**
- A coast, a flight or a spin carries on from the view on screen, as of the last frame. A resize has
  no time, so only a jump could keep rule 6 there, and rule 5 wins.
- A coast keeps the zoom that a resize gave it. A flight still ends on time, at the goal that it set
  off for, mended for the viewport it has then. A spin that is pushed against a side only turns back
  if it's still there at the next frame.
- `stop`, a spin at a rate of 0, a stray move or lift, and the same options again don't end a run of
  resizes. A resize while a pointer is down doesn't begin one.
