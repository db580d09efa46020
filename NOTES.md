# Notes

## Open questions
- On a star chart, a pointer that goes on through its place's reach comes to points where a view
  near the other pole could hold the place again. Rule 1 asks for that, and rule 2 forbids it. For
  now the place is only taken up there if that takes at most 45 degrees of tilt. Is that the right
  line? It keeps the grip on a star near the equator, and loses it on most others.

## Rules that must always hold
1. The place that I grabbed stays under my pointer, wherever the limits allow. When I bring the
   pointer back exactly the way it went, it's there again, with no jump. So are the places of two
   fingers, on a free globe too.
2. With north held up, the view never flips over a pole, and a sideways drag never swings it from
   one pole to the other.
3. A place beyond the horizon is reported as hidden, and any other is where the screen shows it.
4. Crossing the longitude seam never causes a long spin, and a flight takes the shorter arc, unless
   that crosses the gap between a photograph's sides.
5. The view never jumps: not at the rim, going out or coming back, at an ordinary speed of the hand
   as well as a slow one; nor when a finger lands or lifts; nor when I catch it; nor as it meets a
   photograph's edge, slides along it or leaves it.
6. A coast comes to rest, and it moves the same way at any frame rate.
7. Nothing that I do takes the view outside its limits, or turns it into NaN.
8. With north up, the wheel never turns the view more than 15 degrees for each factor of 1.1. Only
   the push of a photograph's edge, in a zoom out, may go further.
9. With bounds, nothing that I do ever shows a place outside the photograph, in any frame, beyond
   rounding. No drag, pinch, wheel, coast, flight or spin crosses the gap between its sides.
10. With bounds, I can jump to any view that fits and is within the zoom limits.
11. A spin shows the same view at the same time, at any frame rate. It turns back at each of a
    photograph's sides, at once and at the same speed.
12. A spin itself never changes the latitude, the heading or the zoom.
13. Resizes in a row don't add up. At rest, the view is what a single resize to the last size would
    give. In a spin, so are the latitude and the zoom.

## Other rules that a user would notice
- The tolerance of the grip is one pixel.
- With north up, a steady view wins over the grip at a pole. Holding a place right beside one, or
  pulling it across, would take a sudden half turn, so the place slips instead.
- With north up, `max_gain` limits the spin and the tilt separately, on top of a plain roll. The
  spin's share fades for a place beside a pole. The tilt's fades from 45 degrees to the left or
  right of the middle, and is gone at 90.
- With north up, a sideways drag tilts the view if that's what it takes to keep the grip.
- With north up, a drag, a pinch or a wheel on the line down the middle of any lens never tilts the
  view against the hand, unless the place is catching up after the rim. At a latitude limit the
  view waits until the pointer is back, even off the rim.
- With north up, a drag changes course each time it stops getting further from its last corner.
  Going back exactly over a stretch isn't a change of course, and takes back those that it undoes.
- Each finger of a pinch has its own changes of course. One that goes back over its way undoes what
  the pinch did there, which comes before catching up with a place that had slipped.
- Zooming magnifies the picture, and doesn't move the eye of a perspective lens.
- A viewport that is less than a pixel across counts as one pixel. For bounds, one with no width
  or no height at all is just its middle.
- A pointer that comes down off the rim rolls the sphere, and takes hold when it reaches the
  surface. A pinch that starts there takes hold once it's within 80% of the rim. On a free sphere,
  one that starts toward the edge of a wide view from within takes hold once both its places can be
  held.
- A third finger does nothing until one of the first two lifts.
- A coast takes its speed from the drag's last 100 ms, up to two turns a second. A shorter drag is
  timed from the press to the lift. There's no coast if the pointer rested for over 60 ms, or if in
  the last 100 ms it moved under 3 pixels or was in a pinch.
- A coast sets off at most three times as fast across the screen as the hand was going.
- With north up, a coast that reaches a latitude limit stops tilting, and goes on spinning.
- A long flight pulls back on the way, but not beyond zoom 1 or the wider of its two ends.
- A flight to the exact opposite place sets off east or west, and not over a pole.
- With north up, a flight over a pole keeps to its arc, and slows down there to turn around.
- A flight whose arc would cross a latitude limit follows the limit there instead.
- A flight, a spin, a jump or `stop` drops the pointers that are down, until they're pressed again.
- The wheel's 3 pixels are measured from the zoom that was first held back, and don't follow the
  pointer. Making up the turn is also bound by `max_gain`, and waits at the highest zoom.
- A call that leaves the picture as it was, such as `stop`, a lift or a zoom by 1 at the same point,
  doesn't end the wheel's hold on its place. A press does.
- A wheel zoom or a change of options ends a coast, a flight or a spin. Turning north up on snaps to
  it.
- A time that is earlier than one already seen doesn't move the view back.
- Bounds allow a billionth of a degree for rounding, both in their least span and in whether west
  and east are the same meridian.
- At a photograph's side, a drag keeps its place level with the pointer, so a sideways move leaves
  the view still. Where the side slants steeply, that tilts at most three times as fast as the hand.
- In a photograph with sides, a place that has slipped catches up at no more than five times the
  speed of the hand. A pinch may add as much as its zoom carries the place and moves the edge.
- An edge's push counts toward the wheel's 15 degrees. Holding the place never takes it past them.
- A flight that goes the other way around changes its latitude and its longitude in step.
- After a resize, a coast or a flight carries on from the view on screen. A coast keeps that zoom. A
  flight still ends on time, at the goal that it set off for, mended for the viewport it has then.
- A spin's longitude carries on from the screen too, as of the last frame, and so does its
  direction. A resize has no time, so only a jump could keep rule 11 there, and rule 5 wins. One
  that a resize pushes against a side only turns back if it's still there at the next frame.
- A picture touches both sides if it has no more than a billionth of a degree of room each way.
- `stop`, a spin at a rate of 0, a stray move or lift, and the same options again don't end a run of
  resizes. A resize while a pointer is down doesn't begin one.
- A least zoom that is above the maximum gives way to the maximum while the viewer is hidden.
