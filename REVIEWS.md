# Reviews

## 2027-01-09, at a7a359c
I found one bug, which shows in a pinch and in a drag.

### What I tried
I called the JavaScript build from Node, and ran README.md's Stet example from another project.
Apart from the bug, all of this went as README.md and NOTES.md say:
- 13 million calls in any order, on every lens, with extreme zooms and collapsed viewports. None
  panicked, or showed a place outside a photograph.
- 84,000 drags, retraced at the same speed or another. Each had its place again, within a pixel.
- Drags, pinches, coasts and wheels, measuring how far the picture moves for each pixel of the hand.
- 18,000 flights, with poles, opposite places and gaps among them, and 30,000 flights, coasts and
  spins that were resized or hidden on the way.
- Spins of over a year, against whole numbers, and from times as large as `Date.now()`.
- A drag of a million moves, which takes as long per move as a shorter one.

I didn't try a browser.

### Bug: the view lurches as it leaves a photograph's side
Each case has a mirrored rectilinear lens, an 800 by 600 viewport and otherwise the default options.
Views are (latitude, longitude).

**A pinch.** The bounds are south -30, north 30, west -100 and east 100. Start at (20, 90) and zoom
10. Press pointer 1 at (100, 400) and pointer 2 at (400, 400). Bring them together a pixel at a
time, 1 and then 2, to (200, 400) and (300, 400). Then spread them again through the same points.

- **The right answer** is that the picture eases back as it went out, where no step moved it more
  than 8.5 pixels. Rule 5 in NOTES.md says that the view never jumps as it meets a photograph's
  edge, slides along it or leaves it. README.md only excepts the push of a zoom out, and this is a
  zoom in.
- **What it did.** As the fingers spread, the view stays too far south, until the place between them
  is 200 pixels off. Then the one step to (117, 400) and (383, 400) takes it from (15.92, 90.41) to
  (19.41, 90.38), which moves the picture **162 pixels for 1 pixel of each finger.** In steps of 5
  pixels, one step moves it 328, which is over half the viewport's height.

It happens at a lower zoom too. From (15, 70) at zoom 5, pinch from (100, 500) and (400, 500) to
(220, 500) and (280, 500), and back, in the same way. One step goes from (4.10, 73.63) to
(10.93, 73.53), which is 108 pixels. With west -180 and east 180, no step of that pinch is over 5.3.
Of 3,466 such pinches on this photograph, from longitude 50 to its east side, 693 had a step of over
30 pixels, with the fingers moving 2 at a time. Of 3,536 with no sides, none did.

**A drag.** The bounds are south -90, north 90, west -90 and east 90. Start at (-55, 50) and zoom 4,
which is mended to (-55, 47.89). Press at (450, 300), drag up to (450, 0), and then diagonally to
(750, 300), a pixel each way at a time. The view should leave the side smoothly, by the same rule.
The one move to (608, 158) takes it from (-68.24, 22.56) to (-64.95, 25.85), which is 74 pixels. I
only saw this from a drag on photographs that reach a pole.

Smaller steps spread the lurch over several moves, but it's still over within 2 or 3 pixels of the
hand. So a bound on the degrees for each pixel doesn't rule it out.

### For the owner to decide
These are known limits, or follow from the rules as they're written, but could hurt a user.
- **A spin stands still at a photograph's side,** as NOTES.md asks about. On the first photograph
  above, from (0, 0) at zoom 2 and rate 6, it has stopped on (0, 66.31) by 12 seconds. A day later
  it's there, and still counts as moving. So a lobby screen looks frozen, and keeps drawing frames.
- **A viewer that slides shut comes back zoomed far in.** On that photograph at zoom 2, resize the
  width to 400, 100, 20, 4 and 0, and back through those to 800. The zoom is then 260. Only hiding
  it in one step leaves the view alone.
- **A wheel loses a place that is past the pole.** On a default globe at (90, 0), zoom by 1.1 at
  (500, 200), 15 times. The view stays on the pole, and the place ends 449 pixels from the pointer.
- **A drag can lurch at the widest point of its place's parallel.** On a default globe at (40, 0),
  press at (400, 130) and move right, 10 pixels at a time. The move to (480, 130) turns it 26
  degrees.
- **A narrow photograph's push is sudden.** From pole to pole and 10 degrees wide, at the top of its
  range, the last notch out to the least zoom tilts the view 21 degrees.

## 2027-01-09, at 6ec412d
I found two more bugs: a star chart swings from pole to pole, and a free pinch that is retraced
doesn't have its places again. The code hasn't changed since the review above.

### What I tried
I looked where that review didn't, mostly by calling the JavaScript build from Node. Apart from what
follows, this went as README.md and NOTES.md say:
- Drags and pinches that wander, and come back by the same way or another, on every lens. Some had
  north free, latitude limits, an eye near the surface, or a photograph with no sides.
- Straight drags across star charts, at several zooms and sizes of viewport.
- 14,000 flicks, comparing the coast's direction and speed with the hand's, and 8,000 deep zooms by
  the wheel.
- The grip of a drag, a pinch and a wheel at zooms up to 100 million. It was exact.
- The same 300,000 mixed calls through the JavaScript build, its release and the Wasm build. Every
  view was the same, digit for digit.
- A pinch of 400,000 moves, and `all_to_screen` of a million places. The time grows in proportion.

I didn't try a browser, and found nothing new in spins or flights, which I mostly just read.

Each case below has an 800 by 600 viewport and the default options, unless it says otherwise. Views
are (latitude, longitude).

### Bug 1: a sideways drag swings a star chart from one pole to the other
The lens is stereographic, with north up. Start at (60, 0) and zoom 0.5. Press in the middle, at
(400, 300), and move straight right to (700, 300), 10 pixels at a time.

- **The right answer** is that the view reaches the north pole and waits there, as it does with the
  other three lenses. The place can't go further right than its parallel, and the hand never moves
  up or down. README.md says that the tilt stops at a pole, and gives swinging from one pole to the
  other as something that doesn't happen. See also rule 2 in NOTES.md.
- **What it did.** The view waits on (90, 90) from x = 450 to 550, with the place at (440, 300).
  Then it tilts through the whole sky: to latitude 56.18 at x = 600, and **-90 at x = 650.** That
  isn't to keep the grip. It throws the place over the top and off the screen, to (960, 300), and
  takes it from 110 pixels off the pointer to 310.

It's the same in steps of 1, 5 or 20 pixels, from latitudes 40 to 80, and in a native build. A drag
that rises 3 pixels in 10 swings 148 degrees. One that sinks 2 pixels in 100 doesn't swing at all.

It happens at zoom 1 too, on an ordinary screen. In a viewport of 1920 by 1080, start at (60, 0),
press at (960, 540) and move right to (1900, 540). The latitude is 90 at x = 1500, and -90 at 1880.
The place ends 1,075 pixels from the pointer.

### Bug 2: a pinch on a free globe doesn't have its places again when it comes back
North isn't held up. Start at (0, 0) and zoom 1. Press pointer 1 at (370, 200) and pointer 2 at
(610, 200), which are both within 80% of the rim. Bring them together a pixel at a time, 1 and then
2, to (470, 200) and (510, 200). Then spread them again through the same points, 2 and then 1.

- **The right answer** is that each finger has its place again, within a pixel, at (0, 0) and zoom
  1. Rule 1 in NOTES.md says so for a pointer that comes back exactly the way it went. README.md
  lets the places slip at the rim and at a zoom limit, but its only exceptions to coming back are
  for north up. With north up, this pinch does end on (0, 0) at zoom 1.
- **What it did.** It ends on (3.18, 0.15), with heading 4.8 and **zoom 1.305. The places are 20 and
  66 pixels from their fingers.** On the way back the zoom overshoots to 1.58, and then falls while
  the fingers are still spreading. In steps of 2, 5 or 10 pixels, the miss is 58 to 68.

A pinch that twists can end further off. From the same view, press at (350, 250) and (250, 150).
Move the first by (-4, -4) and the second by (2, -2), by turns, 50 times each, and then retrace
that. It ends on (33.88, 6.41) with heading -62.3, and the places are 114 and 82 pixels off.

This is rare. Of 1,475 straight pinches in and back that began within 80% of the rim, 4 missed.

### For the owner to decide
These are known limits, or aren't ruled out, but could hurt a user.
- **A loop on a star chart can leave the view stuck on a pole.** From (20, 0) at zoom 1, drag from
  (310, 300) to (0, 180), to (20, 460) and back to (310, 300), 5 pixels at a time. It ends on
  (-90, -54.94), with the place 312 pixels off. README.md warns of a place that was taken around the
  pole, but this one is at latitude 17, and the loop goes around no pole.
- **A wheel at the side of a star chart loses its star,** even one on the near side of the pole.
  From (60, 0) at zoom 1, zoom by 1.1 at (760, 360), 25 times. The star ends 394 pixels from the
  pointer. README.md allows a slip there, but each further notch magnifies it.
- **Well off the rim, a free globe turns against the hand.** From (0, 0) at zoom 0.5, drag from
  (400, 300) to (670, 300), and then up 100 pixels. That last stretch moves the middle of the
  picture 20 pixels down. With north up, it moves 114 pixels up.
- **In JavaScript, a field that is left out gets its default, and not its present value.** So
  `setOptions({ maxZoom: 20 })` turns a panorama into a globe with no bounds, and
  `flyToView({ zoom: 8 }, now)` flies toward (0, 0). README.md doesn't mention that.
