# Reviews

## 2027-01-09, at a7a359c
I found one bug, which shows in a pinch and in a drag.

### What I tried
I called the JavaScript build from Node, and ran README.md's Stet example from another project.
Apart from the bug, all of this went as README.md and NOTES.md say:
- 13 million calls in any order, on every lens, with extreme zooms and collapsed viewports. None
  panicked, or showed a place outside a photograph.
- 84,000 drags, retraced at the same speed or another. Each had its place again, within a pixel.
- Drags, pinches, coasts and wheels, measuring how far the picture moves for each pixel of the hand.
- 18,000 flights, with poles, opposite places and gaps among them, and 30,000 flights, coasts and
  spins that were resized or hidden on the way.
- Spins of over a year, against whole numbers, and from times as large as `Date.now()`.
- A drag of a million moves, which takes as long per move as a shorter one.

I didn't try a browser.

### Bug: the view lurches as it leaves a photograph's side
Each case has a mirrored rectilinear lens, an 800 by 600 viewport and otherwise the default options.
Views are (latitude, longitude).

**A pinch.** The bounds are south -30, north 30, west -100 and east 100. Start at (20, 90) and zoom
10. Press pointer 1 at (100, 400) and pointer 2 at (400, 400). Bring them together a pixel at a
time, 1 and then 2, to (200, 400) and (300, 400). Then spread them again through the same points.

- **The right answer** is that the picture eases back as it went out, where no step moved it more
  than 8.5 pixels. Rule 5 in NOTES.md says that the view never jumps as it meets a photograph's
  edge, slides along it or leaves it. README.md only excepts the push of a zoom out, and this is a
  zoom in.
- **What it did.** As the fingers spread, the view stays too far south, until the place between them
  is 200 pixels off. Then the one step to (117, 400) and (383, 400) takes it from (15.92, 90.41) to
  (19.41, 90.38), which moves the picture **162 pixels for 1 pixel of each finger.** In steps of 5
  pixels, one step moves it 328, which is over half the viewport's height.

It happens at a lower zoom too. From (15, 70) at zoom 5, pinch from (100, 500) and (400, 500) to
(220, 500) and (280, 500), and back, in the same way. One step goes from (4.10, 73.63) to
(10.93, 73.53), which is 108 pixels. With west -180 and east 180, no step of that pinch is over 5.3.
Of 3,466 such pinches on this photograph, from longitude 50 to its east side, 693 had a step of over
30 pixels, with the fingers moving 2 at a time. Of 3,536 with no sides, none did.

**A drag.** The bounds are south -90, north 90, west -90 and east 90. Start at (-55, 50) and zoom 4,
which is mended to (-55, 47.89). Press at (450, 300), drag up to (450, 0), and then diagonally to
(750, 300), a pixel each way at a time. The view should leave the side smoothly, by the same rule.
The one move to (608, 158) takes it from (-68.24, 22.56) to (-64.95, 25.85), which is 74 pixels. I
only saw this from a drag on photographs that reach a pole.

Smaller steps spread the lurch over several moves, but it's still over within 2 or 3 pixels of the
hand. So a bound on the degrees for each pixel doesn't rule it out.

### For the owner to decide
These are known limits, or follow from the rules as they're written, but could hurt a user.
- **A spin stands still at a photograph's side,** as NOTES.md asks about. On the first photograph
  above, from (0, 0) at zoom 2 and rate 6, it has stopped on (0, 66.31) by 12 seconds. A day later
  it's there, and still counts as moving. So a lobby screen looks frozen, and keeps drawing frames.
- **A viewer that slides shut comes back zoomed far in.** On that photograph at zoom 2, resize the
  width to 400, 100, 20, 4 and 0, and back through those to 800. The zoom is then 260. Only hiding
  it in one step leaves the view alone.
- **A wheel loses a place that is past the pole.** On a default globe at (90, 0), zoom by 1.1 at
  (500, 200), 15 times. The view stays on the pole, and the place ends 449 pixels from the pointer.
- **A drag can lurch at the widest point of its place's parallel.** On a default globe at (40, 0),
  press at (400, 130) and move right, 10 pixels at a time. The move to (480, 130) turns it 26
  degrees.
- **A narrow photograph's push is sudden.** From pole to pole and 10 degrees wide, at the top of its
  range, the last notch out to the least zoom tilts the view 21 degrees.
