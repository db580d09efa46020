# Notes

## Open questions
- **What is the tolerance?** The spec gives no number. It is taken to be one pixel.
- **Which wins at a pole, the grip or the steady view?** With north up, holding a place right beside
  a pole, or pulling one across it, would take a sudden half turn. That counts as a flip, so the
  place slips instead.
- **What does a flight do when the shorter arc crosses a pole and north is up?** It keeps to the
  arc, and slows down at the pole to turn around smoothly.

## Rules that must always hold
1. The place that I grabbed stays under my pointer, wherever the limits allow.
2. With north held up, the view never flips over a pole.
3. A place beyond the horizon is reported as hidden, and any other is where the screen shows it.
4. Crossing the longitude seam never causes a long spin, and a flight takes the shorter arc.
5. The view never jumps: not at the rim, nor when a finger lands or lifts, nor when I catch it.
6. A coast comes to rest, and it moves the same way at any frame rate.
7. Nothing that I do takes the view outside its limits, or turns it into NaN.
