# globe

Turns drags and pinches into views of a sphere, for globes, star charts and panoramic photographs.
You pass in the viewport, pointer events and the time. It keeps the grabbed place under the pointer,
eases over the rim, coasts after a throw and flies between places. You do the drawing.

## Using it
Add it with `stet add PATH/TO/globe local/globe`, and then:

```stet
import local/globe { Globe, Place, Point, Viewport }

fn main() {
  var earth = Globe(Viewport { width: 800.0, height: 600.0 })

  earth.pointer_down(1, Point { x: 400.0, y: 300.0 }, 0s)
  earth.pointer_move(1, Point { x: 550.0, y: 300.0 }, 200ms)
  Console.print(earth.view().center.longitude.to_fixed(1))  // -30.0

  earth.pointer_up(1, 200ms)
  Console.print(earth.advance(3s).center.longitude.to_fixed(1))  // -78.6, after coasting

  suva = Place { latitude: -18.1, longitude: 178.4 }
  Console.print("{earth.to_screen(suva) is :hidden}")  // true
  earth.fly_to(suva, 3s)
  _ = earth.advance(5s)
  if earth.to_screen(suva) is :visible(point) { Console.print(point.x.to_fixed(1)) }  // 400.0
}
```

Angles are in degrees, points are in pixels from the top left, and a time is a Duration since any
fixed moment. A number outside its type's range, such as a NaN or a latitude of 91, is a panic in
Stet and an `InvalidArgument` in JavaScript.

| Call | What it does |
|-|-|
| `pointer_down`, `pointer_move`, `pointer_up`, `pointer_cancel` | One pointer drags, and two pinch. |
| `zoom_at(point, factor)` | Zooms about a point, as a wheel does. |
| `advance(now)`, `is_moving()` | Moves a coast or a flight on. Call it before drawing each frame. |
| `fly_to(place, now)`, `fly_to_view(view, now)` | Flies along the shorter arc, in 1.5s unless you give a duration. |
| `jump_to(view)`, `stop()`, `resize(viewport)`, `set_options(options)` | Take effect at once. |
| `view()` | Returns the center, the heading and the zoom. |
| `frame()` | Returns the view's axes, scale and rim, for a renderer. |
| `to_screen(place)`, `all_to_screen(places)` | Returns `:visible(point)`, or `:hidden` beyond the horizon. |
| `place_at(point)` | Returns the place, or none off the rim. |

`Globe(viewport, options, view)` takes these options. src/options.stet has the limits on zoom and
latitude, and the length of a coast.

| For | Options |
|-|-|
| A globe with north up | `Options {}` |
| A ball that turns freely | `Options { north_up: false }` |
| A globe seen from 3 radii away | `Options { lens: :perspective(3.0) }` |
| A star chart, with east to the left | `Options { lens: :stereographic }` |
| A panorama, with longitude growing to the right | `Options { lens: :rectilinear, is_mirrored: true }` |

### In a web page
Build it with `stet build --lib js globe.stet -o dist/js`. Times are then in milliseconds.

```js
import { Globe } from "./dist/js/index.js";

const canvas = document.querySelector("canvas"); // With touch-action: none in its style.
const earth = new Globe({ width: canvas.clientWidth, height: canvas.clientHeight });
const at = (e) => ({ x: e.offsetX, y: e.offsetY });

canvas.onpointerdown = (e) => {
  canvas.setPointerCapture(e.pointerId);
  earth.pointerDown(e.pointerId, at(e), e.timeStamp);
};
canvas.onpointermove = (e) => earth.pointerMove(e.pointerId, at(e), e.timeStamp);
canvas.onpointerup = (e) => earth.pointerUp(e.pointerId, e.timeStamp);
canvas.onpointercancel = (e) => earth.pointerCancel(e.pointerId, e.timeStamp);

requestAnimationFrame(function frame(now) {
  draw(earth.advance(now)); // Your own drawing.
  requestAnimationFrame(frame);
});
```

### The demo
demo/main.stet plays some gestures, and draws them as a storyboard.

    stet build demo/main.stet -o tmp/demo && tmp/demo > tmp/storyboard.svg

## Where the grabbed place slips
The grip is exact, or within a pixel in the last two pixels before the rim, apart from these limits.
A dragged place catches up with the pointer once that is moving within them again.

- **Off the rim,** the sphere rolls on, and eases down to the rate of a drag in the middle. With
  north up, a place that comes back by another route catches up at no more than five times that
  rate, or as fast as the sphere rolls at the rim, until it's held within 80% of the rim.
- **With north up, some points are out of reach.** The tilt stops at a pole or a latitude limit, a
  place can't go further sideways than its parallel does, and it isn't swung across a pole.
- **With north up, a pixel can only turn the view so far.** `max_gain` sets that. It mostly shows
  for a place very near a pole (25 pixels, in a viewport 600 high), and at a globe's far left and right.
- **A pinch with north up** holds the place between the fingers. A free sphere holds both fingers'
  places, except at a zoom limit, off the rim, or toward the edge of a wide view from within.

## Coming back, with north up
A drag that comes back the way it went has its place again, at any speed. That can fail for a place
right beside a pole, or one that was grabbed past it. If the drag left the sphere or its place's
reach, it goes back through the views that it had on the way out. A hand that's up to 20 pixels to
one side is guided by those views too. A drag remembers its last 100 changes of course, and
forgets a stretch once it has come back along it and set out again.

A place can often be held on either side of the pole. Coming back along its way out, it takes the
side that it had there. **Where the path can't tell, it takes the side that needs the least turn,**
which is what makes circling a pole spin the view like a turntable. Rolling off the rim doesn't
count as going around, so a place that left on the near side comes back on the near side.

## What's proved
- After any call, the zoom is within its limits. With north up, the heading is 0 and the latitude
  is within its limits, so the view is never upside down or beyond a pole.
- A place is reported as hidden exactly when its direction from the viewer is beyond the lens's
  horizon, which takes in the whole far half of a globe. Working out that direction, and the exact
  horizon of each lens, are only tested.
- Pressing, lifting or canceling a pointer doesn't move the view, and a press ends a coast or a
  flight. A globe that's at rest stays put as time passes.
- The turn that is worked out between two longitudes is at most 180 degrees, and leads from one to
  the other. That drags, coasts and flights take that turn at the seam is only tested.

The rest is tested, on examples and on generated gestures: that the grabbed place stays under the
pointer and is there again when a drag comes back, that the view doesn't whirl at a pole or jump at
the rim in either direction, that a flight keeps to the shorter arc, and that a coast stops and
ignores the frame rate. That no view holds a NaN is checked at run time, as is the remainder that
wraps an angle, and tests try both with extreme input.
