# globe

This package lets people turn a globe with a mouse or their fingers, as if they were holding it. It
also works from inside the sphere, for a star chart or a panoramic photograph.

You tell it the size of your viewport, what the pointers do and what the time is. It works out the
view, so that the place that was grabbed stays under the pointer. It can also zoom, coast after a
throw, fly to a place and spin by itself. It draws nothing: you ask it where each place is on the
screen, and draw it there. You can call it from Stet or from JavaScript.

## Dragging a globe
Add the package to your project with `stet add PATH/TO/globe local/globe`. Make a `Globe`, pass it
each press, move and lift, and call `advance` before you draw each frame.

```stet
import local/globe { Globe, Place, Point, Viewport }

fn main() {
  var earth = Globe(Viewport { width: 800.0, height: 600.0 })
  grabbed = Place { latitude: 0.0, longitude: 0.0 }

  // Press on the middle of the globe with pointer 1, and drag it 150 pixels to the right.
  earth.pointer_down(1, Point { x: 400.0, y: 300.0 }, 0s)
  earth.pointer_move(1, Point { x: 550.0, y: 300.0 }, 200ms)

  // The place is still under the pointer, so the view has turned to the west.
  if earth.to_screen(grabbed) is :visible(point) { Console.print(point.x.to_fixed(1)) }  // 550.0
  Console.print(earth.view().center.longitude.to_fixed(1))  // -30.0

  // Let go while the pointer is moving, and the globe coasts on.
  earth.pointer_up(1, 200ms)
  Console.print(earth.advance(3s).center.longitude.to_fixed(1))  // -78.6
}
```

Angles are in degrees, and points are in pixels from the top left corner. A time is a Duration since
any fixed moment. A number that is out of range, such as a NaN or a latitude of 91, is a panic in
Stet and an `InvalidArgument` in JavaScript.

### In a web page
Build the package with `stet build --lib js globe.stet -o dist/js`. Names are then in camel case,
and times are in milliseconds. Serve this page from the same folder, and it shows a globe of dots
that you can drag.

```html
<canvas width="800" height="600" style="touch-action: none"></canvas>
<script type="module">
  import { Globe } from "./dist/js/index.js";

  const canvas = document.querySelector("canvas");
  const earth = new Globe({ width: canvas.width, height: canvas.height });
  const at = (e) => ({ x: e.offsetX, y: e.offsetY });

  canvas.onpointerdown = (e) => {
    canvas.setPointerCapture(e.pointerId);
    earth.pointerDown(e.pointerId, at(e), e.timeStamp);
  };
  canvas.onpointermove = (e) => earth.pointerMove(e.pointerId, at(e), e.timeStamp);
  canvas.onpointerup = (e) => earth.pointerUp(e.pointerId, e.timeStamp);
  canvas.onpointercancel = (e) => earth.pointerCancel(e.pointerId, e.timeStamp);

  const dots = [];
  for (let latitude = -80; latitude <= 80; latitude += 10) {
    for (let longitude = 0; longitude < 360; longitude += 10) dots.push({ latitude, longitude });
  }

  const pen = canvas.getContext("2d");
  requestAnimationFrame(function frame(now) {
    earth.advance(now);
    pen.clearRect(0, 0, canvas.width, canvas.height);
    for (const dot of earth.allToScreen(dots)) {
      if (dot !== "hidden") pen.fillRect(dot.value.x - 1, dot.value.y - 1, 2, 2);
    }
    requestAnimationFrame(frame);
  });
</script>
```

demo/main.stet is a longer example, which plays some gestures and draws them as a storyboard.

    stet build demo/main.stet -o tmp/demo && tmp/demo > tmp/storyboard.svg

## The calls
| Call | What it does |
|-|-|
| `Globe(viewport, options, view)` | Makes a globe. You can leave out the options and the view. |
| `pointer_down`, `pointer_move`, `pointer_up`, `pointer_cancel` | One pointer drags, and two pinch. |
| `zoom_at(point, factor)` | Zooms about a point, as a wheel does. |
| `advance(now)` | Moves a coast, a flight or a spin on to a time, and returns the view. |
| `is_moving()` | Says whether one of those is under way, so that you need another frame. |
| `fly_to(place, now)`, `fly_to_view(view, now)` | Flies along the shorter arc, in 1.5s unless you give a duration. |
| `spin(rate, now)` | Turns the view about the poles, at -720 to 720 degrees of longitude a second. A rate of 0 is the same as `stop`. |
| `jump_to(view)`, `stop()`, `resize(viewport)`, `set_options(options)` | Take effect at once. |
| `view()` | Returns the center, the heading and the zoom. |
| `options()` | Returns the present options. |
| `least_zoom()` | Returns the lowest zoom that is allowed, for a zoom slider. |
| `frame()` | Returns the view's axes, scale and rim, for a renderer. |
| `to_screen(place)`, `all_to_screen(places)` | Returns `:visible(point)`, or `:hidden` beyond the horizon. |
| `place_at(point)` | Returns the place at a point, or none off the rim. |
| `place.degrees_to(other)` | Returns the angle between two places. In JavaScript, it's `Place.degreesTo(place, other)`. |

A press, a wheel, a jump, `stop` or different options end a coast, a flight or a spin, and so does a
new flight or spin. A resize leaves it running.

## The options
| For | Options |
|-|-|
| A globe with north up | `Options {}` |
| A ball that turns freely | `Options { north_up: false }` |
| A globe seen from 3 radii away | `Options { lens: :perspective(3.0) }` |
| A star chart, with east to the left | `Options { lens: :stereographic }` |
| A panorama, with longitude growing to the right | `Options { lens: :rectilinear, is_mirrored: true }` |
| One that doesn't cover the sphere | The same, with `bounds: Bounds { south: -30.0, north: 30.0, west: -100.0, east: 100.0 }` |

src/options.stet describes the others, which limit the zoom, the latitude and how fast a drag may
turn the view, and set the length of a coast.

`bounds` gives a photograph's edges, and the whole picture stays inside them. A drag or a coast
stops at an edge and slides along it, a flight follows it, and a spin turns back at each side. A
view that doesn't fit is mended. The photograph runs eastward from west to east, and may cross the
seam. It has no sides if those are the same meridian. Bounds are refused unless they span at least 5
degrees each way, the lens is rectilinear, north is up, and the latitude limits are -90 and 90.

## Limits
The grabbed place stays within a pixel of the pointer, except where that can't be done or would make
the view lurch. It slips off the rim, at a limit of the zoom or the latitude, and at a photograph's
edge. With north up it also slips right beside a pole, far out to the left or right, and where a
wheel would turn the view too far. A dragged place catches up when it can, and a drag or a pinch
that comes back exactly the way it went has its places again. NOTES.md has the exact rules.

These may surprise you:
- **On a star chart,** a loop can leave the view on a pole with its star far from the pointer. A
  steeply slanted drag can reach the other pole, and a wheel at the far side can lose its star.
- **With north up,** a place that was taken around the pole doesn't swing back, so a loop can leave
  it hundreds of pixels from the pointer. Where a place nears the widest point of its parallel, a
  move of 10 pixels can turn a globe 25 to 35 degrees, and a chart twice that.
- **Well off the rim,** a free globe can turn against the hand.
- **At a photograph's side,** fingers that come back beside their way may not have caught up by the
  end. The same goes for fingers on a free globe.
- **In a zoom out,** a photograph's edge pushes the view inward, however far that is. On a narrow
  photograph, one notch of a wheel can tilt the view by over 20 degrees.
- **A flight takes the time that it's given,** so give it longer at a very high zoom.
- **In JavaScript, a field that is left out gets its default,** and not its present value. So
  `setOptions({ maxZoom: 3 })` turns a panorama into a plain globe. To change one option, write
  `earth.setOptions({ ...earth.options(), maxZoom: 3 })`, and do the same with a view.

## What's proved, and what's only tested
Two of the main rules are only tested: that the grabbed place stays under the pointer, and that the
view never jumps. What is proved holds for every call that returns, whatever came before it.

| About | This is proved | This is only tested |
|-|-|-|
| Limits | Without bounds, the zoom is within its limits. With north up, the view is never upside down or beyond a latitude limit. | The view doesn't whirl around a pole, and a sideways drag doesn't swing it to the other. |
| Photographs | The view stays in the ranges of zoom, latitude and longitude that the code works out, and you can jump to any view in them. | Those ranges are right, so the picture stays inside. The view slides along an edge, and never crosses the gap between the sides. |
| Hidden places | Given a place's angle from the middle of the view, it's hidden just when it's beyond the horizon, to within rounding. | That angle is right, and a visible place is drawn where it should be. |
| Pointers | A press, a lift or a cancel doesn't move the view, and nor does a pointer that isn't down. Nothing coasts, flies or spins while one is down. | A pointer takes hold afresh when something else changes the picture. A gesture that retraces its way has its places again. |
| Time | Left to itself, a coast, a flight or a spin is the same at any frame rate. An earlier time doesn't move the view back. | A coast is no faster than the hand allows, slows down and stops. |
| Interruptions | A press, a wheel, a jump, `stop` or different options end a coast, a flight or a spin. A resize doesn't change when it ends. | In a photograph, it carries on from the view on screen after a resize. |
| Flights | When its time is up, a flight has stopped exactly on its view, if the limits allow that view. | It keeps to the shorter arc, and starts and ends smoothly. |
| Spins | A spin changes nothing but the longitude, and no frame ends it. Without bounds, it keeps its rate. | It wraps at the seam and keeps time for months. In a photograph it keeps its rate, and turns back at each side. |
| Resizes | At rest, a run of resizes that goes to one other size and back ends on the view that it began with. An extra resize makes no difference to the next, if that's to a size other than the last two. | No other run of resizes adds up, at rest or in a spin. |
| The wheel | With north up, it turns the view at most 15 degrees for each factor of 1.1, unless the whole turn is the push of a photograph's edge. | That turn is measured rightly. The wheel turns as far as it may, and brings a place that has slipped back. |
| The seam | The turn that is worked out between two longitudes is at most 180 degrees. | Gestures and flights take that turn. |

The proofs are the claims in globe.stet, proved.stet and src/. The tests in tests/ are filed by
topic, and run on generated input as well as on examples. They judge the picture, a photograph's
edges and the grip by models that are kept apart from the code. The grip is tested less closely in
the last two pixels before the rim, for a star that is out of reach, and once a gesture has turned
back.

Arguments are checked on every call, and so is every view that is worked out, which keeps a NaN out
of it. A failed check is a panic. It's only tested that valid arguments never cause one.

To run the proofs and the tests, use `stet prove --thorough` and `stet test --thorough --scripts`.
