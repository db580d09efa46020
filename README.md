# globe

Turns drags and pinches into views of a sphere, for globes, star charts and panoramic photographs.
You pass in the viewport, pointer events and the time. It keeps the grabbed place under the pointer,
eases over the rim, coasts after a throw, flies between places and can spin by itself. You do the
drawing.

## Using it
Add it with `stet add PATH/TO/globe local/globe`, and then:

```stet
import local/globe { Globe, Place, Point, Viewport }

fn main() {
  var earth = Globe(Viewport { width: 800.0, height: 600.0 })

  earth.pointer_down(1, Point { x: 400.0, y: 300.0 }, 0s)
  earth.pointer_move(1, Point { x: 550.0, y: 300.0 }, 200ms)
  Console.print(earth.view().center.longitude.to_fixed(1))  // -30.0

  earth.pointer_up(1, 200ms)
  Console.print(earth.advance(3s).center.longitude.to_fixed(1))  // -78.6, after coasting

  suva = Place { latitude: -18.1, longitude: 178.4 }
  Console.print("{earth.to_screen(suva) is :hidden}")  // true
  earth.fly_to(suva, 3s)
  _ = earth.advance(5s)
  if earth.to_screen(suva) is :visible(point) { Console.print(point.x.to_fixed(1)) }  // 400.0

  earth.spin(-6.0, 5s)
  Console.print(earth.advance(15s).center.longitude.to_fixed(1))  // 118.4, and still turning
}
```

Angles are in degrees, points are in pixels from the top left, and a time is a Duration since any
fixed moment. A number outside its type's range, such as a NaN or a latitude of 91, is a panic in
Stet and an `InvalidArgument` in JavaScript.

| Call | What it does |
|-|-|
| `pointer_down`, `pointer_move`, `pointer_up`, `pointer_cancel` | One pointer drags, and two pinch. |
| `zoom_at(point, factor)` | Zooms about a point, as a wheel does. |
| `advance(now)`, `is_moving()` | Moves a coast, a flight or a spin on. Call it before drawing each frame. |
| `fly_to(place, now)`, `fly_to_view(view, now)` | Flies along the shorter arc, in 1.5s unless you give a duration. `fly_to` keeps the zoom and the heading, or those that a flight under way is bound for. |
| `spin(rate, now)` | Turns the view about the poles until something ends that. The rate is from -720 to 720 degrees a second, and 0 is the same as `stop`. |
| `jump_to(view)`, `stop()`, `resize(viewport)`, `set_options(options)` | Take effect at once. |
| `view()` | Returns the center, the heading and the zoom. |
| `least_zoom()` | Returns the lowest zoom that is allowed, for a zoom slider. Without bounds, that's the minimum zoom. |
| `frame()` | Returns the view's axes, scale and rim, for a renderer. |
| `to_screen(place)`, `all_to_screen(places)` | Returns `:visible(point)`, or `:hidden` beyond the horizon. |
| `place_at(point)` | Returns the place, or none off the rim. |

`Globe(viewport, options, view)` takes these options. src/options.stet has the limits on zoom and
latitude, and the length of a coast.

| For | Options |
|-|-|
| A globe with north up | `Options {}` |
| A ball that turns freely | `Options { north_up: false }` |
| A globe seen from 3 radii away | `Options { lens: :perspective(3.0) }` |
| A star chart, with east to the left | `Options { lens: :stereographic }` |
| A panorama, with longitude growing to the right | `Options { lens: :rectilinear, is_mirrored: true }` |
| One that doesn't cover the sphere | The same, with `bounds: Bounds { south: -30.0, north: 30.0, west: -100.0, east: 100.0 }` |

### Spinning by itself
`spin` turns a globe or a panorama until someone takes hold of it, for months if need be. A positive
rate raises the longitude of the view's middle, on every lens, mirrored or not. The latitude, the
heading and the zoom stay as they are.

It sets off at its full rate from the view on screen, ends any other movement, and drops the
pointers that are down. A press, a wheel, a flight, a jump, `stop` or different options end it where
it was last seen, and it doesn't start again by itself. A resize leaves it running.

### A panorama's bounds
`bounds` gives a photograph's edges, and keeps the whole picture inside them, corners included. The
photograph runs eastward from west to east, and may cross the seam. If those are the same meridian,
as -180 and 180 are, it has no sides. A pole can only be in the picture if the photograph reaches it
and has no sides. Bounds are refused unless they span at least 5 degrees each way, the lens is
rectilinear, north is up, and the latitude limits are -90 and 90.

- **The least zoom** is the lowest at which some view fits, or the minimum zoom if that's higher. It
  acts as the minimum zoom, and changes with the viewport. If it's above the maximum zoom, it's the
  only zoom.
- **A view that doesn't fit is mended,** whether it's the first view, a jump or a flight's goal, or
  follows new options or a resize. Its zoom is brought within its limits, then its latitude changes
  as little as it must, and then its longitude does.
- **Resizes in a row don't add up.** At rest, the view is what a single resize, straight to the last
  size, would have given, so a panel that slides shut and opens again has its view back. In a spin,
  the latitude and the zoom come back too, and the longitude carries on from the screen. A press, a
  wheel, a jump, a flight, a new spin or different options end the run, and go on from the view on
  screen. In a drag, a coast or a flight, each resize mends the view on screen.
- **A drag or a coast** stops at an edge, and slides along it. A drag waits there until the pointer
  is back. Zooming out goes on down to the least zoom, and the edge pushes the view inward.
- **A flight** follows the edge where its arc doesn't fit. If the shorter arc crosses the gap
  between the sides, it goes the other way around, in the same time. No gesture crosses that gap.
- **A spin** only goes round and round if there are no sides. Otherwise it turns back at each side,
  at once and at the same speed, and sweeps to and fro. One that starts against a side, heading into
  it, sets off the other way. After a resize it goes on in the direction that it was going. If the
  picture touches both sides, it stands still and counts as moving, until a resize makes room.
- **In a viewport with no width or no height,** only the middle of the view has to be inside, so
  hiding a viewer doesn't disturb it.

### In a web page
Build it with `stet build --lib js globe.stet -o dist/js`. Times are then in milliseconds.

```js
import { Globe } from "./dist/js/index.js";

const canvas = document.querySelector("canvas"); // With touch-action: none in its style.
const earth = new Globe({ width: canvas.clientWidth, height: canvas.clientHeight });
const at = (e) => ({ x: e.offsetX, y: e.offsetY });

canvas.onpointerdown = (e) => {
  canvas.setPointerCapture(e.pointerId);
  earth.pointerDown(e.pointerId, at(e), e.timeStamp);
};
canvas.onpointermove = (e) => earth.pointerMove(e.pointerId, at(e), e.timeStamp);
canvas.onpointerup = (e) => earth.pointerUp(e.pointerId, e.timeStamp);
canvas.onpointercancel = (e) => earth.pointerCancel(e.pointerId, e.timeStamp);

earth.spin(6, performance.now()); // One turn a minute, until someone takes hold of it.

requestAnimationFrame(function frame(now) {
  draw(earth.advance(now)); // Your own drawing.
  requestAnimationFrame(frame);
});
```

### The demo
demo/main.stet plays some gestures, and draws them as a storyboard. It ends with a panorama that is
held at a corner of its photograph.

    stet build demo/main.stet -o tmp/demo && tmp/demo > tmp/storyboard.svg

## Where the grabbed place slips
The grip is exact, or within a pixel in the last two pixels before the rim, apart from these limits.
A dragged place catches up with the pointer once that is moving within them again.

- **Off the rim,** the sphere rolls on, and eases down to the rate of a drag in the middle. With
  north up, a place that comes back by another route catches up at no more than five times that
  rate, or as fast as the sphere rolls at the rim, until it's held within 80% of the rim.
- **With north up, some points are out of reach.** The tilt stops at a pole or a latitude limit, a
  place can't go further sideways than its parallel does, and it isn't swung across a pole.
- **On a star chart with north up, a place that goes out of reach is left behind.** The view waits
  at the latitude that has the place's furthest point level with the pointer, or at a pole, and
  moving further sideways doesn't change that. The place is held again once the pointer is back, or
  has gone around the stretch that is out of reach. Beyond that stretch, it's only taken up if that
  takes at most 45 degrees of tilt, as it does for a star near the equator.
- **With bounds,** a place is only held where a view that fits can hold it. In a photograph with
  sides, one that has slipped catches up gradually, which moves the picture up to five times as fast
  as the hand. As a pinch spreads, the picture also follows an edge that had pushed it.
- **With north up, a pixel can only turn the view so far.** `max_gain` sets that. It mostly shows
  for a place very near a pole (25 pixels, in a viewport 600 high), and at the far left and right of
  a globe or a chart. A wheel or a pinch also counts the pixels that its zoom would carry the place.
- **With north up, a wheel turns the view at most 15 degrees for each factor of 1.1,** in or out. A
  zoom that needs more still zooms fully, and lets the place slip. After such a zoom in, each
  further one within 3 pixels carries on with that place, until it's under the pointer again. A zoom
  out, a zoom elsewhere, a press or any other change to the picture ends that. A place past the pole
  comes around to the near side if it has to, unless that takes more than a quarter turn.
- **A pinch that is retracing its way, or such a drag with north up,** keeps to the views of its way
  out, as the next section says, even where another view would hold the place.
- **A pinch with north up** holds the place between the fingers. A free sphere holds both fingers'
  places, except at a zoom limit, off the rim, or toward the edge of a wide view from within. After
  the rim or the edge they catch up, which moves the picture up to five times as fast as the hand.

## Coming back
Two fingers that each come back exactly the way they went have the view that they began with, and
so their places. That holds with north up or not, at any speeds, and whichever finger moves first.
Each remembers its last 100 changes of course. On a free sphere, fingers that come back to one side
of their way catch up as they do after the rim, and may not have done so by the end.

The rest of this section is about north up. A drag that comes back exactly the way it went has its
place again, at any speed, however near its stretches pass to each other or to the press. Each move
back undoes the way out, so a drag that comes back through the same points has the same views there,
apart from any stretch that it had already undone. It remembers its last 100 changes of course.

If a drag left the sphere or its place's reach, a hand that's up to 20 pixels to one side is guided
by those views too, and so is a pinch, which may take several times the gain to keep up. For those,
a stretch is forgotten once they have come back along it and set out again. A place that takes the
whole gain to hold can still end up some pixels off, after a drag or a pinch that comes back to one
side. That's mostly a place beside a pole, or a gesture that doubles back past its press.

A place can often be held on either side of the pole. Coming back along its way out, it takes the
side that it had there. **Where the path can't tell, it takes the side that needs the least turn,**
which is what makes circling a pole spin the view like a turntable, at any zoom. Rolling off the rim
doesn't count as going around, so a place that left on the near side comes back on the near side.

## Other limits
- **A place that was taken around the pole doesn't swing back.** With north up, a loop can leave it
  past the pole and hundreds of pixels from the pointer, since holding it would take a half turn.
- **A circle that is narrower than the place's parallel tilts the view** to and fro, with north up,
  since that keeps the grip. Only one that is at least as wide spins it.
- **The push of a photograph's edge has no limit.** In a zoom out, that push alone may exceed
  `max_gain`, or the wheel's 15 degrees, as it can on a narrow photograph. On one that is 10 degrees
  wide and reaches a pole, the last factor of 1.1 tilts the view by over 20 degrees. A long flight
  pulls back on its way, and is pushed inward too.
- **A flight takes the time that it's given, at any zoom.** At zoom 1000, the default 1.5s can spin
  past a pole at 20 degrees a frame, or pass 600 pixels a frame. Give it longer if that's too fast.
- **A resize has no time of its own,** so it counts as of the last frame. If it moves a photograph's
  edges, a coast, a flight or a spin goes on from the last frame, and so can depend on when that
  was.

## What's proved
Each of these holds for any call that returns, whatever came before it. Two of the main rules are
only tested: that the grabbed place stays under the pointer, and that the view never jumps.

- **Limits.** Without bounds, the zoom is within its limits. With north up, the heading is 0 and the
  latitude is within its limits, so the view is never upside down or beyond a pole. That it doesn't
  whirl around a pole, or swing from one to the other, is only tested.
- **Bounds.** The zoom is from the least zoom up to the maximum, or just the least zoom if that's
  higher. The latitude and the longitude stay in the ranges that the code works out for the present
  zoom, viewport and options, and you can jump to any view in those ranges. That the ranges keep the
  picture inside the photograph, and leave out no view that fits, is only tested. So are the least
  zoom's value, how a view is mended, sliding along an edge, and keeping out of the gap.
- **Hidden places.** Given a place's angle from the middle of the view, it's hidden when the globe
  is in the way, or it's behind the camera, or straight behind on a chart. Otherwise it's visible,
  to within rounding. That goes by the present view and lens, and `all_to_screen` gives the same
  answers. The trigonometry that finds the angle, and where a visible place is drawn, are only
  tested.
- **Pointers.** Pressing, lifting or canceling a pointer doesn't move the view. A pointer is down
  after its press, and isn't after a lift, a cancel, a jump, a spin or `stop`. Moving one that isn't
  down changes nothing. Nothing coasts, flies or spins while a pointer is down. If anything but a
  pointer's move changes the picture, the grabbed place is let go. That the pointer then takes hold
  afresh is only tested.
- **Interruptions.** A press, a wheel, a jump, `stop` or different options end a coast, a flight or
  a spin. A lift or a cancel leaves it as it was, and so does a resize without bounds. After a
  resize with bounds, it still ends at the same time, a flight has the same goal, and a spin has the
  same speed. That it carries on from the view on screen, in the same direction, is only tested.
- **Resizes.** At rest, one more resize and a frame make no difference to the next resize, if that's
  to a size other than the last two. A run that goes to one other size and back ends on the view
  that it began with. A size that comes round again later in a run, what ends a run, and what a run
  does in a spin, are only tested.
- **Time.** Left to itself, a coast, a flight or a spin shows the same view at the same time, and
  ends at the same time, at any frame rate. A call that interrupts it works from the last frame, as
  does a resize with bounds, so what follows those can depend on the frame rate. An earlier time
  doesn't move the view back, and a globe at rest stays put. That a coast slows down, and how soon
  it stops, are only tested.
- **Spins.** A spin starts from the view on screen, and no frame ends it or changes the latitude,
  the heading or the zoom. Without bounds, the longitude changes by the rate for each second. A rate
  of 0 does exactly what `stop` does. Wrapping the longitude at the seam, rounding after months, and
  keeping the rate and turning back on a photograph are only tested.
- **Flights.** When its time is up, a flight has stopped exactly on its view, if the options and any
  bounds allow that view. One to a place ends with the zoom and the heading that it began with, or,
  if it interrupts another flight, with those that the other was bound for. Bounds may mend that
  view too. The way that it takes there is only tested.
- **The wheel.** With north up, `zoom_at` turns the view by at most 15 degrees for each factor of
  1.1 that the zoom changes by, unless the whole turn is the push of a photograph's edge. The
  trigonometry that measures a turn is only tested, and so is that a zoom in is never pushed. The
  wheel forgets a place that has slipped after a press, or once anything but the wheel changes the
  picture. That it turns as far as it may, and when it brings that place back, are only tested.
- **The seam.** The turn that is worked out between two of a view's longitudes is at most 180
  degrees, and leads from one to the other. That gestures and flights take it is only tested.

## What's tested
These run on generated input, with every lens that the rule applies to, as well as on examples.

| Rule | How it's tested | In tests/ |
|-|-|-|
| The grip, with north up | Each move of a drag, a pinch or a wheel has to reach a view that holds the place, or go toward one as far as the gain and the limits allow. A wheel that turns its full 15 degrees is tested below. | grip.tests |
| The grip, on a free sphere | Each finger keeps its place, and has it again after it has slipped. | drag.tests, pinch.tests |
| Coming back | A drag has its place again, even if it ran beside or over its own way, and goes back through the same views. Over the rim no move turns 5 degrees more than it did going out. | coming_back.tests |
| A pinch coming back | Played backward, it goes through the same views. At other speeds and in any order, it ends on its first view, and saves up no jump for the end of a move. | retracing.tests |
| Catching up | A place that has slipped at the rim or the edge comes back at a bounded rate. | coming_back.tests, pinch.tests |
| The wheel | With north up, a zoom keeps to its limit, turns as far as that allows, and is unchanged within it. A place on the near side of the pole comes back under a shaky pointer. | wheel.tests, and src/wheel.tests |
| A throw | A coast is no faster than the hand allows, however brief the drag or close the eye. | coast.tests |
| No flips | On the middle line, nothing spins the view, or tilts it against the hand except to settle at the rim or after it. Elsewhere, a notch of the wheel or a pinch across the pole spins it less than a quarter turn. | flips.tests |
| No swings | A sideways drag never takes the view from within 30 degrees of one pole to within 30 of the other. On a chart, it doesn't tilt the view while its place is out of reach. | chart.tests |
| No jumps | What a move does is in proportion to its length, from 0.01 to 100 pixels. A coast and a flight start and end smoothly. | jumps.tests, coast.tests, flight.tests |
| The picture | Places, the horizon and `frame()` match a model that shares no code with the package. | picture.tests |
| Bounds | A view is judged by points across its viewport, with a model that shares no code with the package. Every view fits, after any calls. One that fits is kept, any other changes as little as it must, and none fits below the least zoom. | bounds.tests, abuse.tests |
| At an edge | A drag holds its place wherever a view that fits allows, waits, slides within the gain, and is undone by going back. A zoom only exceeds its limit by the push. | edges.tests, pushes.tests |
| Leaving a side | In pixels of the picture, a dragged place catches up at most eight times as fast as the hand, and a pinch leaves hardly any faster than it came. | sides.tests |
| The gap | A coast or a flight stays inside and doesn't jump, even after a resize. A flight keeps to its arc wherever that fits. | gap.tests, resizes.tests |
| Runs of resizes | At rest or in a spin, any run gives what a single resize would, until one of the calls that end it. | runs.tests |
| A spin | For months, it's within a tenth of a microsecond of the turn that whole numbers give. In a photograph it keeps its rate and turns back at each side, as a slow model does. After a resize it goes on from the screen. | spin.tests, sweep.tests, gap.tests, resizes.tests |
| The seam | A gesture or a flight across it is the same as one half a turn away, and a flight keeps to the shorter arc. | seam.tests, flight.tests |

The move-by-move test of the grip stops two pixels inside the rim. It leaves out a gesture that has
turned back, if that's on the very same line or it has left its place's reach. It also leaves out a
chart's place that no tilt of up to 45 degrees would hold. There, the tests only bound each move,
and check that a drag that retraces its way has its views and its place again. The bound is the
gain, which is loose at an ordinary speed. Wherever a place nears the widest point of its parallel,
a move of 10 pixels can turn a globe 25 to 35 degrees, and a chart twice that.

## What's checked at run time
Arguments are checked against their types' ranges, and so is every view that is worked out, which
keeps a NaN out of it. So are the least zoom, the ranges that bounds allow, and the remainder that
wraps an angle. A failed check is a panic. It isn't proved that valid arguments never cause one, but
tests/abuse.tests tries every call in any order, with extreme values.
