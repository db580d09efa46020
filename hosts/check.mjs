// Calls the package as a web page would.
import assert from "node:assert/strict";
import { Globe, InvalidArgument, Place } from "../dist/js/index.js";

const earth = new Globe({ width: 800, height: 600 });
const held = earth.placeAt({ x: 400, y: 300 });

// A browser's times are milliseconds with a fraction.
earth.pointerDown(7, { x: 400, y: 300 }, 1000.1);
earth.pointerMove(7, { x: 550, y: 300 }, 1100.2999999970198);
assert.ok(Math.abs(earth.toScreen(held).value.x - 550) < 1e-6);
assert.ok(Math.abs(earth.view().center.longitude + 30) < 1e-9);

earth.pointerUp(7, 1104.7);
assert.ok(earth.isMoving());
earth.advance(9000.5);
assert.equal(earth.toScreen(held), "hidden");
assert.ok(!earth.isMoving());

const suva = { latitude: -18.1, longitude: 178.4 };
earth.flyTo(suva, 9000.5);
assert.equal(Place.degreesTo(earth.advance(11000).center, suva), 0);

// A bad number is refused, and the globe carries on.
assert.throws(() => earth.pointerDown(7, { x: NaN, y: 0 }, 0), InvalidArgument);
assert.throws(() => earth.flyTo({ latitude: 91, longitude: 0 }, 0), InvalidArgument);
assert.throws(() => earth.zoomAt({ x: 0, y: 0 }, 0), InvalidArgument);
assert.throws(() => earth.setOptions({ minZoom: 3, maxZoom: 2 }), InvalidArgument);
assert.deepEqual(earth.view().center, suva);

// A spin runs for months, and a bad rate doesn't disturb it.
const lobby = new Globe({ width: 800, height: 600 });
lobby.spin(6, 0.25);
for (const rate of [721, -721, NaN, Infinity]) {
  assert.throws(() => lobby.spin(rate, 1000), InvalidArgument);
}
assert.deepEqual(lobby.advance(400 * 86_400_000 + 5000.25).center, { latitude: 0, longitude: 30 });
assert.ok(lobby.isMoving());
lobby.spin(0, 0);
assert.ok(!lobby.isMoving());

// A panorama stays inside its photograph.
const bounds = { south: -40, north: 40, west: 150, east: -150 };
const options = { lens: "rectilinear", isMirrored: true, bounds };
const panorama = new Globe({ width: 800, height: 600 }, options);
assert.equal(panorama.leastZoom().toFixed(3), "2.309");
panorama.jumpTo({ center: { latitude: 20, longitude: 175 }, zoom: 1 });
assert.equal(panorama.view().center.longitude.toFixed(2), "-180.00");
assert.equal(earth.leastZoom(), 0.5);

// A spin turns back at its sides, and a panel that slides shut and opens again keeps its zoom.
const sweep = { ...options, bounds: { south: -30, north: 30, west: -100, east: 100 } };
const screen = new Globe({ width: 800, height: 600 }, sweep, { zoom: 3 });
screen.spin(6, 0);
assert.equal(screen.advance(86_400_000).center.longitude.toFixed(2), "23.75");
for (const width of [100, 4, 0, 4, 800]) screen.resize({ width, height: 600 });
assert.equal(screen.view().zoom, 3);

// A field that is left out gets its default, and not its present value.
const viewer = new Globe({ width: 800, height: 600 }, sweep, {
  center: { latitude: 10, longitude: 40 },
  zoom: 4,
});
viewer.setOptions({ maxZoom: 3 });
assert.deepEqual(viewer.options(), { ...earth.options(), maxZoom: 3 });
assert.equal(viewer.options().lens, "orthographic");
assert.equal(viewer.options().bounds ?? null, null);
assert.deepEqual(viewer.view(), { center: { latitude: 10, longitude: 40 }, heading: 0, zoom: 3 });
assert.equal(viewer.leastZoom(), 0.5);
viewer.flyToView({ zoom: 2 }, 0);
viewer.advance(1500);
assert.deepEqual(viewer.view(), { center: { latitude: 0, longitude: 0 }, heading: 0, zoom: 2 });

for (const bad of [
  { lens: "orthographic" },
  { northUp: false },
  { maxLatitude: 60 },
  { bounds: { ...bounds, south: 30, north: -30 } },
  { bounds: { ...bounds, west: 178, east: -179 } },
  { bounds: { ...bounds, west: NaN } },
]) {
  assert.throws(() => panorama.setOptions({ ...options, ...bad }), InvalidArgument);
}
assert.deepEqual(panorama.options().bounds, bounds);
