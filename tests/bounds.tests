// Which views fit a photograph, and how one that doesn't is mended.

import globe { Bounds, Globe, Lens, Options, View, Viewport }
import random
import sim
import tasks
import ../src/helpers { any_place, from_middle, screen }
import ./support/hand { centered, shows, view_of }
import ./support/photograph { Print, any_print, any_viewport, panorama, sweep, within }

test "a first view and a jump are brought inside the photograph" {
  var earth = panorama(sweep)
  expect earth.least_zoom().is_near(1.732, 0.0005) and shows(earth, 0.0, 0.0, 1.732)
  earth.jump_to(view_of(80.0, 170.0, 3.0))
  expect shows(earth, 11.57, 74.04, 3.0)
  earth.jump_to(view_of(5.0, 20.0, 3.0))
  expect earth.view() == view_of(5.0, 20.0, 3.0)
}

test "a photograph may cross the seam" {
  var earth = panorama(Bounds { south: -40.0, north: 40.0, west: 150.0, east: -150.0 })
  expect earth.least_zoom().is_near(2.309, 0.0005)
  earth.jump_to(view_of(0.0, -100.0, 4.0))
  expect shows(earth, 0.0, -168.43, 4.0)
  earth.jump_to(view_of(0.0, 100.0, 4.0))
  expect shows(earth, 0.0, 168.43, 4.0)
  earth.jump_to(view_of(0.0, 175.0, 4.0))
  expect earth.view() == view_of(0.0, 175.0, 4.0)
  earth.jump_to(view_of(20.0, 175.0, 1.0))
  expect shows(earth, 0.0, -180.0, 2.309)
}

test "hiding a viewer doesn't disturb it, and a narrow one zooms in" {
  var earth = panorama(sweep, view_of(0.0, 0.0, 2.0))
  earth.resize(each(Viewport { width: 800.0, height: 0.0 }, Viewport { width: 0.0, height: 600.0 }))
  expect earth.least_zoom() == 0.5
  earth.resize(screen)
  expect earth.view() == view_of(0.0, 0.0, 2.0)
  earth.resize(Viewport { width: 390.0, height: 844.0 })
  expect shows(earth, 0.0, 0.0, 3.748)
  earth.resize(screen)
  expect earth.view() == view_of(0.0, 0.0, 2.0)
}

test "a hidden viewer only keeps its middle inside" {
  earth = Globe(Viewport { width: 0.0, height: 0.0 }, within(sweep), view_of(80.0, 170.0, 1.0))
  expect earth.view() == view_of(30.0, 100.0, 1.0)
}

test "a least zoom that is above the maximum is the only zoom" {
  var earth = Globe(screen, Options { ..within(sweep), max_zoom: 1.5 }, view_of(0.0, 50.0, 9.0))
  before = earth.view()
  expect shows(earth, 0.0, 50.0, 1.732) and earth.least_zoom() == before.zoom
  earth.zoom_at(from_middle(100.0, 50.0), each(0.5, 2.0))
  expect earth.view() == before
  earth.resize(Viewport { width: 800.0, height: 0.0 })
  earth.resize(screen)
  expect earth.view() == before
}

test "the least zoom is the minimum zoom without bounds, or if that's higher" {
  expect Globe(screen, Options { min_zoom: 0.7 }).least_zoom() == 0.7
  expect Globe(screen, Options { ..within(sweep), min_zoom: 2.5 }).least_zoom() == 2.5
}

test "a pole is in the picture if the photograph reaches it and has no sides" {
  (west, east) = each((-180.0, 180.0), (0.0, 0.0), (0.1, 360.1), (-179.9, 180.1))
  var earth = panorama(Bounds { south: 10.0, north: 90.0, west, east })
  expect earth.least_zoom() == 0.5
  earth.jump_to(view_of(0.0, 0.0, 1.0))
  expect shows(earth, 58.81, 0.0, 1.0)
  earth.jump_to(view_of(90.0, 0.0, 1.0))
  expect earth.view() == view_of(90.0, 0.0, 1.0)

  earth.set_options(within(Bounds { south: 10.0, north: 90.0, west: -179.0, east: 179.0 }))
  expect shows(earth, 90.0 - (1.0 / earth.view().zoom).atan().to_degrees(), 0.0, earth.least_zoom())
}

fn is_refused(options: concurrent fn() -> Options) -> Bool {
  _ = tasks.isolated(options) catch _ { return true }
  false
}

test "bounds are refused unless the lens, north and the latitude limits suit them" {
  sim.allow_panics(4)
  (usual, lens) = (within(sweep), each(Lens.orthographic, :perspective(3.0), :stereographic))
  expect is_refused(() => Options { ..usual, lens })
  expect is_refused(() => Options { ..usual, north_up: false })
  expect is_refused(() => Options { ..usual, max_latitude: 60.0 })
  expect is_refused(() => Options { ..usual, min_latitude: -60.0 })
  expect not is_refused(() => Options { ..usual, is_mirrored: false })
}

test "bounds are refused unless they span 5 degrees each way" {
  sim.allow_panics(2)
  (north, east) = (each(-30.0, 30.0, 34.99), each(-179.0, -177.01))
  expect is_refused(() => within(Bounds { ..sweep, south: 30.0, north }))
  expect is_refused(() => within(Bounds { ..sweep, west: 178.0, east }))
  expect not is_refused(() => within(Bounds { south: 3.2, north: 8.2, west: 3.2, east: 8.2 }))
}

// Each step of the mending can't have gone a little less far.
fn expect_mended(print: Print, earth: Globe, asked: View) {
  (view, least) = (earth.view(), earth.least_zoom())
  expect print.fits(view)
  expect view.zoom == asked.zoom.clamp(least, max(earth.options().max_zoom, least))
  if asked.zoom == view.zoom and print.excess(asked) < -1e-9 { expect view == asked }

  tilt = asked.center.latitude - view.center.latitude
  if tilt.abs() > 1e-4 {
    for part in [1e-4 / tilt.abs(), 0.5, 1.0] {
      expect not print.has_room((view.center.latitude + tilt * part).clamp(-90.0, 90.0), view.zoom)
    }
  }

  pan = centered(asked.center.longitude - view.center.longitude).abs() - 1e-4
  if pan > 0.0 {
    for part in [-1.0, -0.5, 0.0, 0.5, 1.0] {
      nearer = view_of(view.center.latitude, asked.center.longitude + pan * part, view.zoom)
      expect print.excess(nearer) > 0.0
    }
  }
}

test "a view that fits is kept, and any other changes as little as it must" (seed: u32) {
  var rng = random.new(seed), print = any_print(edit rng), earth = print.any_globe(edit rng)
  for _ in 0..20 {
    var asked = print.any_view(edit rng, earth.least_zoom())
    if rng.chance(0.2) { asked.center = any_place(edit rng) }
    match rng.below(6) {
      0 => earth = Globe(print.viewport, earth.options(), asked)
      1 => {
        earth.fly_to_view(asked, 0s, 1s)
        _ = earth.advance(1s)
      }
      2 => {
        // The jump ends any run of resizes, which resizes.tests checks.
        asked = earth.view()
        earth.jump_to(asked)
        print.viewport = any_viewport(edit rng)
        earth.resize(print.viewport)
      }
      3 => {
        asked = earth.view()
        print.bounds = any_print(edit rng).bounds
        earth.set_options(Options { ..earth.options(), bounds: print.bounds })
      }
      else => earth.jump_to(asked)
    }

    expect_mended(print, earth, asked)
  }
}

test "no view fits below the least zoom" (seed: u32) {
  var rng = random.new(seed)
  print = any_print(edit rng)
  earth =
    Globe(print.viewport, Options { ..within(print.bounds), min_zoom: 0.01 }, View { zoom: 0.01 })
  expect print.fits(earth.view()) and earth.view().zoom == earth.least_zoom()
  if earth.least_zoom() == 0.01 { return }

  lower = earth.least_zoom() * 0.9999
  for step in -90..=90 {
    nearby = earth.view().center.latitude + F64(step).powi(3) * 1e-6
    expect not print.has_room(F64(step), lower)
      and not print.has_room(nearby.clamp(-90.0, 90.0), lower)
  }
}
