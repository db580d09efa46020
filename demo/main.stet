// Plays some gestures on a globe, and prints an SVG storyboard of what a user would see.

import globe { Bounds, Globe, Options, Place, Point, View, Viewport }
import markup

const side = 300.0

data City { name: Text, place: Place }

const accra = Place { latitude: 5.6, longitude: -0.2 }
const auckland = Place { latitude: -36.8, longitude: 174.8 }

const cities: List<City> = [
  City { name: "Accra", place: accra },
  City { name: "Auckland", place: auckland },
  City { name: "Lima", place: Place { latitude: -12.0, longitude: -77.0 } },
  City { name: "Oslo", place: Place { latitude: 59.9, longitude: 10.8 } },
  City { name: "Recife", place: Place { latitude: -8.1, longitude: -34.9 } },
  City { name: "Suva", place: Place { latitude: -18.1, longitude: 178.4 } },
  City { name: "Tahiti", place: Place { latitude: -17.5, longitude: -149.6 } },
]

const photograph = Bounds { south: -40.0, north: 30.0, west: -100.0, east: 20.0 }

data Scene { caption: Text, earth: Globe, fingers: List<Point> = [] }

fn play() -> List<Scene> {
  var earth = Globe(
    Viewport { width: side, height: side },
    Options {},
    View { center: Place { latitude: 25.0, longitude: 15.0 }, zoom: 0.85 },
  )
  var scenes = List<Scene>()

  :visible(start) = earth.to_screen(accra) else panic("Accra is in front")
  var finger = start
  earth.pointer_down(1, finger, 0s)
  scenes.push(Scene { caption: "Grab Accra", earth, fingers: [finger] })

  for step in 1..=10 {
    finger = Point { x: finger.x + 7.0, y: finger.y - 2.0 }
    earth.pointer_move(1, finger, 20ms * step)
  }

  scenes.push(Scene { caption: "Drag it", earth, fingers: [finger] })

  earth.pointer_up(1, 200ms)
  _ = earth.advance(3s)
  scenes.push(Scene { caption: "Let go, and coast", earth })

  earth.fly_to(auckland, 3s)
  _ = earth.advance(5s)
  scenes.push(Scene { caption: "Fly to Auckland", earth })

  earth.set_options(Options { north_up: false })
  earth.pointer_down(1, Point { x: 150.0, y: 150.0 }, 5s)
  earth.pointer_down(2, Point { x: 157.0, y: 110.0 }, 5s)
  fingers: List<Point> = [Point { x: 110.0, y: 190.0 }, Point { x: 200.0, y: 130.0 }]
  earth.pointer_move(1, fingers[0], 5.1s)
  earth.pointer_move(2, fingers[1], 5.1s)
  scenes.push(Scene { caption: "Free north, and pinch", earth, fingers })

  earth.set_options(Options { lens: :stereographic })
  earth.jump_to(View { center: earth.view().center })
  scenes.push(Scene { caption: "Look from within", earth })

  earth.set_options(Options { lens: :rectilinear, is_mirrored: true, bounds: photograph })
  earth.jump_to(View { center: Place { latitude: -5.0, longitude: -30.0 }, zoom: 2.5 })
  finger = Point { x: 270.0, y: 40.0 }
  earth.pointer_down(1, finger, 6s)
  scenes.push(Scene { caption: "Grab a panorama", earth, fingers: [finger] })

  for step in 1..=10 {
    finger = Point { x: finger.x - 24.0, y: finger.y + 22.0 }
    earth.pointer_move(1, finger, 6s + 20ms * step)
  }

  scenes.push(Scene {
    caption: "It's held at a corner of its photograph",
    earth,
    fingers: [finger],
  })

  scenes
}

// Returns an SVG path through some places, which breaks off wherever they're hidden.
fn path_through(earth: Globe, places: [Place]) -> Text {
  var path = "", command = "M"
  for sighting in earth.all_to_screen(places) {
    match sighting {
      :visible(point) => {
        path.add("{command}{point.x.to_fixed(1)} {point.y.to_fixed(1)}")
        command = "L"
      }
      :hidden => command = "M"
    }
  }

  path
}

fn grid(earth: Globe) -> Text {
  var path = ""
  for longitude in -180..180 by 20 {
    meridian =
      List.filled_by(91, i => Place { latitude: F64(2 * i - 90), longitude: F64(longitude) })
    path.add(path_through(earth, meridian))
  }

  for latitude in -80..=80 by 20 {
    parallel = List.filled_by(181, i => Place { latitude: F64(latitude), longitude: F64(2 * i) })
    path.add(path_through(earth, parallel))
  }

  path
}

// Returns an SVG path around a photograph that doesn't cross the seam.
fn outline(earth: Globe, bounds: Bounds) -> Text {
  step = (bounds.east - bounds.west) / 60.0
  top = List.filled_by(61, i => Place {
    latitude: bounds.north,
    longitude: bounds.west + step * F64(i),
  })

  bottom = top.reversed().map(place => Place { ..place, latitude: bounds.south })
  path_through(earth, top + bottom + [top[0]])
}

fn panel(scene: Scene, x: F64, y: F64) -> Html {
  var marks = List<Html>()
  for finger in scene.fingers {
    marks.push(
      "<circle cx='{finger.x}' cy='{finger.y}' r='11' fill='none' stroke='#ff9f43' stroke-width='3'/>"
    )
  }

  for city in cities {
    :visible(point) = scene.earth.to_screen(city.place) else continue
    marks.push("<circle cx='{point.x}' cy='{point.y}' r='3'/>")
    marks.push("<text x='{point.x + 14.0}' y='{point.y + 4.0}'>{city.name}</text>")
  }

  // A panorama is drawn smaller, to show the edges of its photograph around the viewport.
  var margin = 0.0
  if scene.earth.options().bounds is some(bounds) {
    margin = 60.0
    marks.push(
      "<path d='{outline(scene.earth, bounds)}' fill='none' stroke='#ff6b81' stroke-width='3'/>"
    )
    marks.push("<rect width='{side}' height='{side}' fill='none' stroke='white' stroke-width='2'/>")
  }

  whole = side + 2.0 * margin
  """
    <svg x='{x}' y='{y}' width='{side}' height='{side}' fill='white'>
    <svg viewBox='{0.0 - margin} {0.0 - margin} {whole} {whole}'>
    <circle cx='{side / 2.0}' cy='{side / 2.0}' r='{scene.earth.frame().rim else side}' fill='#17406b'/>
    <path d='{grid(scene.earth)}' fill='none' stroke='#5f93c4'/>{marks}
    </svg>
    <text x='8' y='16' font-weight='bold'>{scene.caption}</text>
    </svg>
    """
}

fn main() {
  var panels = List<Html>()
  for at, scene in play() {
    panels.push(panel(scene, F64(at % 4) * (side + 10.0), F64(at / 4) * (side + 10.0)))
  }

  picture: Html = """
    <svg xmlns='http://www.w3.org/2000/svg' viewBox='0 0 1230 610' font-family='sans-serif' font-size='13'>
    <rect width='1230' height='610' fill='#0b1320'/>{panels}
    </svg>
    """

  Console.print(picture.xml())
}
