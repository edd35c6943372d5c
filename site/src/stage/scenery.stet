// The set: a round sea on a plinth, two islands, their banners, and the date line between them.
import math { pi, tau }
import ../solid/geometry { Place, Point, at, point, up }
import ../solid/scene { Mark, Scene, black, panel, ring, skin, white }
import ./motion { scatter }

pub const monday = point(-7.6, 0, 0)
pub const tuesday = point(9.6, 0, 0)
pub const sea_level = -0.55
pub const sea = at(point(2, sea_level, 0)).stretched(18.4, 1, 12)

// A point on Tuesday, measured from its middle.
pub fn on_tuesday(x: F64, y: F64, z: F64) -> Point { tuesday + point(x, y, z) }

pub fn add_scenery(edit scene: Scene, seconds: F64) {
  add_sea(edit scene, seconds)
  add_date_line(edit scene, seconds)
  add_cloud(edit scene, point(-14.4, 4.6, -6), seconds)
  add_cloud(edit scene, point(17.2, 4.6, -7), seconds + 2)
  add_island(edit scene, monday, 6.0)
  add_island(edit scene, tuesday, 8.0)
  add_banner(edit scene, at(monday + point(0, 0, -5.2)), "MONDAY", white, seconds)
  add_banner(edit scene, at(on_tuesday(0, 0, -7)), "TUESDAY", 0.14, seconds + 1)
  add_house(edit scene, at(monday + point(-4.2, 0, -2.5)).turned(0.9), 2.2, 0.95)
  add_house(edit scene, at(monday + point(-1.3, 0, -4.2)).turned(0.2), 1.7, 0.7)
}

fn add_sea(edit scene: Scene, seconds: F64) {
  rings = [ring(sea.moved(0, -1.3, 0), 0.985, 28), ring(sea, 1, 28)]
  for face in skin(rings, 0.3) { scene.lay(face) }
  scene.lay(:patch(ring(sea, 0.98, 28), 0.4))

  for wave in 0..70 {
    angle = F64(wave) * 2.4
    reach = 0.92 * ((F64(wave) + 0.5) / 70).sqrt()
    crest = at(sea.point(reach * angle.sin(), 0, reach * angle.cos()))
      .moved(0.25 * (seconds * 1.4 + F64(wave)).sin(), 0, 0)
    points = [
      crest.point(-0.45, 0, 0), crest.point(-0.15, 0.04, 0), crest.point(0, 0.18, 0),
      crest.point(0.15, 0.04, 0), crest.point(0.45, 0, 0),
    ]
    scene.lay(:cord(points, 0.05, 0.62))
  }
}

fn add_date_line(edit scene: Scene, seconds: F64) {
  for dash in -8..8 {
    z = F64(dash) * 1.42 + 0.35
    scene.lay(:cord([point(0, sea_level, z), point(0, sea_level, z + 0.7)], 0.14, white))
  }

  buoy = at(point(0, sea_level, 6.4)).rolled(0.07 * (seconds * 1.7).sin())
  scene.lathe(buoy, [(0.0, 0.5), (0.3, 0.55), (0.9, 0.08)], 0.2)
  add_sign(edit scene, buoy.moved(0, 0.9, 0), 3.0, 0.7, "DATE LINE", white)
}

// A cardboard cloud on wires. It has no back, so it never hides the stage from someone behind it.
fn add_cloud(edit scene: Scene, middle: Point, seconds: F64) {
  card = at(middle + up(12)).rolled(0.015 * seconds.sin()).moved(0, -12, 0)
  var marks = List<Mark>()
  for x in [-0.9, 0.9] {
    marks.push(:face(panel(card.moved(x, 0, 0), 0.015, 22), 0.4))
  }

  for (x, radius) in [(0.0, 1.2), (-1.1, 0.75), (1.2, 0.65)] {
    billow = List.filled_by(6, i => card.moved(x, 0, 0).rolled(pi * F64(i) / 5).point(radius, 0, 0))
    marks.push(:face(billow, white))
  }

  scene.add(middle, marks)
}

fn add_island(edit scene: Scene, middle: Point, radius: F64) {
  scene.lay(:patch(coast(middle + up(sea_level), radius + 0.85), 0.58))
  beach = [coast(middle + up(sea_level), radius + 0.5), coast(middle, radius)]
  for face in skin(beach, 0.86) { scene.lay(face) }

  lawn = coast(middle, radius - 0.5)
  for i, corner in lawn {
    scene.lay(:patch([middle, corner, lawn[(i + 1) % lawn.size]], 0.72 + 0.04 * scatter(i + 5)))
  }
}

fn coast(middle: Point, radius: F64) -> List<Point> {
  List.filled_by(15, corner => {
    at(middle).turned(tau * F64(corner) / 15).point(0, 0, radius + 0.4 * scatter(corner + 3) - 0.2)
  })
}

fn add_banner(edit scene: Scene, place: Place, words: Str, tone: F64, seconds: F64) {
  for x in [-3.3, 3.3] {
    scene.bar(place.point(x, 0, 0), place.point(x, 5.9, 0), 0.14, 0.25)
    scene.ball(place.moved(x, 6, 0), 0.17, white)
  }

  cloth = place.moved(0, 5.7, 0).tipped(0.14 * (seconds * 1.9).sin()).moved(0, -1.6, 0)

  // It's gauze, so that it hides nobody from a viewer who's behind it.
  add_sign(edit scene, cloth, 6.5, 1.6, words, tone, opacity: 0.42)
}

// A sign that reads the same from both sides. Its ink is solid, whatever its own opacity.
fn add_sign(
  edit scene: Scene,
  place: Place,
  width: F64,
  height: F64,
  words: Str,
  tone: F64,
  opacity: F64 = 1.0,
) {
  ink = if tone > 0.5 { black } else { white }
  border = panel(place.moved(0, height * 0.07, 0), width - height * 0.14, height * 0.86)
  middle = place.point(0, height / 2, 0)
  scene.add(middle, [:patch(panel(place, width, height), tone * 0.95)], opacity: opacity)
  scene.add(middle, [:cord(border + [border[0]], 0.03, ink)])
  for side in [0.0, pi] {
    scene.decorate(
      :lettering(place.moved(0, height / 2, 0).turned(side).scaled(height * 0.64), words, ink)
    )
  }
}

fn add_house(edit scene: Scene, place: Place, height: F64, tone: F64) {
  scene.block(place, 2.0, height, 1.5, tone)
  scene.decorate(:face(panel(place.moved(-0.45, 0, 0.75), 0.55, 1.2), 0.2))
  scene.decorate(:face(panel(place.moved(0.45, 0.7, 0.75), 0.55, 0.6), 0.3))
  scene.decorate(:face(panel(place.turned(pi).moved(0, 0.7, 0.75), 0.8, 0.6), 0.3))
  add_roof(edit scene, place.moved(0, height, 0), 2.3, 1.8)
}

// A pitched roof, with its gable to the front.
pub fn add_roof(edit scene: Scene, place: Place, width: F64, depth: F64) {
  gables = [-depth / 2, depth / 2].map(z => {
    corners: List<Point> = [
      place.point(-width / 2, 0, z),
      place.point(width / 2, 0, z),
      place.point(0, 0.9, z),
    ]
    corners
  })

  scene.add(place.point(0, 0.4, 0), skin(gables, 0.36))
}
