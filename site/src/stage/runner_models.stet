// What the goat, the barrel and the bucket look like.
import math { pi, tau }
import ../solid/geometry { Place }
import ../solid/scene { Scene, black, panel }
import ../story/cast { Runner }
import ./motion { during, hop }
import ./runners { Outing, homecoming, strike }

pub fn add(edit scene: Scene, runner: Runner, outing: Outing, seconds: F64) {
  match runner {
    :goat => add_goat(edit scene, outing, seconds)
    :barrel => add_barrel(edit scene, outing)
    :bucket => add_bucket(edit scene, outing)
  }
}

fn add_goat(edit scene: Scene, outing: Outing, seconds: F64) {
  away = outing.away
  leap = 1.3 * hop(away, 0, 0.5) + 0.25 * hop(away, 0.5, 0.95) + 0.25 * hop(away, 0.95, strike)
  about_turn = pi * during(away, strike + 0.4, homecoming)
  body = outing.place.turned(about_turn)
    .moved(0, 0.55 + leap, 0)
    .tipped(0.35 * hop(away, strike - 0.3, strike + 0.3))
  scene.block(body, 0.55, 0.5, 1.15, 1.1)
  scene.cord([body.point(0, 0.45, -0.58), body.point(0, 0.75, -0.72)], 0.1, black)

  stride = 0.3 * (away * 20).sin() + 0.45 * (outing.strained * 30).sin()
  for (x, z) in [(-0.2, -0.45), (0.2, -0.45), (-0.2, 0.45), (0.2, 0.45)] {
    scene.cord([body.point(x, 0, z), body.point(x, -0.5, z + stride * (x * z).sign())], 0.12, 0.2)
  }

  chewing = 0.3 + 0.15 * (seconds * 5).sin()
  add_goat_head(
    edit scene,
    body.moved(0, 0.5, 0.72).tipped(chewing + during(away, 0.4, strike + 0.3)),
  )
  scene.shadow(body.origin, 0.7)
}

fn add_goat_head(edit scene: Scene, head: Place) {
  scene.block(head, 0.34, 0.36, 0.6, 1.1)
  for side in [-1.0, 1.0] {
    scene.decorate(:face(panel(head.turned(side * pi / 2).moved(0, 0.18, 0.17), 0.08, 0.08), black))
  }

  for x in [-0.12, 0.12] {
    scene.cord(
      [head.point(x, 0.36, -0.1), head.point(x, 0.7, -0.22), head.point(x * 2, 0.74, -0.55)],
      0.09,
      black,
    )
  }

  scene.cord([head.point(0, 0, 0.2), head.point(0, -0.28, 0.24)], 0.1, 0.3)
}

fn add_barrel(edit scene: Scene, outing: Outing) {
  axle = outing.place.moved(0, 0.58, 0).tipped(2 * tau * outing.part).rolled(pi / 2)
  scene.lathe(axle, [(-0.6, 0.44), (-0.25, 0.58), (0.25, 0.58), (0.6, 0.44)], 0.5, sides: 9)
  scene.shadow(axle.origin, 0.7)
}

fn add_bucket(edit scene: Scene, outing: Outing) {
  pail = outing.place.moved(0, 0.28, 0).tipped(3 * tau * outing.part)
  scene.lathe(pail, [(-0.28, 0.26), (0.28, 0.38)], 0.3, sides: 8)
  scene.decorate(
    :cord(
      [pail.point(0, 0.28, -0.35), pail.point(0, 0.65, 0), pail.point(0, 0.28, 0.35)],
      0.05,
      black,
    )
  )
  scene.shadow(pail.origin, 0.4)
}
