// Dust and stars, which say "bang" in a film that has no sound.
import math { pi, tau }
import ../solid/geometry { Point, at }
import ../solid/scene { Scene, black, white }

// Two stars that cross, so that one shows from any side.
pub fn add_star(edit scene: Scene, center: Point, radius: F64, spin: F64) {
  for turn in [pi / 2, 0.0] {
    points = List.filled_by(11, i => {
      at(center)
        .turned(turn)
        .rolled(spin + tau * F64(i) / 10)
        .point(0, if i % 2 == 0 { radius } else { radius * 0.45 }, 0)
    })

    scene.add(center, [:cord(points, 0.06, black), :patch(points, white)])
  }
}

// A star that flashes where something was hit, `age` seconds ago.
pub fn add_knock(edit scene: Scene, center: Point, age: F64) {
  if not (0 <= age < 0.35) { return }

  var flash = Scene {}
  add_star(edit flash, center, 0.8 - 1.5 * age, age * 3)
  scene.cast(flash)
}

// A ring of dust that began to spread `age` seconds ago.
pub fn add_dust(edit scene: Scene, center: Point, age: F64, size: F64) {
  if not (0 <= age < 0.8) { return }

  spread = (age / 0.8).sqrt()
  for puff in 0..9 {
    middle = at(center)
      .turned(tau * F64(puff) / 9)
      .point(0, spread * 0.3 * F64(1 + puff % 3), size * spread)
    scene.dot(middle, size * (0.14 + 0.16 * spread), white, opacity: 1 - age / 0.8)
  }
}

// The stars that someone sees, circling round a point.
pub fn add_daze(edit scene: Scene, center: Point, seconds: F64) {
  for star in 0..4 {
    orbit = at(center).turned(seconds * 6 + F64(star) * tau / 4).moved(0, 0, 0.75)
    add_star(edit scene, orbit.origin, 0.24, 0)
  }
}
