// The prop is put up a palm tree, which is pegged down for good measure.
import math { tau }
import ../../solid/geometry { Place, Point, at, up }
import ../../solid/scene { Scene, white }
import ../motion { fall, lob, ramp, wobble }
import ../scenery { on_tuesday }
import ./act { Act, Site, release }

const root = on_tuesday(4.0, 0, -0.7)
const joints = 7
const joint_length = 0.68
const pegged_bend = 2.0

pub const site = Site {
  trigger: on_tuesday(6.6, 0, 1.2),
  approach: on_tuesday(2.5, 0, 0.4),
  hatch: on_tuesday(6.0, 0, -3.0),
  post: on_tuesday(5.2, 0, -4.2),
  dock: on_tuesday(6.6, 0, -2.1),
  keeper: :fishwife,
  sentry: on_tuesday(4.8, 0, 0.7),
  sentry_exit: on_tuesday(3.3, 0, 1.0),
}

// How far round the trunk is bent, in radians.
fn bend(act: Act) -> F64 {
  whip = 1.2 * fall(act.struck, release - 0.25, release)
    + 0.8 * ramp(act.struck, release, release + 0.08)
  pegged_bend - (whip + wobble(act.struck, release + 0.08, release + 2, 6)) * act.disarray()
}

fn joint(act: Act, index: Int) -> Place {
  var place = at(root)
  for _ in 0..index {
    place = place.rolled(-bend(act) / F64(joints)).moved(0, joint_length, 0)
  }

  place
}

pub fn cradle(act: Act) -> Point { joint(act, joints).origin + up(0.3) }

// The coconut.
pub fn debris(act: Act) -> Point { at(joint(act, joints).origin).point(-0.3, -0.35, 0.3) }

pub fn add(edit scene: Scene, act: Act) {
  for index in 1..=joints {
    radius = 0.32 - 0.02 * F64(index)
    scene.lathe(joint(act, index), [(-joint_length, radius * 0.75), (0.05, radius)], 0.5, sides: 5)
  }

  crown = at(joint(act, joints).origin).rolled(-bend(act) * 0.15)
  for index in 0..7 {
    leaf = crown.turned(tau * F64(index) / 7)
    scene.sheet([leaf.origin, leaf.point(-0.32, 0.25, 0.75), leaf.point(0.32, 0.25, 0.75)], 0.36)
    scene.sheet(
      [leaf.point(-0.32, 0.25, 0.75), leaf.point(0, -0.2, 1.5), leaf.point(0.32, 0.25, 0.75)],
      0.3,
    )
  }

  add_peg(edit scene, act, crown.origin)
  scene.shadow(crown.origin, 1.1)
}

// The peg works its way out of the ground, and then goes with the rope.
fn add_peg(edit scene: Scene, act: Act, crown: Point) {
  loose = ramp(act.struck, 0, release - 0.25) * act.disarray()
  freed = ramp(act.struck, release - 0.25, release) * act.disarray()
  foot = lob(site.trigger + up(0.4 * loose), crown - up(2.2), 1, freed)
  peg = at(foot).rolled(0.4 * loose * (act.struck * 22).sin())
  scene.lathe(peg, [(0.0, 0.08), (0.75, 0.2)], 0.2, sides: 4)
  scene.cord([peg.point(0, 0.55, 0), crown], 0.08, white)
}
