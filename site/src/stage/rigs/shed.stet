// The prop is locked in a shed, where it stands on a loose plank. The plank's other end sticks out
// under a workman's ladder.
import math { pi }
import ../../solid/geometry { Place, Point, at, up }
import ../../solid/scene { Scene, black, panel, white }
import ../figure { Pose, add_figure }
import ../motion { during, ease, fall, hop, lob, ramp, wobble }
import ../scenery { on_tuesday }
import ./act { Act, Site, ready, release }

const floor = at(on_tuesday(1.7, 0, -4.5))
const pivot = on_tuesday(-0.3, 0.45, -4.5)
const width = 2.6
const height = 2.3
const depth = 1.8

pub const site = Site {
  trigger: on_tuesday(-3.9, 0, -3.8),
  approach: on_tuesday(1.2, 0, -2.2),
  hatch: on_tuesday(1.9, 0, -1.5),
  post: on_tuesday(3.7, 0, -2.3),
  dock: on_tuesday(1.9, 0, -1.2),
  doorstep: on_tuesday(1.7, 0.25, -2.6),
  keeper: :clerk,
  sentry: on_tuesday(-3.2, 0, -3.1),
  sentry_exit: on_tuesday(-4.3, 0, -2.5),
}

fn plank(act: Act) -> Place {
  at(pivot).rolled(-0.16 + 0.33 * ramp(act.struck, release - 0.1, release) * act.disarray())
}

fn ladder(act: Act) -> Place {
  teeter = 0.22 * (act.struck * 9).sin() * during(act.struck, 0, 1.2)
  at(site.trigger)
    .moved(0, 0, -0.4)
    .rolled(teeter + 1.3 * fall(act.struck, 1, release) * act.disarray())
}

// How far the workman has got from the top of the ladder to the end of the plank.
fn tumble(act: Act) -> F64 { ramp(act.struck, 0.9, release - 0.1) * act.disarray() }

fn workman(act: Act) -> Point {
  lob(ladder(act).point(0, 2.3, 0), plank(act).point(-2.2, -0.2, 0), 1.5, tumble(act))
}

pub fn cradle(act: Act) -> Point { plank(act).point(2.0, 0.1, 0) }

// The workman's paint pot.
pub fn debris(act: Act) -> Point { at(workman(act)).point(-0.7, 0.5, 0.2) }

pub fn add(edit scene: Scene, act: Act) {
  for part in 0..4 {
    scene.block(plank(act).moved(1.3 * F64(part) - 1.95, 0, 0), 1.3, 0.1, 0.7, 0.5)
  }

  scene.lathe(at(pivot - up(0.22)).tipped(pi / 2), [(-0.5, 0.25), (0.5, 0.25)], 0.3)
  add_ladder(edit scene, ladder(act))
  add_workman(edit scene, act)
}

// The building fades by half while the rig goes off, or a black piano wouldn't stand out from it.
pub fn add_building(edit scene: Scene, act: Act) {
  var building = Scene {}
  add_walls_and_roof(edit building, act)
  for edit piece in building.pieces {
    piece.opacity = 1 - 0.5 * during(act.struck, 0, release + 0.3)
  }

  scene.join(building)
}

fn add_walls_and_roof(edit scene: Scene, act: Act) {
  burst = ramp(act.struck, release - 0.05, release + 0.3) * act.disarray()
  add_wall(edit scene, floor.turned(pi).moved(0, 0, depth / 2).tipped(1.5 * burst), width)
  for side in [-1.0, 1.0] {
    add_wall(
      edit scene,
      floor.turned(side * pi / 2).moved(0, 0, width / 2).tipped(1.3 * burst),
      depth,
    )
  }

  add_door(edit scene, floor.moved(0, 0, depth / 2).tipped(1.5 * burst), act)

  // The roof stays in the air just long enough for the walls to be stood up under it.
  aloft = ramp(act.struck, release - 0.05, ready - 0.1)
  roof = floor.moved(0, height + 4.5 * hop(aloft, 0, 1).pow(0.45), 0).turned(4 * pi * aloft)
  scenery.add_roof(edit scene, roof, width + 0.4, depth + 0.2)
}

fn add_wall(edit scene: Scene, foot: Place, length: F64) {
  scene.sheet(panel(foot, length, height), 0.62)
  for board in 1..5 {
    x = length * (F64(board) / 5 - 0.5)
    scene.decorate(:cord([foot.point(x, 0, 0), foot.point(x, height, 0)], 0.025, 0.3))
  }
}

// The door is barred, so that everyone can see that the prop is still inside.
fn add_door(edit scene: Scene, sill: Place, act: Act) {
  open = ease(act.found, 0.9, 1.4) - fall(act.found, 2.8, 3.1)
  for side in [-1.0, 1.0] {
    leaf =
      sill.moved(side * width / 2, 0, 0).turned(side * 2.1 * open).moved(-side * width / 4, 0, 0)
    outline = panel(leaf, width / 2, height)
    scene.cord(outline + [outline[0]], 0.09, 0.85)
    for x in [-0.22, 0.22] {
      scene.decorate(:cord([leaf.point(x, 0, 0), leaf.point(x, height, 0)], 0.05, 0.85))
    }
  }

  if act.found > 3.1 and act.struck < release {
    lock = sill.moved(0, 1.45, 0.15).rolled(wobble(act.found, 3.1, 4.4, 5))
    scene.block(lock.moved(0, -0.75, 0), 0.6, 0.5, 0.15, white)
    scene.decorate(
      :cord(
        panel(lock.moved(0, -0.25, 0), 0.34, 0.3)[1..] + [lock.point(-0.17, -0.25, 0)],
        0.09,
        black,
      )
    )
    scene.decorate(:dot(lock.point(0, -0.5, 0.08), 0.08, black))
  }
}

fn add_ladder(edit scene: Scene, foot: Place) {
  for z in [-0.5, 0.5] {
    scene.cord(
      [
        foot.point(-0.45, 0, z),
        foot.point(-0.3, 2.3, 0),
        foot.point(0.3, 2.3, 0),
        foot.point(0.45, 0, z),
      ],
      0.09,
      0.22,
    )
    for rung in [0.2, 0.45, 0.7] {
      step = foot.moved(0, 2.3 * rung, z * (1 - rung))
      scene.decorate(:cord([step.point(-0.36, 0, 0), step.point(0.36, 0, 0)], 0.07, 0.22))
    }
  }
}

fn add_workman(edit scene: Scene, act: Act) {
  pose = if act.struck > 0 and act.disarray() > 0 {
    Pose { ..figure.flailing(act.struck), sit: 1.4 * tumble(act) }
  } else {
    Pose { left_arm: 2.2, glance: 0.4 }
  }

  add_figure(edit scene, at(workman(act)), :workman, pose)
}
