// Two aldermen sit on their hands at one end of a bench, with the prop at the other. Only a loose
// leg holds their end up.
import math { pi }
import ../../solid/geometry { Place, Point, at }
import ../../solid/scene { Scene }
import ../figure { Pose, add_figure, hip_height }
import ../motion { during, fall, hop, ramp, wobble }
import ../scenery { on_tuesday }
import ./act { Act, Site, release }

const pivot = on_tuesday(3.1, 1.0, 4.8)

pub const site = Site {
  trigger: on_tuesday(0.4, 0, 4.8),
  approach: on_tuesday(2.2, 0, 0.6),
  hatch: on_tuesday(3.6, 0, 2.8),
  post: on_tuesday(5.5, 0, 2.4),
  dock: on_tuesday(5.3, 0, 3.4),
  keeper: :baker,
  sentry: on_tuesday(-0.15, 0, 3.7),
  sentry_exit: on_tuesday(1.1, 0, 2.3),
}

fn plank(act: Act) -> Place {
  creak = 0.03 * wobble(act.struck, 0, 1.3, 9)
  at(pivot).rolled(creak + 0.34 * fall(act.struck, release - 0.2, release) * act.disarray())
}

pub fn cradle(act: Act) -> Point { plank(act).point(2.2, 0.12, 0) }

// The hat of the alderman at the end.
pub fn debris(act: Act) -> Point { plank(act).point(-2.2, 1.6, 0) }

pub fn add(edit scene: Scene, act: Act) {
  for part in 0..6 {
    scene.block(plank(act).moved(F64(part) - 2.5, 0, 0), 1, 0.12, 0.8, 0.55)
  }

  scene.lathe(at(pivot), [(-1.0, 0.6), (0.0, 0.12)], 0.35, sides: 4)

  knocked = ramp(act.struck, 0, 0.5) * act.disarray()
  leg = at(site.trigger)
    .moved(0.3 * knocked, 0.5 - 0.38 * knocked + hop(knocked, 0, 1), 1.9 * knocked)
  scene.block(leg.rolled(2.5 * pi * knocked).moved(0, -0.5, 0), 0.24, 1, 0.24, 0.3)

  add_alderman(edit scene, act, -2.2, true)
  add_alderman(edit scene, act, -1.1, false)
}

fn add_alderman(edit scene: Scene, act: Act, x: F64, loses_hat: Bool) {
  // They have time to look at each other before gravity notices.
  look = during(act.struck, 0.4, release - 0.2) * (if loses_hat { 1.0 } else { -1.0 })
  ignore_prop = -0.7 * during(act.found, 2.6, 100) * (1 - ramp(act.struck, 0, 0.2))
  spill = ramp(act.struck, release, release + 0.3) * act.disarray()
  pose = Pose {
    sit: 1.1 + spill * 0.6,
    stride: 0.4 * spill * (act.struck * 16).sin(),
    spread: 1.6 * spill - 0.25,
    glance: look + ignore_prop,
    hat_lift: if loses_hat and spill > 0 { none } else { 0.0 },
    is_shouting: spill > 0,
  }

  seat = at(plank(act).point(x, 0.2, 0.1)).tipped(-1.2 * spill)
  add_figure(edit scene, seat.moved(0, -hip_height, 0), :alderman, pose)
}
