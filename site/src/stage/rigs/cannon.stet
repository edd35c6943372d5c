// The prop is hidden in the town's cannon. A lantern hangs over a trail of spilled powder.
import math { pi }
import ../../solid/geometry { Place, Point, at, up }
import ../../solid/scene { Scene, black, white }
import ../effects
import ../motion { hop, lob, ramp, wobble }
import ../scenery { on_tuesday }
import ./act { Act, Site, release }

const axle = on_tuesday(-3.9, 0.6, 4.9)

const powder = [
  on_tuesday(-0.5, 0, 6.8), on_tuesday(-1.9, 0, 6.9), on_tuesday(-2.5, 0, 5.8),
  on_tuesday(-3.3, 0, 4.9),
]

pub const site = Site {
  trigger: on_tuesday(-1.6, 0, 5.5),
  approach: on_tuesday(1.4, 0, 1.2),
  hatch: on_tuesday(-5.5, 0, 2.3),
  post: on_tuesday(-6.7, 0, 3.2),
  dock: on_tuesday(-5.5, 0, 3.6),
  keeper: :constable,
  sentry: on_tuesday(-2.4, 0, 3.8),
  sentry_exit: on_tuesday(-3.5, 0, 2.6),
}

fn carriage(act: Act) -> Place {
  at(axle).moved(
    0.7 * ramp(act.struck, release, release + 0.15) * act.disarray(),
    0.4 * hop(act.struck, release, release + 0.4),
    0,
  )
}

fn barrel(act: Act) -> Place { carriage(act).rolled(0.65) }

pub fn cradle(act: Act) -> Point { barrel(act).point(0, 1.6, 0) }

// The near wheel.
pub fn debris(act: Act) -> Point { carriage(act).point(0, 0, 0.62) }

pub fn add(edit scene: Scene, act: Act) {
  swell = 1 + 0.35 * hop(act.struck, release - 0.3, release + 0.05)
  profile = [(-0.65, 0.25), (-0.35, 0.56), (1.55, 0.42)]
  scene.lathe(barrel(act).stretched(swell, 1, swell), profile, 0.24, sides: 8)
  add_wheel(edit scene, carriage(act).moved(0, 0, -0.62))
  scene.shadow(carriage(act).origin, 0.9)

  add_lamp(edit scene, act)
  scene.lay(:cord(powder, 0.14, black))
  if 0.6 < act.struck < release {
    burned = ramp(act.struck, 0.6, release - 0.2) * F64(powder.size - 1)
    stretch = burned.floor().to_int_clamped(0, powder.size - 2)
    flame = powder[stretch].mix(powder[stretch + 1], burned - F64(stretch))
    effects.add_star(edit scene, flame + up(0.25), 0.45, act.struck * 30)
  }

  effects.add_dust(edit scene, barrel(act).point(0, 1.8, 0), act.struck - release, 1.6)
}

pub fn add_wheel(edit scene: Scene, hub: Place) {
  scene.lathe(hub.tipped(pi / 2), [(-0.07, 0.62), (0.07, 0.62)], 0.75, sides: 10)
  for spoke in 0..3 {
    across = hub.rolled(pi * F64(spoke) / 3)
    scene.decorate(:cord([across.point(-0.52, 0, 0), across.point(0.52, 0, 0)], 0.07, 0.2))
  }
}

fn add_lamp(edit scene: Scene, act: Act) {
  post = at(site.trigger).rolled(0.3 * wobble(act.struck, 0, 1.4, 7))
  scene.cord([post.origin, post.point(0, 2.3, 0), post.point(0.55, 2.3, 0.3)], 0.12, 0.15)

  dropped = ramp(act.struck, 0, 0.6) * act.disarray()
  lantern = at(lob(at(site.trigger).point(0.55, 1.85, 0.3), powder[0] + up(0.2), 1, dropped))
    .rolled(4.5 * dropped)
  scene.dot(lantern.origin, 0.55, white, opacity: 0.35)
  scene.lathe(lantern, [(-0.25, 0.18), (0.2, 0.28)], 1.3, sides: 4)
  scene.lathe(lantern, [(0.2, 0.34), (0.42, 0.04)], 0.15, sides: 4)
}
