// Each rig has a keeper, who is appalled to find a prop, and hurries it out of harm's way.
import ../solid/geometry { Place, Point, at, heading, point, up }
import ../solid/scene { Scene, black, panel, ring }
import ../story/cast { Rig }
import ./figure { Pose, add_figure }
import ./motion { during, ease, hop, lob, mix, ramp }
import ./rigs/act { Act, Site, release }
import ./rigs/rigs

// The seconds after a prop is found at which it's picked up, is overhead, is let go, is on a
// doorstep, and is in.
const seized = 1.0
const lifted = 1.4
const heaved = 2.3
const dropped = 2.6
const placed = 2.8

// A prop is held this high, well clear of the keeper's hat.
fn reach(site: Site) -> F64 { figure.height_in(site.keeper.hat) + 0.25 }

// A lob that's steep at its lower end, so that it goes round the keeper's head.
fn hoist(low: Point, high: Point, part: F64) -> Point {
  across = low.mix(high, part.powi(3))
  point(across.x, lob(low, high, 1, part).y, across.z)
}

fn position(site: Site, act: Act) -> Point {
  site.post.mix(site.dock, ease(act.found, lifted, heaved) - ease(act.found, 3.1, 3.8))
}

// Whether the prop is in the rig.
pub fn is_loaded(act: Act) -> Bool { act.found >= placed and act.struck < release }

// Where a prop is, from when it's found until it's thrown.
pub fn prop_place(rig: Rig, act: Act) -> Place {
  site = rigs.site_of(rig)
  overhead = position(site, act) + up(reach(site))
  if act.found < seized {
    at(site.hatch + up(1.2 * hop(act.found, 0, 0.6))).scaled(0.05 + 0.95 * ramp(act.found, 0, 0.25))
  } else if act.found < heaved {
    at(hoist(site.hatch, overhead, ramp(act.found, seized, lifted)))
      .rolled(0.2 * (act.found * 11).sin() * during(act.found, lifted, heaved))
  } else if site.doorstep is some(doorstep) {
    drop = hoist(doorstep, overhead, 1 - ramp(act.found, heaved, dropped))
    at(drop.mix(rigs.cradle_of(rig, act), ramp(act.found, dropped, placed)))
  } else {
    at(hoist(rigs.cradle_of(rig, act), overhead, 1 - ramp(act.found, heaved, placed)))
  }
}

pub fn add_keeper(edit scene: Scene, rig: Rig, act: Act, seconds: F64) {
  site = rigs.site_of(rig)
  add_trapdoor(edit scene, site.hatch, during(act.found, 0, 0.6))

  fright = hop(act.found, 0.2, 0.7) + hop(act.struck, release, release + 0.5)
  turn = heading(site.post, site.hatch) * during(act.found, 0, lifted)
    - 0.9 * during(act.struck, release, 3.8)
  place = at(position(site, act) + up(0.7 * fright)).turned(turn)
  add_figure(edit scene, place, site.keeper, pose(site, act, seconds + F64(Int(rig))))
}

fn pose(site: Site, act: Act, seconds: F64) -> Pose {
  stride = figure.walking(seconds * 1.5).stride
  if 0.2 < act.found < seized or 0.2 < act.struck < 3.4 { return figure.flailing(seconds) }
  if seized <= act.found < placed {
    // Their arms stretch to hold it.
    arm_length = mix(
      Pose {}.arm_length,
      reach(site) - figure.shoulder_height,
      during(act.found, seized, heaved + 0.3),
    )
    return Pose { stride, left_arm: 3.1, right_arm: 3.1, spread: -0.2, arm_length }
  }

  if placed <= act.found < 3.8 {
    // They dust off their hands.
    return Pose { stride, left_arm: 1.3 + stride, right_arm: 1.3 - stride, spread: -0.6 }
  }

  // Their hands are behind their back, where they can't throw anything.
  Pose {
    left_arm: -0.6,
    right_arm: -0.6,
    spread: -0.3,
    lean: -0.08,
    glance: 0.5 * (seconds * 0.8).sin(),
  }
}

fn add_trapdoor(edit scene: Scene, hatch: Point, open: F64) {
  scene.lay(:face(ring(at(hatch), 0.85, 4), if open > 0 { black } else { 0.68 }))
  if open > 0 {
    scene.sheet(panel(at(hatch).moved(0, 0, -0.6).tipped(1.57 - 1.9 * open), 1.2, 1.2), 0.68)
  }
}
