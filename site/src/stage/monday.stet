// Monday's people, who stroll about until something lands on them.
import math { tau }
import ../solid/geometry { Place, Point, at, heading, point, up }
import ../solid/scene { Scene }
import ../story/cast { Citizen }
import ../story/frame { Frame, crawl_time, dazed_time, pinned_time }
import ../story/gag { Gag }
import ./effects
import ./figure { Costume, Pose, add_figure }
import ./motion { ease, hop, mix, progress, wobble }
import ./props { Wreck }
import ./scenery

// Each citizen walks round an oval of their own, and takes `lap` seconds over it.
data Round { x: F64, z: F64, across: F64, along: F64, lap: F64 }

table round_of(citizen: Citizen) -> Round {
  :mayor     => Round { x: 4.6, z: 0.2, across: 0.45, along: 1.5, lap: 13 }
  :vicar     => Round { x: 1.9, z: -2.7, across: 1.2, along: 0.8, lap: -13 }
  :duchess   => Round { x: 1.8, z: 3.0, across: 1.2, along: 1.1, lap: 15 }
  :baker     => Round { x: -3.7, z: 1.0, across: 1.1, along: 0.9, lap: -12 }
  :constable => Round { x: -0.1, z: -0.3, across: 1.6, along: 0.8, lap: 16 }
  :sailor    => Round { x: -1.6, z: 3.8, across: 1.2, along: 0.8, lap: -11 }
}

table costume_of(citizen: Citizen) -> Costume {
  :mayor     => :monday_mayor
  :vicar     => :vicar
  :duchess   => :duchess
  :baker     => :baker
  :constable => :constable
  :sailor    => :sailor
}

fn spot_after(citizen: Citizen, strolled: Int) -> Point {
  round = round_of(citizen)
  angle = tau * F64(strolled) / 1000 / round.lap + F64(Int(citizen))
  scenery.monday
    + point(round.x + round.across * angle.sin(), 0, round.z + round.along * angle.cos())
}

// Where a gag's prop lands.
pub fn spot_of(gag: Gag) -> Point { spot_after(gag.victim, gag.strolled) }

pub fn position_of(frame: Frame, citizen: Citizen) -> Point {
  spot_after(citizen, frame.strolled(citizen))
}

pub fn is_flat(frame: Frame, citizen: Citizen) -> Bool {
  var flat_until = 0
  for hit in frame.gags {
    // Someone who's already flat stays down for a prop that's still falling.
    if hit.victim == citizen and (hit.landed() <= frame.time or hit.ordered < flat_until) {
      flat_until = risen(hit)
    }
  }

  frame.time < flat_until
}

fn risen(hit: Gag) -> Int { hit.ordered + pinned_time + crawl_time }

// How far off the lawn someone's feet are. People jump when a prop lands, and clamber over wrecks.
pub fn footing(frame: Frame, wrecks: [Wreck], here: Point) -> F64 {
  var highest = 0.0
  for i, gag in frame.gags {
    if not (gag.landed() <= frame.time < gag.cleared()) { continue }

    age = frame.since(gag.landed())
    solidity = ease(age, 0, 0.3) - ease(frame.since(gag.settled()), 0.4, 0.9)
    wreck = wrecks[i]
    climb = solidity * (1 - ease((here - wreck.position).xz().length(), 0.7, 1.25))
    height = props.height_of(gag.prop)
    top = wreck.position.y + 0.9 * height * wreck.squeeze
    highest = max(highest, max(top * climb, 0.5 * height * hop(age, 0, 0.4)))
  }

  highest
}

pub fn add_citizen(edit scene: Scene, frame: Frame, wrecks: [Wreck], citizen: Citizen) {
  here = position_of(frame, citizen)
  ahead = spot_after(citizen, frame.strolled(citizen) + 100)

  // Someone who's on a heap that dodges is back on the lawn in time to be hit.
  dropped = if frame.latest_hit(citizen) is some(hit) and frame.time < hit.landed() {
    progress(frame.time, hit.ordered, hit.landed())
  } else {
    0.0
  }

  // The Mayor never takes his eyes off Tuesday.
  place = at(here + up(footing(frame, wrecks, here) * (1 - dropped)))
    .turned(if citizen == :mayor { 0.8 } else { heading(here, ahead) })
  costume = costume_of(citizen)
  seconds = frame.since(0) + F64(Int(citizen))

  if is_flat(frame, citizen) {
    add_pancake(edit scene, here, costume, F64(frame.strolled(citizen)) / 1000)
  } else if frame.latest_hit(citizen) is some(hit) and frame.time < risen(hit) + dazed_time {
    if frame.time < hit.landed() {
      add_figure(edit scene, place, costume, figure.flailing(seconds))
    } else {
      add_dazed(edit scene, place, costume, frame.since(risen(hit)))
    }
  } else if citizen == :mayor {
    add_figure(edit scene, place, costume, Pose {
      ..figure.fuming(seconds),
      stride: figure.walking(seconds).stride,
    })

    figure.add_steam(edit scene, place, seconds)
  } else {
    add_figure(
      edit scene,
      place.rolled(0.06 * (seconds * 9).sin()),
      costume,
      figure.walking(seconds),
    )
  }
}

// Someone pressed into the lawn, whose limbs paddle as they slide along.
fn add_pancake(edit scene: Scene, here: Point, costume: Costume, paddled: F64) {
  on_back = at(here).stretched(1.5, 0.05, 1.35).moved(0, 1, 0.9).tipped(-tau / 4)
  var flat = Scene {}
  add_figure(edit flat, on_back, costume, Pose {
    spread: 1.2 + 0.4 * (paddled * 6).sin(),
    is_shouting: true,
  })

  scene.ground.append(flat.pieces)
}

fn add_dazed(edit scene: Scene, place: Place, costume: Costume, seconds: F64) {
  height = mix(0.1, 1, ease(seconds, 0, 0.12)) + 0.5 * wobble(seconds, 0, 0.8, 4)
  width = 1 / max(height, 0.4).sqrt()
  reeling = place.rolled(0.3 * wobble(seconds, 0, 1.5, 4)).stretched(width, height, width)
  add_figure(edit scene, reeling, costume, Pose { spread: 0.4 })
  effects.add_daze(edit scene, place.origin + up(2.7), seconds)
}
