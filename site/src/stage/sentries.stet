// A sentry stops whatever comes for his trigger, has a moment of triumph, and falls on it himself.
import math { pi, tau }
import ../solid/geometry { Place, Point, at, heading, up }
import ../solid/scene { Scene, black, ring }
import ../story/cast { Rig }
import ../story/frame { Frame, leaving_time, not_yet }
import ../story/gag { Gag, delay_time }
import ../story/reel { Reel }
import ./charges
import ./effects
import ./figure { Pose, add_figure, hip_height }
import ./motion { during, ease, fall, hop, ramp, wobble }
import ./rigs/act { Site }
import ./rigs/rigs
import ./runners
import ./scenery { on_tuesday }

// The seconds after he stops something at which he totters, goes over, lands on the trigger, stirs,
// is on his feet, has his hat back, marches off, reaches a trapdoor, and is gone.
const totters = 0.4
const topples = 0.72
const lands = F64(delay_time) / 1000
const stirs = 1.7
const stands = 2.2
const hatted = 2.5
const marches = 3.0
const halts = 4.0
const gone = 4.6

// He springs up through a trapdoor in this many seconds, and if he's called off, it has shut over
// him after this many.
const posting_seconds = 0.15
const dropping_seconds = F64(leaving_time) / 1000

// The way to the cannon goes by the bench's sentry, who waits here until it's clear.
const refuge = on_tuesday(1.3, 0, 3.2)

// Where something that comes `from` somewhere is stopped, if that's `reach` in front of him.
pub fn barrier(rig: Rig, from: Point, reach: F64) -> Point {
  post = rigs.site_of(rig).sentry
  at(post).turned(heading(post, from)).point(0, 0, reach)
}

// The accident that a rig's sentry is caught up in, if any.
pub fn ordeal(frame: Frame, rig: Rig) -> Gag? {
  frame.gags.first_where(
    gag => gag.rig == rig and gag.help.has_sentry and gag.bolted() <= frame.time < gag.cleared()
  )
}

// However the accidents tangle, a sentry sees his own through.
pub proof fn sees_it_through(reel: Reel, gag: Gag, time: Size) {
  require reel.gags.has(gag) and gag.help.has_sentry and gag.bolted() <= time < gag.cleared()
  claim ordeal(reel.frame(time), gag.rig) == gag
}

// Whether a sentry is just then stopping something, which should show through him.
pub fn is_stopping(gag: Gag, time: Int) -> Bool {
  gag.help.has_sentry and gag.arrived() - 400 <= time <= gag.arrived()
}

pub fn add_sentry(edit scene: Scene, frame: Frame, rig: Rig) {
  site = rigs.site_of(rig)
  gag = ordeal(frame, rig)
  if gag is none and not frame.has(:sentry(rig)) { return }

  // His clock reads 0 as he stops something, and `not_yet` until it sets off.
  (clock, threat) = if gag is some(attack) {
    (frame.since(attack.arrived()), charges.charge_at(frame, attack, attack.arrived()))
  } else {
    (not_yet, site.sentry)
  }

  if clock >= gone { return }

  posted = frame.since_taken(:sentry(rig))
  called_off = frame.since_called_off(:sentry(rig))
  height = ramp(posted, -0.01, posting_seconds)
    + 0.2 * wobble(posted, posting_seconds, 0.6, 3)
    - 0.99 * fall(clock, gone - 0.25, gone)
    - 0.99 * fall(called_off, 0.1, dropping_seconds - 0.1)
  feet = site.sentry
    .mix(refuge, giving_way(frame, rig))
    .mix(site.sentry_exit, ramp(clock, marches, halts))
  add_hole(edit scene, feet, 1 - ramp(posted, posting_seconds, 0.4))
  add_hole(edit scene, feet, during(called_off, 0, dropping_seconds))
  add_hole(edit scene, site.sentry_exit, during(clock, halts, gone + 0.1))
  if called_off >= dropping_seconds - 0.1 { return }

  var actor = Scene {}
  place = place_of(site, feet, threat, clock).stretched(1, height, 1)
  is_walking = 0 < giving_way(frame, rig) < 1 or marches <= clock < halts
  seconds = frame.since(0) + F64(Int(rig))
  pose = if is_walking { figure.walking(seconds * 1.5) } else { pose_at(clock, seconds) }
  add_figure(edit actor, place, :sentry, pose)

  // His bearskin is left behind in the air, and comes down when he's under it again.
  if topples <= clock < hatted {
    aloft = at(site.sentry + up(2.06 + 1.6 * hop(clock, topples, hatted)))
    spun = aloft.turned(facing(site, threat, clock)).tipped(-tau * ease(clock, topples, hatted))
    figure.add_hat(edit actor, spun, :bearskin, figure.Costume.sentry.hat_tone)
  }

  scene.cast(actor, is_featured: -0.4 <= clock < stands)
  effects.add_knock(edit scene, threat.mix(site.sentry + up(threat.y), 0.5), clock)
  if lands + 0.35 < clock < stands {
    effects.add_daze(edit scene, place.point(0, 1.8, 0) + up(0.7), clock)
  }
}

// Goes from 0 at his post to 1 at the refuge.
fn giving_way(frame: Frame, rig: Rig) -> F64 {
  if rig != :bench { return 0 }

  passing = runners.errand(frame, :goat) else (runners.errand(frame, :barrel) else return 0)
  if passing.rig != :cannon or passing.help.has_stake { return 0 }

  ease(frame.since(passing.bolted()), 0, 0.5) - ease(frame.since(passing.arrived()), 1.6, 2.1)
}

fn add_hole(edit scene: Scene, center: Point, open: F64) {
  if open > 0 { scene.lay(:face(ring(at(center), 0.7 * open, 8), black)) }
}

// He faces the audience whenever he can, and so has to be spun round to fall on the trigger.
fn facing(site: Site, threat: Point, clock: F64) -> F64 {
  outward = heading(site.trigger, site.sentry)
  (audience, enemy) = (-0.3, heading(site.sentry, threat))
  audience
    + turn(audience, enemy) * during(clock, -1.2, 0.25)
    + turn(audience, outward) * ease(clock, totters, topples)
    + turn(outward, heading(site.sentry, site.sentry_exit)) * ease(clock, marches - 0.2, marches)
}

fn turn(from: F64, to: F64) -> F64 { (to - from + pi).floor_mod(tau) - pi }

// His feet fly out from under him, and he comes down on his back with his head on the trigger.
fn place_of(site: Site, feet: Point, threat: Point, clock: F64) -> Place {
  lying = site.trigger + (site.sentry - site.trigger).normalize_or_zero() * 1.5 + up(0.4)
  fallen = fall(clock, topples, lands) - ease(clock, stirs, stands)
  leap = 0.45 * hop(clock, 0.08, totters)
    + 0.55 * hop(clock, topples, lands)
    + 0.15 * hop(clock, lands, lands + 0.25)
    + 0.3 * hop(clock, stands - 0.3, stands)
  sway = hop(clock, totters, topples + 0.1)
  at((feet + up(hip_height)).mix(lying, fallen) + up(leap))
    .turned(facing(site, threat, clock))
    .tipped(-1.4 * fallen - 0.3 * sway)
    .rolled(0.3 * sway * (clock * 28).sin() + 0.2 * wobble(clock, stands, marches, 4))
    .moved(0, -hip_height, 0)
}

fn pose_at(clock: F64, seconds: F64) -> Pose {
  if clock < -0.8 {
    Pose { spread: -0.2, glance: 0.7 * (seconds * 1.3).sin() }
  } else if clock < 0.08 {
    // Halt!
    Pose { left_arm: 1.5, right_arm: 1.5, stride: 0.3, is_shouting: true }
  } else if clock < totters {
    Pose { left_arm: 3.0, right_arm: 3.0, spread: 0.35, lean: -0.2, is_shouting: true }
  } else if clock < topples {
    Pose { left_arm: clock * 30, right_arm: clock * 30 + pi, kick: 1.2, is_shouting: true }
  } else if clock < hatted {
    Pose {
      sit: 1.5 * hop(clock, topples, lands + 0.6),
      spread: 0.8 * (1 - ease(clock, stirs, stands)),
      hat_lift: none,
      is_shouting: clock < stirs,
    }
  } else {
    // He salutes, as if nothing had happened.
    Pose { right_arm: 2.7, spread: -0.2, lean: -0.1 }
  }
}
