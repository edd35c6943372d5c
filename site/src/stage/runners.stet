// The goat, the barrel and the bucket, which carry an accident across Tuesday to a rig's trigger.
import math { pi, tau }
import ../solid/geometry { Place, Point, at, heading, point, up }
import ../solid/scene { Scene }
import ../story/cast { Runner }
import ../story/frame { Frame }
import ../story/gag { Gag, errand_time, run_time }
import ../story/reel { Reel }
import ./debris
import ./effects
import ./motion { during, ease, fall, lob, ramp }
import ./rigs/rigs
import ./runner_models
import ./scenery { on_tuesday }
import ./sentries
import ./stakes

// The seconds after it bolts at which a runner strikes, and is home again.
pub const strike = F64(run_time) / 1000
pub const homecoming = F64(errand_time) / 1000

pub table home_of(runner: Runner) -> Point {
  :goat   => on_tuesday(-0.9, 0, -1.5)
  :barrel => on_tuesday(-0.8, 0, 0.5)
  :bucket => on_tuesday(-5.9, 0, -1.6)
}

// The gag that a runner is away on, if any.
pub fn errand(frame: Frame, runner: Runner) -> Gag? {
  claim match result {
    some(gag) => frame.gags.has(gag)
      and gag.cause.runner == runner
      and 0 <= frame.time - gag.bolted() < errand_time
    none => every gag in frame.gags {
      gag.cause.runner != runner or not (0 <= frame.time - gag.bolted() < errand_time)
    }
  }

  frame.gags.last_where(
    gag => gag.cause.runner == runner and gag.bolted() <= frame.time < gag.bolted() + errand_time
  )
}

// A runner is at home for what sets it off, and then runs that errand to its end.
pub proof fn runs_its_errand(reel: Reel, gag: Gag, runner: Runner, time: Size) {
  require reel.gags.has(gag) and gag.cause.runner == runner
  claim if gag.bolted() - 250 <= time < gag.bolted() { errand(reel.frame(time), runner) is none }

  claim if gag.bolted() <= time < gag.bolted() + errand_time {
    errand(reel.frame(time), runner) == gag
  }

  errands_are_apart(reel, gag)
}

proof fn errands_are_apart(reel: Reel, gag: Gag) {
  require reel.gags.has(gag) and gag.cause.runner is not none
  claim every other in reel.gags {
    if other != gag and other.cause.runner is not none {
      other.bolted() + errand_time + 250 <= gag.bolted()
        or gag.bolted() + errand_time + 250 <= other.bolted()
    }
  }
}

// Goes from 0 at home to 1 at the trigger or the sentry, and back. It bounces off a sentry.
fn progress(gag: Gag, away: F64) -> F64 {
  bounce = if gag.help.has_sentry { 0.2 } else { 0.0 }
  ramp(away, 0, strike)
    - bounce * ramp(away, strike, strike + 0.3)
    - (1 - bounce) * ease(away, strike, homecoming)
}

// A runner stops when its front touches the trigger, or the sentry.
pub fn route(runner: Runner, gag: Gag, part: F64) -> Point {
  home = home_of(runner)
  site = rigs.site_of(gag.rig)
  if runner == :bucket {
    landing = if gag.help.has_sentry {
      sentries.barrier(gag.rig, home, 0.8) + up(0.7)
    } else {
      site.trigger + up(0.2)
    }

    return lob(home, landing, 3.2, part)
  }

  stop = if gag.help.has_sentry {
    sentries.barrier(gag.rig, site.approach, if runner == :goat { 1.5 } else { 0.95 })
  } else {
    site.trigger + (site.approach - site.trigger).normalize_or_zero() * 0.75
  }

  home.mix(site.approach, part).mix(site.approach.mix(stop, part), part)
}

// Where a runner is, how many seconds it has been running free and how far it has got, or else how
// long it has been straining at its rope.
pub data Outing { place: Place, away: F64 = 0.0, part: F64 = 0.0, strained: F64 = 0.0 }

fn outing_of(frame: Frame, runner: Runner) -> Outing {
  home = home_of(runner)
  gag = errand(frame, runner) else return Outing { place: at(home).turned(pi / 2) }

  away = frame.since(gag.bolted())
  if gag.help.has_stake {
    return Outing { place: stakes.pratfall(runner, home, away), strained: away }
  }

  part = progress(gag, away)
  here = route(runner, gag, part)
  course = heading(here, route(runner, gag, part + 0.01))
  swerve = ((course + pi / 2).floor_mod(tau) - pi) * during(away, 0, homecoming)
  Outing { place: at(here).turned(pi / 2 + swerve), away, part }
}

pub fn position_of(frame: Frame, runner: Runner) -> Point { outing_of(frame, runner).place.origin }

// Where whatever is making for a gag's trigger has got to, from the bolt until it arrives.
pub fn charge_at(frame: Frame, gag: Gag, time: Int) -> Point {
  runner = gag.cause.runner else return debris.toss_of(frame, frame.gags[gag.number - 2]).at(time)
  if not gag.help.has_stake {
    route(runner, gag, motion.progress(time, gag.bolted(), gag.arrived())) + up(0.7)
  } else if time < gag.loosed() {
    home_of(runner) + up(0.7)
  } else {
    stakes.toss_of(runner, gag).at(time)
  }
}

pub fn add_runners(edit scene: Scene, frame: Frame) {
  for runner in Runner.all { add_runner(edit scene, frame, runner) }
  add_wake(edit scene, frame, :goat)
  add_wake(edit scene, frame, :barrel)
  for gag in frame.gags {
    effects.add_knock(
      edit scene,
      rigs.site_of(gag.rig).trigger + up(0.7),
      frame.since(gag.struck()),
    )
  }
}

// A runner, with its stake and its rope if it has them.
pub fn add_runner(edit scene: Scene, frame: Frame, runner: Runner) {
  var actor = Scene {}, outing = outing_of(frame, runner)
  if runner == :goat { outing.place = outing.place.moved(0, dodge(frame), 0) }
  runner_models.add(edit actor, runner, outing, frame.since(0))
  stakes.add_daze(edit actor, outing.place, outing.strained)
  var tether = Scene {}
  stakes.add_tether(edit tether, frame, runner, outing.place)

  gag = frame.gags.last_where(
    one => one.cause.runner == runner and one.sparked < frame.time <= one.arrived()
  )

  // A flying stake shows through its runner, which mustn't hide what the stake hits either.
  if gag is some(tied) and tied.help.has_stake {
    scene.cast(actor, is_featured: frame.time < tied.loosed() + 900)
    scene.cast(tether, is_starring: tied.loosed() <= frame.time)
  } else {
    is_stopped = gag is some(free) and sentries.is_stopping(free, frame.time)
    scene.cast(actor, is_featured: gag is not none, is_starring: is_stopped)
    scene.cast(tether, is_featured: gag is not none)
  }
}

// Dust along the way that a runner came, which helps the eye to follow it.
fn add_wake(edit scene: Scene, frame: Frame, runner: Runner) {
  gag = errand(frame, runner) else return
  for step in 0..6 {
    part = F64(step) / 6

    // One that's tied kicks it all up on the spot.
    spot = if gag.help.has_stake {
      stakes.pratfall(runner, route(runner, gag, 0), strike * part).origin * point(1, 0, 1)
    } else {
      route(runner, gag, part)
    }

    effects.add_dust(edit scene, spot, frame.since(gag.bolted()) - strike * part, 0.5)
  }
}

// How high the goat jumps to let the barrel roll under it.
fn dodge(frame: Frame) -> F64 {
  home = home_of(:goat)
  1.5 * (1 - fall((outing_of(frame, :barrel).place.origin - home).length(), 0.4, 1.9))
}
