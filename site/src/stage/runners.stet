// The goat, the barrel and the bucket, which carry an accident across Tuesday to a rig's trigger.
// This has what holds for any runner. routes.stet has one that's free, and stakes.stet one that's
// tied. Debris is no runner, and is in debris.stet.
import math { pi }
import ../solid/geometry { Place, Point, at }
import ../solid/scene { Scene }
import ../story/cast { Runner }
import ../story/frame { Frame }
import ../story/gag { Gag, errand_time, run_time }
import ../story/reel { Reel }
import ./effects
import ./motion { fall }
import ./routes
import ./runner_models
import ./scenery { on_tuesday }
import ./stakes

// The seconds after it bolts at which a runner strikes, and is home again.
pub const strike = F64(run_time) / 1000
pub const homecoming = F64(errand_time) / 1000

// A runner kicks up dust at these parts of the time that it takes to strike.
pub const wake_parts = List.filled_by(6, step => F64(step) / 6)

pub table home_of(runner: Runner) -> Point {
  :goat   => on_tuesday(-0.9, 0, -1.5)
  :barrel => on_tuesday(-0.8, 0, 0.5)
  :bucket => on_tuesday(-5.9, 0, -1.6)
}

// The gag that a runner is away on, if any.
pub fn errand(frame: Frame, runner: Runner) -> Gag? {
  claim match result {
    some(gag) => frame.gags.has(gag)
      and gag.cause.runner == runner
      and 0 <= frame.time - gag.bolted() < errand_time
    none => every gag in frame.gags {
      gag.cause.runner != runner or not (0 <= frame.time - gag.bolted() < errand_time)
    }
  }

  frame.gags.last_where(
    gag => gag.cause.runner == runner and gag.bolted() <= frame.time < gag.bolted() + errand_time
  )
}

// A runner is at home for what sets it off, and then runs that errand to its end.
pub proof fn runs_its_errand(reel: Reel, gag: Gag, runner: Runner, time: Size) {
  require reel.gags.has(gag) and gag.cause.runner == runner
  claim if gag.bolted() - 250 <= time < gag.bolted() { errand(reel.frame(time), runner) is none }

  claim if gag.bolted() <= time < gag.bolted() + errand_time {
    errand(reel.frame(time), runner) == gag
  }

  errands_are_apart(reel, gag)
}

proof fn errands_are_apart(reel: Reel, gag: Gag) {
  require reel.gags.has(gag) and gag.cause.runner is not none
  claim every other in reel.gags {
    if other != gag and other.cause.runner is not none {
      other.bolted() + errand_time + 250 <= gag.bolted()
        or gag.bolted() + errand_time + 250 <= other.bolted()
    }
  }
}

// What a runner is doing in one frame.
pub data Outing {
  place: Place,

  // If it's free, how many seconds it has been running and how far it has got.
  away: F64 = 0.0,
  part: F64 = 0.0,

  strained: F64 = 0.0,     // If it's tied, how long it has been straining at its rope.
  wake: List<Point> = [],  // Where it kicks up dust, at each of the `wake_parts`.
}

fn outing_of(frame: Frame, runner: Runner) -> Outing {
  gag = errand(frame, runner) else return Outing { place: at(home_of(runner)).turned(pi / 2) }
  away = frame.since(gag.bolted())
  if gag.help.has_stake {
    stakes.outing_of(runner, away)
  } else {
    routes.outing_of(runner, gag, away)
  }
}

pub fn position_of(frame: Frame, runner: Runner) -> Point { outing_of(frame, runner).place.origin }

pub fn add_runners(edit scene: Scene, frame: Frame) {
  for runner in Runner.all { add_runner(edit scene, frame, runner) }
  add_wake(edit scene, frame, :goat)
  add_wake(edit scene, frame, :barrel)
}

// A runner, with its stake and its rope if it has them.
pub fn add_runner(edit scene: Scene, frame: Frame, runner: Runner) {
  var outing = outing_of(frame, runner), body = Scene {}, tether = Scene {}
  if runner == :goat { outing.place = outing.place.moved(0, dodge(frame), 0) }
  runner_models.add(edit body, runner, outing, frame.since(0))
  stakes.add_daze(edit body, outing)
  stakes.add_tether(edit tether, frame, runner, outing.place)

  // It has a part in an accident from the spark until the charge arrives.
  accident = frame.gags.last_where(
    gag => gag.cause.runner == runner and gag.sparked < frame.time <= gag.arrived()
  )
  match accident {
    some(gag) if gag.help.has_stake => stakes.cast(edit scene, body, tether, gag, frame.time)
    some(gag) => routes.cast(edit scene, body, tether, gag, frame.time)
    none => {
      scene.join(body)
      scene.join(tether)
    }
  }
}

// Dust along the way that a runner came, which helps the eye to follow it.
fn add_wake(edit scene: Scene, frame: Frame, runner: Runner) {
  gag = errand(frame, runner) else return
  for i, spot in outing_of(frame, runner).wake {
    effects.add_dust(edit scene, spot, frame.since(gag.bolted()) - strike * wake_parts[i], 0.5)
  }
}

// How high the goat jumps to let the barrel roll under it.
fn dodge(frame: Frame) -> F64 {
  home = home_of(:goat)
  1.5 * (1 - fall((outing_of(frame, :barrel).place.origin - home).length(), 0.4, 1.9))
}
