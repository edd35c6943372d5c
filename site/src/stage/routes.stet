// A runner that's free runs along its route to the trigger, or to a sentry, and goes home again.
import math { pi, tau }
import ../solid/geometry { Point, at, heading, up }
import ../solid/scene { Scene }
import ../story/cast { Runner }
import ../story/gag { Gag }
import ./motion { during, ease, lob, progress, ramp }
import ./rigs/rigs
import ./runners { Outing, home_of, homecoming, strike, wake_parts }
import ./sentries

// `away` is the seconds since it bolted.
pub fn outing_of(runner: Runner, gag: Gag, away: F64) -> Outing {
  part = part_run(gag, away)
  here = route(runner, gag, part)
  course = heading(here, route(runner, gag, part + 0.01))
  swerve = ((course + pi / 2).floor_mod(tau) - pi) * during(away, 0, homecoming)
  wake = wake_parts.map(passed => route(runner, gag, passed))
  Outing { place: at(here).turned(pi / 2 + swerve), away, part, wake }
}

pub fn charge_at(runner: Runner, gag: Gag, time: Int) -> Point {
  route(runner, gag, progress(time, gag.bolted(), gag.arrived())) + up(0.7)
}

// It shows through anything, and through a sentry too as he stops it. It has a tether only while a
// stake is being called off.
pub fn cast(edit scene: Scene, take body: Scene, take tether: Scene, gag: Gag, time: Int) {
  scene.cast(body, is_starring: sentries.is_stopping(gag, time))
  scene.cast(tether)
}

// Goes from 0 at home to 1 at the trigger or the sentry, and back. It bounces off a sentry.
fn part_run(gag: Gag, away: F64) -> F64 {
  bounce = if gag.help.has_sentry { 0.2 } else { 0.0 }
  ramp(away, 0, strike)
    - bounce * ramp(away, strike, strike + 0.3)
    - (1 - bounce) * ease(away, strike, homecoming)
}

// A runner stops when its front touches the trigger, or the sentry.
pub fn route(runner: Runner, gag: Gag, part: F64) -> Point {
  home = home_of(runner)
  site = rigs.site_of(gag.rig)
  if runner == :bucket {
    landing = if gag.help.has_sentry {
      sentries.barrier(gag.rig, home, 0.8) + up(0.7)
    } else {
      site.trigger + up(0.2)
    }

    return lob(home, landing, 3.2, part)
  }

  stop = if gag.help.has_sentry {
    sentries.barrier(gag.rig, site.approach, if runner == :goat { 1.5 } else { 0.95 })
  } else {
    site.trigger + (site.approach - site.trigger).normalize_or_zero() * 0.75
  }

  home.mix(site.approach, part).mix(site.approach.mix(stop, part), part)
}
