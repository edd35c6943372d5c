// A light follows each accident from cause to effect, so that the eye knows where to look.
import ../solid/geometry { Point, up }
import ../story/frame { Frame }
import ./charges
import ./debris
import ./journey
import ./motion { ease, progress }
import ./rigs/rigs
import ./sparks

// `strength` goes from 0 to 1. A second, smaller light stays with a prop that's in the air.
pub data Limelight { center: Point, strength: F64, second: Pool? }
pub data Pool { center: Point, radius: F64 }

// The light aims at the average of these moments round the present, so that it never jumps.
const glances = 16
const glance_gap = 30

pub fn limelight_in(frame: Frame) -> Limelight? {
  var total = up(0), found = 0
  for glance in 0..glances {
    if action_at(frame, frame.time + (glance - glances / 2) * glance_gap) is some(center) {
      total = total + center
      found += 1
    }
  }

  if found == 0 { return none }
  Limelight {
    center: total / F64(found),
    strength: F64(found) / F64(glances),
    second: pool_on_prop(frame),
  }
}

fn pool_on_prop(frame: Frame) -> Pool? {
  gag = try frame.gags.last_where(other => other.thrown() <= frame.time < other.settled() + 300)
  Pool {
    center: journey.arc_of(gag).at(progress(frame.time, gag.thrown(), gag.settled())),
    radius: 1.9
      * (ease(frame.since(gag.thrown()), 0, 0.2) - ease(frame.since(gag.settled()), 0.1, 0.3)),
  }
}

fn action_at(frame: Frame, time: Int) -> Point? {
  gag = try frame.gags.last_where(other => other.sparked <= time < other.settled())
  arc = journey.arc_of(gag)
  if time >= gag.thrown() { return arc.at(progress(time, gag.thrown(), gag.settled())) }
  if time >= gag.struck() {
    return (rigs.site_of(gag.rig).trigger + up(1)).mix(
      arc.from,
      progress(time, gag.struck(), gag.thrown()).powi(2),
    )
  }

  if time >= gag.arrived() {
    site = rigs.site_of(gag.rig)
    return site.sentry.mix(site.trigger, progress(time, gag.arrived(), gag.struck()).powi(2))
      + up(1)
  }

  if time >= gag.bolted() { return charges.charge_at(frame, gag, time) }

  sparks.center_of(gag.cause.spark) else debris.toss_into(frame, gag).at(time)
}
