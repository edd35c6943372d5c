// Each rig sheds something as it goes off. If another throw is owed by then, that's what starts the
// next accident. Otherwise it falls in the sea.
import math { tau }
import ../solid/geometry { Point, at, heading, point, up }
import ../solid/scene { Scene, black }
import ../story/frame { Frame }
import ../story/gag { Gag }
import ../story/reel { Reel }
import ./effects
import ./motion { lob }
import ./rigs/act { act_of }
import ./rigs/rigs
import ./runners
import ./scenery { sea_level, tuesday }
import ./sentries

const height = 3.6
pub const bounce_seconds = 0.7

// `rebound` is how far it bounces from what it hits.
pub data Toss {
  from: Point,
  to: Point,
  leaves: Int,
  arrives: Int,
  rebound: Point = point(-1, -0.6, 0.6),
}

// A toss that bounces back the way that it came.
pub fn repelled(from: Point, to: Point, leaves: Int, arrives: Int) -> Toss {
  rebound = at(up(0)).turned(heading(to, from)).point(0, 0.2 - to.y, 1.2)
  Toss { from, to, leaves, arrives, rebound }
}

// Where it is as `part` of its bounce goes from 0 to 1.
pub fn Toss.bouncing(self, part: F64) -> Point { lob(@to, @to + @rebound, 1.2, part) }

pub fn Toss.at(self, time: Int) -> Point {
  lob(@from, @to, height, F64(time - @leaves) / F64(@arrives - @leaves))
}

// The toss of what a gag's own rig sheds.
pub fn toss_of(frame: Frame, gag: Gag) -> Toss {
  from = rigs.debris_of(gag.rig, act_of(gag, gag.thrown()))
  leaves = gag.thrown()

  if gag.next_in(frame.gags) is some(next) and next.is_knock_on() {
    if next.cause.runner is some(runner) {
      return Toss { from, to: runners.home_of(runner) + up(1.1), leaves, arrives: next.bolted() }
    }

    if next.help.has_sentry {
      return repelled(from, sentries.barrier(next.rig, from, 0.6) + up(1.3), leaves, next.arrived())
    }

    return Toss {
      from,
      to: rigs.site_of(next.rig).trigger + up(0.6),
      leaves,
      arrives: next.arrived(),
    }
  }

  seaward = point(from.x - tuesday.x, 0, from.z * 2 + 3).normalize_or_zero()
  Toss { from, to: tuesday + seaward * 9.4 + up(sea_level), leaves, arrives: leaves + 1200 }
}

// The toss that sets off a knock-on.
pub fn toss_into(frame: Frame, gag: Gag) -> Toss {
  toss_of(frame, gag.previous_in(frame.gags) else panic("debris comes from the gag before"))
}

// Debris arrives just as the next accident needs it to.
pub proof fn arrives_on_cue(reel: Reel, index: Size, time: Size) {
  require index + 1 < reel.gags.size and reel.gags[index + 1].is_knock_on()
  require reel.gags[index].thrown() <= time

  spec toss = toss_of(reel.frame(time), reel.gags[index])
  spec next = reel.gags[index + 1]
  claim toss.leaves == next.sparked
  claim toss.arrives == if next.cause.runner is none { next.arrived() } else { next.bolted() }
}

pub fn add_debris(edit scene: Scene, frame: Frame, gag: Gag) {
  if not (gag.thrown() <= frame.time < gag.cleared()) { return }

  toss = toss_of(frame, gag)
  spin = -frame.since(toss.leaves) * tau * 1.5
  age = frame.since(toss.arrives)
  if age < 0 {
    var flying = Scene {}
    rigs.add_debris(edit flying, gag.rig, at(toss.at(frame.time)).rolled(spin))
    is_stopped = gag.next_in(frame.gags) is some(next) and sentries.is_stopping(next, frame.time)
    scene.cast(flying, is_starring: is_stopped)
    scene.shadow(toss.at(frame.time), 0.35)
  } else if toss.to.y < 0 {
    effects.add_dust(edit scene, toss.to, age, 0.9)
  } else if age < bounce_seconds {
    part = age / bounce_seconds
    rigs.add_debris(
      edit scene,
      gag.rig,
      at(toss.bouncing(part)).rolled(spin).scaled(1 - part.powi(4)),
    )
    effects.add_knock(edit scene, toss.to, age)
  }

  add_tail(edit scene, frame, toss)
}

// A dotted tail ties what's hit to where the blow came from.
pub fn add_tail(edit scene: Scene, frame: Frame, toss: Toss) {
  for time in toss.leaves..min(frame.time, toss.arrives) by 40 {
    scene.dot(toss.at(time), 0.055, black, opacity: 1 - frame.since(time) / 1.6)
  }
}
